import codec
import sha256
import ./cell
import ./chip { Chip, Socket }
import ./everyday
import ./first_edition
import ./flash { Kib, Rig }
import ./riddles { Riddle }
import ./sender
import ./trail

fn written(greeting: Str, size: Kib, seed: u64) -> Socket {
  var socket = Socket(Chip(size, u32.wrap(seed)), seed)
  with Rig = edit socket { sender.write(:greeting(greeting), size) }
  socket
}

test "any greeting comes back exactly" (text: Text, seed: u64) {
  set_time_limit(120s)
  greeting = text.first_bytes(21)
  with Flash = written(greeting, 16, seed) { expect develop().message == :greeting(greeting) }
}

test "any trail comes back exactly, and isn't taken for a greeting" (bytes: List<u8>, seed: u64) {
  set_time_limit(120s)
  trail = Message.trail(bytes.first_items(21))
  with Flash, Rig = Socket(Chip(16, u32.wrap(seed)), seed) {
    sender.write(trail, 16)
    expect develop().message == trail
  }
}

test "a greeting comes back from either side of a frame's size" {
  (length, bits) = each((21, 512), (22, 1024), (53, 1024))
  greeting = "🎂 for you, and many more to come, year after year after year".first_bytes(length)
  with Flash = written(greeting, 32, 1) {
    developed = develop()
    expect developed.message == :greeting(greeting) and developed.layout.bits == bits
  }
}

fn sent(greeting: Str, size: Kib, serial: u32) -> Socket {
  var socket = Socket(Chip(size, serial), 1)
  coded = first_edition.coded_frame(greeting)
  with Rig = edit socket {
    for page in 0..flash.pages(size) {
      Rig.cycle(page, first_edition.page_data(coded, page), first_edition.cycles)
    }
  }

  socket
}

// Each digest is the SHA-256 of a real card in test/sent, once it's unzipped.
test "a card that the first edition wrote is still developed" {
  (greeting, size, serial, digest) = each(
    (
      "Happy birthday, Rosa!",
      16,
      u32(0x3743_346f),
      "71305b1a9c1f948f9cafc43544a18bd1e032b6bd11db145b9261585d47604b0f",
    ),
    (
      "誕生日おめでとう 🎂 and many more",
      32,
      u32(0x7964_0f2d),
      "3e151c59b7176396b45e8e0f4812ed4264c983c4fd9affb29de430a570052089",
    ),
  )
  card = sent(greeting, size, serial).chip.to_file()
  expect codec.hex(sha256.sha256(card)) == digest
  with Flash = Socket(Chip.from_file(card), 2) { expect develop().message == :greeting(greeting) }
}

test "a chip can be developed again" with Flash = written("Encore!", 16, 1) {
  for _ in 0..3 { expect develop().message == :greeting("Encore!") }
}

test "an unwritten chip is unreadable" with Flash = Socket(Chip(16, each(u32(0), 1, 2)), 3) {
  expect develop() fails Unreadable {}
}

test "a greeting survives the loss of half its pages"
    with Flash, Rig = written("Still here", 16, 1) {
  stride = each(1, 2)
  for i in 0..16 { Rig.cycle(i * stride, flash.zero_page, 100_000) }
  expect develop().message == :greeting("Still here")
}

// A chip of 32 pages with no noise, whose cells are all alike except on one page. There the cells
// that the stencil wears flip a lap early.
type OneGoodPage { page: Size, stencil: flash.Page, elapsed: [Int; 32] = [0; 32] }

OneGoodPage is Flash {
  fn program(edit self, page: Size, _data: flash.Page, pulse: cell.Pulse) {
    @elapsed[page % 32] += Int(pulse)
  }

  fn erase(edit self, page: Size) { @elapsed[page % 32] = 0 }

  fn read(self, page: Size) -> flash.Page {
    match @elapsed[page % 32] {
      0..=95 => flash.blank_page
      96..=99 => if page == @page { @stencil } else { flash.blank_page }
      else => flash.zero_page
    }
  }
}

test "every page has a say, so any one that's clear is enough" {
  set_time_limit(120s)
  page = each(0..32)
  stencil = first_edition.page_data(first_edition.coded_frame("Still here"), page)
  with Flash = OneGoodPage { page, stencil } { expect develop().message == :greeting("Still here") }
}

// Text does this: the top bit of each byte is always 0, so that column takes all of the wear.
test "a greeting survives data that wears the same columns every time"
    with Flash, Rig = written("Still here", 16, 1) {
  pattern = each(u8(0b0111_1111), 0b0101_0101)
  for page in 0..32 { Rig.cycle(page, [pattern; flash.page_bytes], 10_000) }
  expect develop().message == :greeting("Still here")
}

// The smallest chip, filled to the last byte, has as few copies as any card does.
const longest = "Happy birthday, Rosa!"

fn used(rewrites: everyday.Rewrites, seed: u64) -> Socket {
  var socket = written(longest, 16, seed)
  with Flash, Rig = edit socket {
    everyday.use(32, rewrites, ~seed)
    everyday.erase(32)
  }

  socket
}

test "the longest greeting survives 10,000 rewrites and an erase" (seed: u64) {
  set_time_limit(120s)
  with Flash = used(10_000, seed) { expect develop().message == :greeting(longest) }
}

test "a hopelessly worn chip is unreadable" (seed: u64) {
  set_time_limit(120s)
  with Flash = used(200_000, seed) { expect develop() fails Unreadable {} }
}

test "a fading greeting is exact until it's unreadable, and never garbled" {
  set_time_limit(120s)
  var readable = 0, unreadable = 0
  for rewrites in 20_000..=70_000 by 1000 {
    with Flash = used(u32(rewrites), u64(rewrites)) {
      developed = develop() catch _ {
        unreadable += 1
        continue
      }

      expect developed.message == :greeting(longest)
      readable += 1
    }
  }

  // The range does cross the point at which the greeting is lost.
  expect readable >= 10 and unreadable >= 10
}

// This trail needs the last byte of its chip's room.
test "a fading card never calls a right answer wrong, and outlasts 10,000 rewrites" {
  set_time_limit(120s)
  hunt = [Riddle { text: "What has many keys but no locks?", answers: ["piano"] }]
  var readable = 0, unreadable = 0
  for rewrites in 10_000..=70_000 by 2000 {
    var socket = Socket(Chip(64, u32(rewrites)), u64(rewrites))
    with Flash, Rig = edit socket {
      sender.write(trail.hide(longest, hunt), 64)
      everyday.use(128, u32(rewrites), ~u64(rewrites))
      everyday.erase(128)
      developed = develop() catch _ {
        expect rewrites > 10_000
        unreadable += 1
        continue
      }

      expect trail.follow(developed.message, [copy "piano".bytes]) == :greeting(longest)
      readable += 1
    }
  }

  expect readable >= 5 and unreadable >= 5
}

test "the stages run from noise to the whole chip, where a faded card needs mending" {
  (rewrites, is_mended) = each((u32(1), false), (u32(25_000), true))
  stages = with Flash = used(rewrites, 1) { develop().stages() }
  [first, .., last] = stages else panic("too few stages")
  expect first.cells == 1024 and first.wrong_bits > 150
  expect last.cells == 131_072 and (last.wrong_bits > 0) == is_mended
}
