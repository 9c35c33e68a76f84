// wornflash: a birthday card that's written as wear on a simulated flash chip.
import cli
import io
import system
import unix { Stderr, Terminal }
import ./chip { Chip, Socket, is_blank_card, max_file_bytes }
import ./darkroom
import ./developer
import ./everyday { Rewrites }
import ./flash { Flash, Kib, Rig }
import ./hex_dump
import ./hints
import ./keyboard { Keyboard }
import ./layout
import ./quiz
import ./riddles { Riddle }
import ./sender
import ./trail { Gate, Stop, WrongAnswer }

// A new card never replaces a file, and a change to a card is saved whole or not at all.
claim never uses files except [io.read, io.save_new, io.update]
claim never uses io.update except [update_card]

// Every new card is blank, whether or not it has a greeting.
claim before io.save_new(_, contents, _) { is_blank_card(contents) }

// However much input there is, no more is read than the largest card needs, with some to spare.
claim never uses Stdin except [io.read_stdin, io.read_stdin_line]
claim before io.read(_, max_bytes) { max_bytes <= 512 << 20 }
claim before io.update(_, max_bytes, _, _) { max_bytes <= 512 << 20 }
claim before io.read_stdin(max_bytes) { max_bytes <= 512 << 20 }
claim before io.read_stdin_line(max_bytes) { max_bytes <= 512 << 20 }

// A hint's line is only made in the two places that answer a wrong guess.
claim never uses hints.line except [quiz.ask, report_wrong]

// A birthday card, hidden as wear on a flash chip that reads as blank.
data Options { command: Command }

type Command =
  // make a card (GREETING defaults to stdin)
  | write(card: cli.File, greeting: Text?, WriteOptions)
  // make a card with nothing on it
  | blank(card: cli.File, BlankOptions)
  // read the chip in the ordinary way
  | dump(card: cli.File)
  // fill the chip with other data, over and over
  | use(card: cli.File, UseOptions)
  // erase the whole chip
  | erase(card: cli.File)
  // time the cells, and reveal the greeting
  | develop(card: cli.File, DevelopOptions)

data WriteOptions {
  size: Kib = 512,     // the chip's size, at 8,192 cells a KiB
  riddles: cli.File?,  // hide the greeting behind these, each followed by `answer: TEXT` lines
}

data BlankOptions {
  size: Kib = 512,  // the chip's size, at 8,192 cells a KiB
}

data UseOptions {
  rewrites: Rewrites = 1000,  // how many times to rewrite every page
}

data DevelopOptions {
  plain: Bool,                 // print just the greeting or the riddle, byte for byte
  answers: List<cli.AnyText>,  // answer the next riddle (give it once for each)
}

Options is cli.Cli { command as "COMMAND" }
WriteOptions is cli.Cli { size as "--size KIB", riddles as "--riddles FILE" }
BlankOptions is cli.Cli { size as "--size KIB" }
UseOptions is cli.Cli { rewrites as "--rewrites N" }
DevelopOptions is cli.Cli { answers as "--answer TEXT" }

table Exit     | code: u8 {
  success      | 0
  unreadable   | 1
  bad_input    | 2
  unanswered   | 3
  wrong_answer | 4
}

// Something that the user gave us won't do.
data Refused { message: Text }

fn fresh_seed() -> u64 { Random.bytes(8).load_le64(0) }

fn power_on(take chip: Chip) -> Socket { Socket(chip, fresh_seed()) }

fn new_chip(size: Kib) -> Chip { Chip(size, u32.wrap(fresh_seed())) }

// This is far more than a chip holds, so that a long letter's sender is told its exact length.
const max_typed_bytes = 1 << 20

fn read_typed() -> List<u8> {
  io.read_stdin(max_typed_bytes) catch io.Error { reason: :too_large, .. } {
    most = layout.room(flash.max_kib)
    fail Refused {
      message: "the greeting has over {max_typed_bytes} bytes, but the largest chip holds {most}",
    }
  }
}

fn read_greeting(argument: Text?) -> Text {
  // A greeting from standard input is all of it, byte for byte.
  claim if succeeds and argument is none {
    any io.read_stdin returned typed { typed == result.bytes }
  }

  // An argument's invalid bytes arrive as escapes, which would be a different greeting.
  typed = if argument is some(text) { system.raw_name_bytes(text) } else { read_typed() }
  greeting = typed.into_text() else fail Refused { message: "the greeting isn't UTF-8" }
  if greeting.is_empty() { fail Refused { message: "the greeting is empty" } }
  greeting
}

fn read_riddles(file: Path?) -> List<Riddle> {
  path = file else return []
  contents = io.read(path, riddles.max_file_bytes)
  text = contents.utf8() else fail Refused { message: "the riddles file isn't UTF-8" }
  riddles.parse(text) catch mistake { fail Refused { message: mistake.message() } }
}

fn too_long(length: Size, has_riddles: Bool, size: Kib) -> Refused {
  subject = if has_riddles { "the greeting and its riddles need" } else { "the greeting has" }
  advice = match layout.smallest_chip_for(length) {
    some(enough) => "try --size {enough}"
    none => "the largest holds {layout.room(flash.max_kib)}"
  }

  Refused { message: "{subject} {length} bytes, but this chip holds {layout.room(size)}; {advice}" }
}

fn written_chip(greeting: Str, hunt: [Riddle], size: Kib) -> Chip {
  claim if succeeds { result.is_erased() }

  // Only what doesn't fit is refused, and it causes no wear.
  claim fails == (trail.room_needed(greeting, hunt) > layout.room(size))
  claim if fails { sender.write never called }

  // A greeting that has riddles is never worn into the chip as it is.
  claim before sender.write(message, _) { hunt.is_empty() == (message is :greeting(_)) }

  needed = trail.room_needed(greeting, hunt)
  if needed > layout.room(size) { fail too_long(needed, not hunt.is_empty(), size) }
  message = trail.hide(greeting, hunt)
  var socket = power_on(new_chip(size))
  with Rig = edit socket { sender.write(message, size) }
  socket.chip
}

fn write(card: Path, greeting: Str, hunt: [Riddle], size: Kib) {
  claim never uses files except [io.save_new]
  claim if succeeds { io.save_new(card) returned _ }

  io.save_new(card, written_chip(greeting, hunt, size).to_file())
  extra = if hunt.is_empty() { "" } else { " and {hunt.size.with_noun("riddle")}" }
  cells = flash.cells(size).with_commas()
  Console.print("Wore the greeting{extra} into {cells} cells. The chip reads as blank.")
}

fn blank(card: Path, size: Kib) {
  claim never uses files except [io.save_new]
  claim if succeeds { io.save_new(card) returned _ }

  io.save_new(card, new_chip(size).to_file())
  Console.print("Made an unwritten chip of {flash.cells(size).with_commas()} cells.")
}

// Puts the card's chip in the socket, and saves what the work has done to it.
fn update_card(card: Path, work: pure fn(edit Socket)) {
  claim if succeeds { io.update(card) returned _ }

  seed = fresh_seed()
  io.update(card, max_file_bytes, contents => {
    // What's saved is a chip's file, and it only ever replaces a card.
    claim if succeeds { last Chip.to_file returned file and file == result }
    claim if succeeds {
      any Chip.from_file(read) returned _ { contents == read }
    }

    saved = contents else fail io.error(card, :missing)
    var socket = Socket(Chip.from_file(saved), seed)
    work(edit socket)
    socket.chip.to_file()
  })
}

fn use(card: Path, rewrites: Rewrites) {
  claim if succeeds { update_card(card) returned _ }

  seed = fresh_seed()
  update_card(card, (edit socket) => {
    pages = socket.chip.pages()
    with Flash, Rig = edit socket { everyday.use(pages, rewrites, seed) }
  })

  Console.print("Rewrote every page {rewrites.with_noun("time", "times")}.")
}

fn erase_chip(edit socket: Socket) {
  claim socket.chip.is_erased()

  pages = socket.chip.pages()
  with Flash = edit socket { everyday.erase(pages) }
}

fn erase(card: Path) {
  // Whatever was on the card, the one that's saved is blank.
  claim every Chip.to_file(_) returned contents { is_blank_card(contents) }
  claim if succeeds { update_card(card) returned _ }

  update_card(card, (edit socket) => erase_chip(edit socket))
  Console.print("Erased every page.")
}

fn read_chip(take socket: Socket) -> List<u8> {
  claim result.size == socket.chip.pages() * flash.page_bytes
  claim if socket.chip.is_erased() {
    every byte in result { byte == 0xff }
  }

  pages = socket.chip.pages()
  with Flash = take socket { everyday.read(pages) }
}

fn dump(card: Path) {
  claim never uses files except [files.read]

  // All that's read from a blank card is ff.
  claim before hex_dump.format(contents) {
    any io.read(path, _) returned file {
      path == card and (not is_blank_card(file) or every byte in contents { byte == 0xff })
    }
  }

  contents = read_chip(power_on(Chip.from_file(io.read(card, max_file_bytes))))
  io.with_stdout(add => add(hex_dump.format(contents)))
}

// Returns how far the answers led.
fn develop(card: Path, answers: [List<u8>], is_plain: Bool) -> Stop {
  claim never uses files except [files.read]

  // The trail that's followed is the one that was developed, with the answers that were given.
  claim before trail.follow(message, given) {
    given == answers and any developer.develop returned developed { developed.message == message }
  }

  // Only what an answer has led to is shown, and --plain prints exactly that.
  claim never uses Stdout except [io.with_stdout, darkroom.show, quiz.ask]
  claim before quiz.ask(asked) {
    last darkroom.show(_, shown, _) returned _ and shown is :riddle(gate) and gate == asked
  }

  claim before io.with_stdout(_) { trail.follow returned _ }
  claim before darkroom.show(_, shown, _) {
    (any trail.follow returned reached { shown == reached })
      or any Gate.open returned some(reached) { shown == reached }
  }

  claim if succeeds and is_plain {
    any trail.follow returned reached { io.printed() == reached.text() }
  }

  // Input is only read from someone at a terminal, and the chip is only timed once.
  claim never uses Stdin except [io.read_stdin_line]
  claim before io.read_stdin_line(_) {
    not is_plain
      and Terminal.is_terminal(:input) returned true
      and Terminal.is_terminal(:output) returned true
  }

  claim developer.develop.calls.size <= 1

  socket = power_on(Chip.from_file(io.read(card, max_file_bytes)))
  developed = with Flash = take socket { developer.develop() }
  var stop = trail.follow(developed.message, answers)
  if is_plain {
    io.with_stdout(add => add(stop.text()))
    return stop
  }

  keyboard = Keyboard()
  darkroom.show(developed, stop, keyboard)
  while stop is :riddle(gate) and quiz.can_ask() {
    stop = quiz.ask(gate) else break
    darkroom.show(developed, stop, keyboard)
  }

  stop
}

fn run(command: Command) -> Exit {
  match command {
    :write(card, greeting, options) => {
      // A mistake in the riddles is reported before the sender has typed a greeting.
      hunt = read_riddles(options.riddles?.path())
      write(card.path(), read_greeting(greeting), hunt, options.size)
    }
    :blank(card, options) => blank(card.path(), options.size)
    :dump(card) => dump(card.path())
    :use(card, options) => use(card.path(), options.rewrites)
    :erase(card) => erase(card.path())
    :develop(card, options) => {
      answers = options.answers.map(answer => system.raw_name_bytes(answer.text()))
      if develop(card.path(), answers, options.plain) is :riddle(_) { return :unanswered }
    }
  }

  :success
}

fn report(exit: Exit, message: LogLine) -> Exit {
  Log.line("wornflash: {message}")
  exit
}

fn report_wrong(wrong: WrongAnswer) -> Exit {
  claim before hints.line(hint) { hint == wrong.hint }

  Log.line("wornflash: that isn't the answer to riddle {wrong.number}")

  // The log would escape a tab and cut a long hint short. If this fails, there's nowhere to say so.
  _ = Stderr.write(hints.line(wrong.hint))
  :wrong_answer
}

// Each run has fresh noise, so another try can succeed where this one didn't.
const try_again: LogLine = "A faded card may still develop on another try."

fn main() -> u8 {
  options = cli.read<Options>("wornflash") catch e { return cli.report(e) }
  exit = run(options.command) catch e {
    match e {
      developer.Unreadable(_) | trail.Malformed(_) => report(
        :unreadable,
        "the card is unreadable: it was never written, or has worn away. {try_again}",
      )
      WrongAnswer(wrong) => report_wrong(wrong)
      chip.NotACard(_) => report(:bad_input, "that isn't a card file, or it's damaged")
      Refused(refused) => report(:bad_input, system.unquoted_line(refused.message))
      io.Error(reason) => report(:bad_input, "{reason}")
    }
  }

  exit.code
}
