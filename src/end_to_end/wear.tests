// What use, erasing and damage do to a card, and how its cells and their noise vary.
import server/scenarios { CommandResult, run_command }
import ../chip { Chip, Socket }
import ../flash { Flash }
import ../main { blank_dump, contents_of, refusal, unreadable, with_tool, with_written_card }

test "a card's life: written, used, erased, developed, and at last worn out" with scenarios {
  with_tool(() => {
    expect run_command("write card Hooray! --size 16").exit_code == 0
    expect run_command("dump card") == blank_dump
    expect run_command("use card") == CommandResult { stdout: "Rewrote every page 1,000 times.\n" }
    expect run_command("dump card").stdout.lines().size == 1025
    expect run_command("develop card --plain") == CommandResult { stdout: "Hooray!" }
    expect run_command("erase card") == CommandResult { stdout: "Erased every page.\n" }
    expect run_command("dump card") == blank_dump
    expect run_command("develop card --plain") == CommandResult { stdout: "Hooray!" }
    expect run_command("use card --rewrites 4294967295").exit_code == 0
    expect run_command("develop card") == unreadable
  })
}

test "a count of rewrites that's out of range is told the range that's allowed" with scenarios {
  count = each("-1", "0", "4294967296")
  with_tool(() => {
    expect run_command("use card --rewrites {count}")
      == refusal("--rewrites must be 1 to 4294967295 (see --help)")
  })
}

// Where in a card file the cells' wear and their charges begin.
data CellOffsets { wear: Size, charge: Size }

// A card file ends with two bytes of wear for each cell, four more bytes, the cells' charges, and a
// byte for the chip's size.
fn cell_offsets(contents: [u8]) -> CellOffsets {
  charge = contents.size - 1 - flash.cells(16)
  CellOffsets { wear: charge - 4 - 2 * flash.cells(16), charge }
}

fn mean_wear_by_page(path: Str) -> List<Int> {
  contents = contents_of(path)
  start = cell_offsets(contents).wear
  contents[start..start + 2 * flash.cells(16)].chunks(2 * flash.page_cells).map(page => {
    page.chunks(2).map(wear => Int(wear.load_le16(0))).sum() / flash.page_cells
  })
}

// Random data programs half of the cells, give or take 0.2% of the rewrites on a page's average.
test "use wears every page by the rewrites that were asked for, and erase by one" with scenarios {
  with_tool(() => {
    expect run_command("blank card --size 16").exit_code == 0
    expect run_command("use card --rewrites 10000").exit_code == 0
    used = mean_wear_by_page("card")
    expect used.size == 32 and used.all(wear => 4880 < wear < 5120)

    expect run_command("erase card").exit_code == 0
    for page, wear in mean_wear_by_page("card") { expect used[page] <= wear <= used[page] + 1 }
  })
}

// This overwrites the charge and the wear of the last page, or of all 32.
test "damage among a card's cells counts as wear" with scenarios {
  (pages, expected) = each((1, CommandResult { stdout: "Hooray!" }), (32, unreadable))
  with_written_card(() => {
    var contents = contents_of("card")
    offsets = cell_offsets(contents)
    for cell in (32 - pages) * flash.page_cells..flash.cells(16) {
      contents[offsets.charge + cell] = 0xff
      contents.store_le16(offsets.wear + 2 * cell, 0xffff)
    }

    scenarios.write_file("card", contents)
    expect run_command("develop card --plain") == expected
  })
}

fn saved_chip(path: Str) -> Chip {
  Chip.from_file(contents_of(path)) catch _ { panic("that isn't a card") }
}

// Returns what a chip reads after a pulse that flips about half of its cells. The noise is fixed.
fn quick_cells(take chip: Chip) -> flash.Page {
  with Flash = Socket(chip, 1) {
    Flash.program(0, flash.zero_page, 100)
    Flash.read(0)
  }
}

test "each new card has cells of its own" with scenarios {
  (command, greeting) = each(("write", "Hooray!"), ("blank", ""))
  with_tool(() => {
    for card in ["one", "two"] {
      expect run_command("{command} {card} --size 16 {greeting}").exit_code == 0
    }

    expect quick_cells(saved_chip("one")) != quick_cells(saved_chip("two"))
  })
}

test "each run has fresh noise and fresh data" with scenarios {
  var socket = Socket(Chip(16, 1), 2)
  with Flash = edit socket { Flash.program(0, flash.zero_page, 100) }
  with_tool(() => {
    for card in ["one", "two"] { scenarios.write_file(card, socket.chip.to_file()) }
    expect run_command("dump one").stdout != run_command("dump two").stdout

    for card in ["one", "two"] { expect run_command("use {card} --rewrites 1").exit_code == 0 }
    expect run_command("dump one").stdout != run_command("dump two").stdout
  })
}
