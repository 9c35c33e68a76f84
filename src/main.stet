// wornflash: a birthday card that's written as wear on a simulated flash chip.
import cli
import io
import system
import ./chip { Chip, Socket }
import ./developer
import ./flash { Flash, Kib, Rig }
import ./layout
import ./sender

// A birthday card, hidden as wear on a flash chip that reads as blank.
data Options { command: Command }

type Command =
  | write(card: cli.File, greeting: Text?, Order)  // make a card (GREETING defaults to stdin)
  | blank(card: cli.File, Order)                   // make a card with nothing on it
  | develop(card: cli.File)                        // time the cells, and reveal the greeting

data Order {
  size: Kib = 512,  // the chip's size, at 8,192 cells a KiB
}

Options is cli.Cli { command as "COMMAND" }
Order is cli.Cli { size as "--size KIB" }

// Something that the user gave us won't do.
data Refused { message: Text }

fn fresh_seed() -> u64 { Random.bytes(8).load_le64(0) }

fn power_on(take chip: Chip) -> Socket { Socket(chip, fresh_seed()) }

fn new_chip(size: Kib) -> Chip { Chip(size, u32.wrap(fresh_seed())) }

fn read_greeting(argument: Text?) -> Text {
  // An argument's invalid bytes arrive as escapes, which would be a different greeting.
  typed = if argument is some(text) { system.raw_name_bytes(text) } else { io.read_stdin() }
  greeting = typed.into_text() else fail Refused { message: "the greeting isn't UTF-8" }
  if greeting.is_empty() { fail Refused { message: "the greeting is empty" } }
  greeting
}

fn too_long(length: Size, size: Kib) -> Refused {
  advice = match layout.smallest_chip_for(length) {
    some(enough) => "try --size {enough}"
    none => "the largest holds {layout.room(flash.max_kib)}"
  }

  Refused {
    message: "the greeting has {length} bytes, but this chip holds {layout.room(size)}; {advice}",
  }
}

fn write(card: Path, greeting: Str, size: Kib) {
  var socket = power_on(new_chip(size))
  with Rig = edit socket { sender.write(greeting, size) } catch _ {
    fail too_long(greeting.size, size)
  }

  io.save_new(card, socket.chip.to_file())
  Console.print(
    "Wore the greeting into {flash.cells(size).with_commas()} cells. The chip reads as blank."
  )
}

fn blank(card: Path, size: Kib) {
  io.save_new(card, new_chip(size).to_file())
  Console.print("Made an unwritten chip of {flash.cells(size).with_commas()} cells.")
}

fn develop(card: Path) {
  claim never uses files except [files.read]

  socket = power_on(Chip.from_file(io.read(card)))
  developed = with Flash = take socket { developer.develop() }
  io.with_stdout(add => add(developed.greeting))
}

fn run(command: Command) {
  match command {
    :write(card, greeting, order) => write(card.path(), read_greeting(greeting), order.size)
    :blank(card, order) => blank(card.path(), order.size)
    :develop(card) => develop(card.path())
  }
}

fn main() -> u8 {
  options = cli.read<Options>("wornflash") catch e { return cli.report(e) }
  run(options.command) catch e {
    return match e {
      developer.Unreadable(_) =>
        io.report(1, "wornflash: the card is unreadable: it was never written, or has worn away")
      chip.NotACard(_) => io.report(2, "wornflash: that isn't a card file, or it's damaged")
      Refused(refused) => io.report(2, "wornflash: {system.unquoted_line(refused.message)}")
      io.Error(reason) => io.report(2, "wornflash: {reason}")
    }
  }

  0
}
