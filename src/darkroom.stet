// Shows a developed card to its recipient.
//
// On a terminal the picture rises out of the grain, at the pace at which the votes really settled.
// That's a replay: nothing is shown until the message has passed its checksum.
import io
import tasks
import terminal
import unix { Terminal }
import ./developer { Developed, Stage }
import ./keyboard { Keyboard }
import ./picture { Picture }
import ./trail { Stop }

const time_per_stage = 130ms

const clear_rest_of_row = "\u{1b}[K"
const clear_below = "\u{1b}[J"
fn cursor_up(rows: Size) -> Text { "\u{1b}[{rows}A" }

pub fn show(developed: Developed, stop: Stop, keyboard: Keyboard) {
  claim before Picture.new(drawn) { drawn == stop.text() }

  has_color = terminal.palette(:output) is not :plain | :no_color
  card = Picture(stop.text())
  stages = developed.stages()
  bits = developed.layout.bits
  last = stages.last() else panic("every chip has cells")
  finished = card.draw(0, has_color) + [riddle_caption(stop) else summary(last, bits)]

  if not keyboard.is_ours() { return print(finished) }
  keyboard.while_muted(() => {
    // Keys that were pressed while the chip was timed have been echoed on this row.
    if has_escapes() { io.write_stdout("\r{clear_rest_of_row}") }

    // The cursor rests on the row below the picture.
    if can_redraw(finished.size + 1) {
      for stage in stages {
        caption = riddle_caption(stop) else progress(stage, bits)
        lines = card.draw(1000 * stage.wrong_bits / bits, has_color) + [caption]
        io.write_stdout("{lines.join("\n")}{clear_rest_of_row}\n")
        if tasks.sleep(time_per_stage) is not :woke { return }
        io.write_stdout(cursor_up(lines.size))
        if stage.wrong_bits == 0 { break }
      }

      io.write_stdout(clear_below)
    }

    print(finished)
  })
}

fn print(lines: [Text]) { io.with_stdout(add => add("{lines.join("\n")}\n")) }

fn has_escapes() -> Bool { terminal.palette(:output) is not :plain }

// Moving the cursor back over the picture only works if all of it is on the screen.
fn can_redraw(rows_needed: Size) -> Bool {
  has_escapes()
    and Terminal.size(:output) is :ok(columns, rows)
    and columns > picture.columns
    and rows >= rows_needed
}

fn riddle_caption(stop: Stop) -> Text? {
  :riddle(gate) = stop else return none
  "  Riddle {gate.number} of {gate.count}."
}

fn progress(stage: Stage, bits: Size) -> Text {
  percent = 100 * stage.wrong_bits / bits
  "  {stage.cells.with_commas()} cells timed, {percent}% of bits astray…"
}

fn summary(last: Stage, bits: Size) -> Text {
  mended = "{last.wrong_bits.with_commas()} of {bits.with_commas()} bits mended"
  "  {last.cells.with_commas()} cells timed, {mended}."
}
