// Shows a developed card to its recipient.
//
// On a terminal the picture rises out of the grain, at the pace at which the votes really settled.
// That's a replay: nothing is shown until the message has passed its checksum.
import io
import tasks
import terminal
import unix { Terminal }
import ./developer { Developed, Stage }
import ./keyboard { Keyboard }
import ./picture { Picture }
import ./trail { Stop }

const time_per_stage = 130ms

const clear_rest_of_row = "\u{1b}[K"
const clear_below = "\u{1b}[J"
fn cursor_up(rows: Size) -> Text { "\u{1b}[{rows}A" }

pub fn show(developed: Developed, stop: Stop, keyboard: Keyboard) {
  claim before Picture.new(drawn) { drawn == stop.text() }

  frames = Frames(developed, stop)
  finished = frames.finished()
  if keyboard.is_ours() {
    keyboard.while_muted(() => show_on_terminal(frames, finished))
  } else {
    print(finished)
  }
}

fn show_on_terminal(frames: Frames, finished: [Text]) {
  clear_echoed_keys()

  // The cursor rests on the row below the picture.
  if can_redraw(finished.size + 1) and animate(frames) is :canceled { return }
  print(finished)
}

// Keys that were pressed while the chip was timed have been echoed on this row.
fn clear_echoed_keys() {
  if has_escapes() { io.write_stdout("\r{clear_rest_of_row}") }
}

// An animation that's done has wiped its last frame. One that's canceled leaves it on the screen.
type Ending = done | canceled

fn animate(frames: Frames) -> Ending {
  for stage in frames.stages {
    lines = frames.at(stage)
    io.write_stdout("{lines.join("\n")}{clear_rest_of_row}\n")
    if tasks.sleep(time_per_stage) is not :woke { return :canceled }
    io.write_stdout(cursor_up(lines.size))
    if stage.wrong_bits == 0 { break }
  }

  io.write_stdout(clear_below)
  :done
}

fn print(lines: [Text]) { io.with_stdout(add => add("{lines.join("\n")}\n")) }

fn has_escapes() -> Bool { terminal.palette(:output) is not :plain }

// Moving the cursor back over the picture only works if all of it is on the screen.
fn can_redraw(rows_needed: Size) -> Bool {
  has_escapes()
    and Terminal.size(:output) is :ok(columns, rows)
    and columns > picture.columns
    and rows >= rows_needed
}

// The card and its caption, as they look at each stage. A riddle's caption is the same throughout.
type Frames {
  card: Picture,
  has_color: Bool,
  stages: List<Stage>,
  bits: Size,
  riddle_caption: Text?,
}

fn Frames.new(developed: Developed, stop: Stop) -> Frames {
  Frames {
    card: Picture(stop.text()),
    has_color: terminal.palette(:output) is not :plain | :no_color,
    stages: developed.stages(),
    bits: developed.layout.bits,
    riddle_caption: riddle_caption(stop),
  }
}

fn Frames.at(self, stage: Stage) -> List<Text> {
  grain = 1000 * stage.wrong_bits / @bits
  @card.draw(grain, @has_color) + [@riddle_caption else progress(stage, @bits)]
}

fn Frames.finished(self) -> List<Text> {
  last = @stages.last() else panic("every chip has cells")
  @card.draw(0, @has_color) + [@riddle_caption else summary(last, @bits)]
}

fn riddle_caption(stop: Stop) -> Text? {
  :riddle(gate) = stop else return none
  "  Riddle {gate.number} of {gate.count}."
}

fn progress(stage: Stage, bits: Size) -> Text {
  percent = 100 * stage.wrong_bits / bits
  "  {stage.cells.with_commas()} cells timed, {percent}% of bits astray…"
}

fn summary(last: Stage, bits: Size) -> Text {
  mended = "{last.wrong_bits.with_commas()} of {bits.with_commas()} bits mended"
  "  {last.cells.with_commas()} cells timed, {mended}."
}
