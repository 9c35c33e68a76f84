// Shows a developed card to its recipient.
import terminal
import ./developer { Developed }
import ./picture { Picture }

pub fn show(developed: Developed) {
  has_color = terminal.palette(:output) is not :plain | :no_color
  for line in Picture(developed.greeting).draw(has_color) { Console.print(line) }
}
