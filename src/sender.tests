import ./chip { Chip, Socket }
import ./flash { Flash }

test "a written chip reads as blank" with Flash, Rig = Socket(Chip(16, 1), 2) {
  write("Happy birthday!", 16)
  for page in 0..32 { expect Flash.read(page) == flash.blank_page }
}

test "one cell of every pair is worn" with Rig = Socket(Chip(16, 1), 2) {
  write("Happy birthday!", 16)
  expect Rig.cycle.calls.size == 32
  for page, call in Rig.cycle.calls {
    expect call.args.page == page and call.args.cycles == 5000
    expect call.args.data.all(byte => (byte ^ (byte >> 1)) & 0x55 == 0x55)
  }
}

test "a greeting that's a byte too long is refused" with Rig = Socket(Chip(16, 1), 2) {
  expect write("x".repeat(22), 16) fails TooLong {}
  expect write("x".repeat(21), 16) succeeds
}
