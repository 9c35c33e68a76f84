import ./chip { Chip, Socket }

test "use leaves data on every page, and an erase clears it"
    with Flash, Rig = Socket(Chip(16, 1), 2) {
  use(32, each(u32(1), 1000, u32.max_value()), 3)
  for page in 0..32 { expect Flash.read(page) != flash.blank_page }
  erase(32)
  for page in 0..32 { expect Flash.read(page) == flash.blank_page }
}

test "a page is rewritten as often as was asked" (rewrites: Rewrites)
    with Flash, Rig = Socket(Chip(16, 1), 2) {
  use(1, rewrites, 3)
  expect Rig.cycle.calls.sum(call => Int(call.args.cycles)) + Flash.program.calls.size == rewrites
}
