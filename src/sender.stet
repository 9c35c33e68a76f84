// Writes a message by wearing out one cell of each pair.
import ./ecc
import ./flash { Kib, Page, Rig }
import ./frame { Message }
import ./layout { Layout, page_pairs }

// This makes a cell about 5% faster, which is less than cells differ by nature.
pub const cycles: u32 = 5000

// Leaves every page erased.
pub fn write(message: Message, size: Kib) uses Rig {
  // A message is never cut short to fit.
  proved require message.bytes().size <= layout.room(size)

  // Every page is cycled, and a cycle ends with an erase.
  claim Rig.cycle.calls.map(call => Int(call.args.page)) == range_list(0, flash.pages(size))
  claim before Rig.cycle(_, _, count) { count > 0 }

  chosen = layout.smallest_for(message.bytes().size)
  coded = ecc.encode(frame.seal(message, chosen.frame_size()))
  for page in 0..flash.pages(size) { Rig.cycle(page, stencil(coded, chosen, page), cycles) }
}

// Returns a page's data, which has a 0 for each cell that's to be worn.
fn stencil(coded: [Bool], chosen: Layout, page: Size) -> Page {
  require coded.size == chosen.bits

  var data = flash.zero_page
  for i in 0..page_pairs {
    pair = page * page_pairs + i
    wears_first = coded[chosen.bit_at(pair)] != layout.is_swapped(pair)
    spared = 2 * i + Int(wears_first)
    data[spared / 8] |= u8(1) << (spared % 8)
  }

  data
}
