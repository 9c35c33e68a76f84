// What someone would do with the chip who took it for an ordinary one.
import random
import ./cell
import ./flash { Flash, Page, Rig }

pub type Rewrites = Int where 1 <= it <= 4_294_967_295

// Real data changes slowly, so a page sees only this many different contents. That wears its cells
// less evenly than fresh data each time would, and so is harder on a greeting.
const contents_per_page: u32 = 16

// Erases and rewrites every page this many times with random data, and leaves the last of it there.
pub fn use(pages: Size, rewrites: Rewrites, seed: u64) uses Flash, Rig {
  // Each page is erased and programmed once by hand, and gets the rest of its rewrites in bulk.
  claim Flash.erase.calls.map(call => Int(call.args.page)) == range_list(0, pages)
  claim Flash.program.calls.map(call => Int(call.args.page)) == range_list(0, pages)
  claim every page in 0..pages { bulk_cycles(Rig.cycle.calls, page) == rewrites - 1 }

  var rng = random.new(seed)
  for page in 0..pages {
    invariant every other: Int {
      bulk_cycles(Rig.cycle.calls, other) == if 0 <= other < page { rewrites - 1 } else { 0 }
    }

    Flash.erase(page)
    var left = u32(rewrites - 1)
    for batches in reverse 1..contents_per_page + 1 {
      invariant batches > 1 or left == 0
      invariant bulk_cycles(Rig.cycle.calls, page) + left == rewrites - 1
      invariant every other: Int {
        other == page
          or bulk_cycles(Rig.cycle.calls, other) == if 0 <= other < page { rewrites - 1 } else { 0 }
      }

      Rig.cycle(page, random_page(edit rng), left / batches)
      left -= left / batches
    }

    Flash.program(page, random_page(edit rng), cell.full_pulse)
  }
}

spec fn bulk_cycles(calls: [CallOf<Rig.cycle>], page: Int) -> Int {
  calls.sum(call => if call.args.page == page { Int(call.args.cycles) } else { 0 })
}

fn random_page(edit rng: random.Rng) -> Page {
  var data = flash.zero_page
  for at in 0..flash.page_bytes by 8 { data.store_le64(at, rng.next()) }
  data
}

pub fn erase(pages: Size) uses Flash {
  // Every page is erased, and nothing is programmed.
  claim Flash.erase.calls.map(call => Int(call.args.page)) == range_list(0, pages)
  claim Flash.program never called

  for page in 0..pages { Flash.erase(page) }
}

pub fn read(pages: Size) -> List<u8> uses Flash.read {
  var contents = List<u8>()
  for page in 0..pages { contents.extend(Flash.read(page)) }
  contents
}
