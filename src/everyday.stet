// What someone would do with the chip who took it for an ordinary one.
import random
import ./cell
import ./flash { Flash, Page, Rig }

pub type Rewrites = u32 where it > 0, "must be at least 1"

// Real data changes slowly, so a page sees only this many different contents. That wears its cells
// less evenly than fresh data each time would, and so is harder on a greeting.
const contents_per_page: u32 = 16

// Erases and rewrites every page this many times with random data, and leaves the last of it there.
pub fn use(pages: Size, rewrites: Rewrites, seed: u64) uses Flash, Rig {
  var rng = random.new(seed)
  for page in 0..pages {
    Flash.erase(page)
    var left = rewrites - 1
    for batches in reverse 1..=contents_per_page {
      Rig.cycle(page, random_page(edit rng), left / batches)
      left -= left / batches
    }

    Flash.program(page, random_page(edit rng), cell.full_pulse)
  }
}

fn random_page(edit rng: random.Rng) -> Page {
  var data = flash.zero_page
  for at in 0..flash.page_bytes by 8 { data.store_le64(at, rng.next()) }
  data
}

pub fn erase(pages: Size) uses Flash {
  // Every page is erased, and nothing is programmed.
  claim Flash.erase.calls.map(call => Int(call.args.page)) == range_list(0, pages)
  claim Flash.program never called

  for page in 0..pages { Flash.erase(page) }
}

pub fn read(pages: Size) -> List<u8> uses Flash.read {
  var contents = List<u8>()
  for page in 0..pages { contents.extend(Flash.read(page)) }
  contents
}
