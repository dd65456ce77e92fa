import random
import ../collector/layout { PageCount }
import ../collector/starts { any_start }
import ./interpreter { Options }

pub type SmallHeap = Int where 1 <= it <= 64

// Returns options for a heap that starts anywhere, with a few pages, and may grow to this many.
pub fn growing_heap(seed: u32, limit: PageCount) -> Options {
  Options {
    heap_pages: 1 + random.new(Int(seed) + 1).below(min(limit, 4)),
    is_blacklisting: seed % 4 != 3,
    heap_start: any_start(seed, limit),
    max_heap_pages: limit,
  }
}
