import random
import ./layout { HeapStart, PageCount, first_address, last_address, page_words }

// Returns the lowest start for a heap of this many pages, or the highest, or one between them.
pub fn any_start(seed: u32, pages: PageCount) -> HeapStart {
  var rng = random.new(seed)
  highest = last_address - pages * page_words
  [first_address, highest, first_address + rng.below(highest - first_address)][rng.below(3)]
}
