// What it means for a space to be in order: all that it keeps track of agrees with its blocks.

part of heap

spec fn Space.is_in_order(self) -> Bool {
  @is_laid_out()
    and @pending.is_empty()
    and are_reserves_vacant(@reserved, @first_open, @pages, @blocks)
    and are_open_pages_linked(@first_open, @pages)
    and are_open_pages_as_marked(@first_open, @pages, @blocks)
    and every page in @pages { not page.is_suspect }
}

// This part stays true all through marking.
spec fn Space.is_laid_out(self) -> Bool {
  are_apart(@blocks)
    and are_ordinals_right(@ordinals, @blocks)
    and are_placed(@blocks, @pages)
    and are_pages_taken(@pages, @pool.states)
}

spec fn ordinal_in(block: Block?, offset: Int) -> Int {
  if block is some(found) { min(offset - found.start + 1, max_ordinal) } else { 0 }
}

spec fn are_ordinals_right(ordinals: [u8], blocks: [Block?]) -> Bool {
  ordinals.size == blocks.size
    and every offset in 0..blocks.size { ordinals[offset] == ordinal_in(blocks[offset], offset) }
}

spec fn are_placed(blocks: [Block?], pages: [Page]) -> Bool {
  blocks.size == pages.size * page_words + 1
    and (every offset in 0..blocks.size - 1 {
      if blocks[offset] is some(block) {
        is_placed(block, offset, pages[offset / page_words].contents)
      }
    })
    and every number in 0..pages.size {
      if pages[number].contents is :large_block(_) { blocks[number * page_words] is not none }
    }
}

// Says that a block is the one that a page with these contents has at this offset.
spec fn is_placed(block: Block, offset: Int, contents: Contents) -> Bool {
  match contents {
    :nothing => false
    :small_blocks(class) => block.size == class.size and is_in_slot(block, offset)
    :large_block(run) => block.size == run.size
      and block.size > max_small_size
      and block.page == run.first_page
      and block.start == block.page * page_words
  }
}

spec fn is_in_slot(block: Block, offset: Int) -> Bool {
  slot = slot_of(offset, block.size)
  block.page == offset / page_words
    and is_slot(slot, block.size)
    and block.start == block.page * page_words + slot_start(slot, block.size)
}

spec fn are_pages_taken(pages: [Page], states: [State]) -> Bool {
  states.size == pages.size and every number in 0..pages.size {
    if pages[number].contents is not :nothing { states[number] == :in_use }
  }
}

// Returns the size of a page's blocks, if they're small, or else 0.
spec fn small_size(page: Page) -> Int {
  if page.contents is :small_blocks(class) { class.size } else { 0 }
}

spec fn is_marked(block: Block?, pages: [Page]) -> Bool {
  block is some(found)
    and found.page < pages.size
    and has_bit(pages[found.page].marked, slot_of(found.start, found.size))
}

spec fn are_reserves_vacant(
  reserved: [Reserve],
  first_open: [u32?],
  pages: [Page],
  blocks: [Block?],
) -> Bool {
  reserved.size == max_small_size + 1
    and first_open.size == reserved.size
    and every size in 1..max_small_size + 1 {
      if reserved[size].slots != 0 {
        is_current(reserved[size].page_start, size, first_open[size], pages)
          and are_vacant(reserved[size].slots, reserved[size].page_start, size, blocks)
      }
    }
}

// Says that a page has blocks of this size, and is no longer on their list of open pages.
spec fn is_current(page_start: Int, size: Int, first_open: u32?, pages: [Page]) -> Bool {
  number = page_start / page_words
  page_start == number * page_words
    and 0 <= number < pages.size
    and small_size(pages[number]) == size
    and if first_open is some(first) { number < first }
}

spec fn are_vacant(slots: u64, page_start: Int, size: Int, blocks: [Block?]) -> Bool {
  (every slot in 0..max_slots {
    if has_bit(slots, slot) { is_slot(slot, size) }
  })
    and every offset in page_start..page_start + page_words {
      if has_bit(slots, slot_of(offset, size)) { block_of(blocks, offset) is none }
    }
}

// Says that a page has blocks of this size, and a slot that the latest collection didn't keep.
spec fn is_open(pages: [Page], number: Int, size: Int) -> Bool {
  0 <= number < pages.size
    and 1 <= size <= max_small_size
    and small_size(pages[number]) == size
    and full_page[size - 1] & ~pages[number].marked != 0
}

// Says that allocation hasn't yet come to a page, in the list for its size.
spec fn is_ahead(first_open: [u32?], number: Int, size: Int) -> Bool {
  1 <= size < first_open.size and first_open[size] is some(first) and first <= number
}

// Each list has only open pages of its own size, lowest first.
spec fn are_open_pages_linked(first_open: [u32?], pages: [Page]) -> Bool {
  (every size in 1..first_open.size {
    if first_open[size] is some(first) { is_open(pages, first, size) }
  })
    and every number in 0..pages.size {
      size = small_size(pages[number])
      if is_ahead(first_open, number, size) and is_open(pages, number, size) {
        if pages[number].next_open is some(next) { number < next and is_open(pages, next, size) }
      }
    }
}

// A page that allocation hasn't come to has only the blocks that the latest collection kept.
spec fn are_open_pages_as_marked(first_open: [u32?], pages: [Page], blocks: [Block?]) -> Bool {
  every offset in 0..blocks.size {
    if blocks[offset] is some(block) and is_ahead(first_open, block.page, block.size) {
      is_marked(block, pages)
    }
  }
}

// Says that a block of this size has been added at `start`, if that's some, and no other changed.
spec fn Space.has_made(self, before: Space<C>, start: Size?, size: Int) -> Bool {
  keeps_words(before.blocks, before.words, @words)
    and if start is some(offset) {
      is_added(before.blocks, @blocks, offset, size)
    } else {
      @blocks == before.blocks
    }
}

spec fn Space.has_zeros(self, start: Int, size: Int) -> Bool {
  every offset in start..start + size {
    0 <= offset < @words.size and identical(@words[offset], C.of_number(0))
  }
}

// Says that there's a slot at `start` with no block in it, which nothing else will hand out.
spec fn Space.is_claimed(self, start: Int, size: SmallSize) -> Bool {
  reserve = @reserved[size]
  slot = slot_of(start, size)
  is_current(reserve.page_start, size, @first_open[size], @pages)
    and is_slot(slot, size)
    and start == reserve.page_start + slot_start(slot, size)
    and not has_bit(reserve.slots, slot)
    and every offset in start..start + size { block_of(@blocks, offset) is none }
}

// Says that these pages are unused, and that the pool won't hand them out.
spec fn Space.are_claimed(self, first: Int, count: Int) -> Bool {
  0 <= first <= @pages.size - count and every number in first..first + count {
    @pages[number].contents is :nothing and @pool.states.get(number) == :in_use
  }
}

spec fn with_block(blocks: [Block?], start: Size, size: Size) -> [Block?] {
  assigned(blocks, start, size, Block { start, size, page: start / page_words })
}

// Only a slot that has a block is marked.
spec fn are_marks_on_blocks(pages: [Page], blocks: [Block?]) -> Bool {
  every number in 0..pages.size {
    match pages[number].contents {
      :nothing => true
      :small_blocks(class) =>
        are_filled(pages[number].marked, number * page_words, class.size, blocks)
      :large_block(_) => pages[number].marked == 0 or has_bit(pages[number].marked, 0)
    }
  }
}

spec fn are_filled(slots: u64, page_start: Int, size: Int, blocks: [Block?]) -> Bool {
  (every slot in 0..max_slots {
    if has_bit(slots, slot) { is_slot(slot, size) }
  })
    and every offset in page_start..page_start + page_words {
      if has_bit(slots, slot_of(offset, size)) { block_of(blocks, offset) is not none }
    }
}

spec fn marked_blocks(blocks: [Block?], pages: [Page]) -> [Block?] {
  opaque

  claim result.size == blocks.size
  claim every offset in 0..blocks.size {
    result[offset] == if is_marked(blocks[offset], pages) { blocks[offset] } else { none }
  }

  blocks.map(block => if is_marked(block, pages) { block } else { none })
}

spec fn Space.is_marking(self) -> Bool { @is_laid_out() and are_marks_on_blocks(@pages, @blocks) }

spec fn is_page_kept(pages: [Page], number: Int) -> Bool {
  0 <= number < pages.size and match pages[number].contents {
    :nothing => false
    :small_blocks(_) => pages[number].marked != 0
    :large_block(run) => run.first_page < pages.size and pages[run.first_page].marked != 0
  }
}

// Every open page from this one on is in the list for its size.
spec fn are_listed_from(first: Size, first_open: [u32?], pages: [Page]) -> Bool {
  every number in first..pages.size {
    size = small_size(pages[number])
    if is_open(pages, number, size) { is_ahead(first_open, number, size) }
  }
}

spec fn Space.has_pair(self, start: Size, first: C, second: C) -> Bool {
  start + 1 < @words.size
    and identical(@words[start], first)
    and identical(@words[start + 1], second)
}

// Says that a point and a link to it have both been added, if `link` is some, or else neither.
spec fn Space.has_made_link(self, before: Space<C>, link: Size?, x: C, y: C, next: C) -> Bool {
  start = link else return @has_made(before, none, 2)
  keeps_words(before.blocks, before.words, @words) and any point in 0..Int(@size) {
    with_point = with_block(before.blocks, point, 2)
    is_added(before.blocks, with_point, point, 2)
      and @has_pair(point, x, y)
      and is_added(with_point, @blocks, start, 2)
      and @has_pair(start, @address_at(point), next)
  }
}

spec fn can_take(states: [State], size: Int, choice: Choice) -> Bool {
  any first in 0..states.size { has_run(states, first, size.ceil_div(page_words), choice) }
}

spec fn has_clean_run(states: [State], count: Int) -> Bool {
  any first in 0..states.size - count + 1 {
    every number in first..first + count { states.get(number) == :clean }
  }
}

// Says that each blacklisted page still is, unless the heap is at its limit and the page had to be
// used for a block of this size.
spec fn keeps_blacklist(before: [State], after: [State], size: Int, page_limit: Int) -> Bool {
  after.size == before.size and every number in 0..before.size {
    if before[number] == :blacklisted and after[number] != :blacklisted {
      after[number] == :in_use
        and after.size == page_limit
        and not has_clean_run(before, size.ceil_div(page_words))
    }
  }
}

// Just after a collection, all of the heap's room is on offer.
spec fn is_all_on_offer(
  blocks: [Block?],
  pages: [Page],
  states: [State],
  first_open: [u32?],
) -> Bool {
  are_marks_on_blocks(pages, blocks)
    and are_listed_from(0, first_open, pages)
    and every number, state in states { (state == :in_use) == not is_page_empty(blocks, number) }
}
