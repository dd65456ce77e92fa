// The reasoning behind the heap's claims. None of it is compiled, or needed to understand them.

part of heap

// The tables have what their names say.
proof fn tables_suit(size: Int) {
  require 1 <= size <= max_small_size
  claim size_classes[size - 1].size == size
  claim every slot in 0..max_slots { has_bit(full_page[size - 1], slot) == is_slot(slot, size) }
}

// All of a block's words lead to the same mark.
proof fn slot_of_block(pages: [Page], blocks: [Block?], offset: Int) {
  require are_apart(blocks), are_placed(blocks, pages), 0 <= offset < blocks.size
  claim if blocks[offset] is some(block) {
    block.page == block.start / page_words
      and block.page < pages.size
      and pages[block.page].contents == pages[offset / page_words].contents
      and slot_of(block.start, block.size)
        == if block.size <= max_small_size { slot_of(offset, block.size) } else { 0 }
  }
}

spec fn with_mark(pages: [Page], block: Block) -> [Page] {
  require block.page < pages.size, slot_of(block.start, block.size) < max_slots

  page = pages[block.page]
  pages.with_item_at(block.page, Page {
    ..page,
    marked: page.marked | slot_bit(slot_of(block.start, block.size)),
  })
}

// Setting a block's mark marks no other block.
proof fn marking_keeps_order(before: [Page], after: [Page], blocks: [Block?], offset: Int) {
  require are_apart(blocks), are_placed(blocks, before), are_marks_on_blocks(before, blocks)
  require block_of(blocks, offset) is some(block)
    and block.page < before.size
    and slot_of(block.start, block.size) < max_slots
    and identical(after, with_mark(before, block))
  claim are_placed(blocks, after) and are_marks_on_blocks(after, blocks)
  claim every other in 0..blocks.size {
    is_marked(blocks[other], after)
      == (is_marked(blocks[other], before) or blocks[other] == blocks[offset])
  }

  slot_of_block(before, blocks, offset)
  if blocks[offset] is some(block) {
    slot = slot_of(block.start, block.size)
    if block.size <= max_small_size {
      slot_has_its_words(block.page, slot, block.size)
      prove are_filled(after[block.page].marked, block.page * page_words, block.size, blocks)
    }

    prove every other in 0..blocks.size {
      if blocks[other] is some(rival)
          and rival.page == block.page
          and slot_of(rival.start, rival.size) == slot {
        rival == block
      }
    }
  }
}

spec fn Space.is_swept(self, before: Space<C>, number: Int) -> Bool {
  require 0 <= number < @pages.size,
    @pages.size == before.pages.size,
    @pool.states.size == @pages.size

  (page, earlier) = (@pages[number], before.pages[number])
  not page.is_suspect
    and if is_page_kept(before.pages, number) {
      page.contents == earlier.contents
        and page.marked == earlier.marked
        and @pool.states[number] == :in_use
    } else {
      page.contents is :nothing
        and @pool.states[number]
          == if earlier.is_suspect and @is_blacklisting { :blacklisted } else { :clean }
    }
}

// What the sweep reads of a page says which of its blocks are marked.
proof fn page_is_kept_for_its_blocks(pages: [Page], blocks: [Block?], number: Int) {
  require are_apart(blocks), are_placed(blocks, pages), are_marks_on_blocks(pages, blocks)
  require 0 <= number < pages.size
  claim if pages[number].contents is :large_block(run) { run.first_page <= number }
  claim every offset in number * page_words..(number + 1) * page_words {
    if blocks[offset] is some(block) {
      is_marked(block, pages)
        == if small_size(pages[number]) == 0 {
          is_page_kept(pages, number)
        } else {
          has_bit(pages[number].marked, slot_of(offset, block.size))
        }
    }
  }
}

// The marked blocks are all on pages that are kept.
proof fn sweeping_keeps_layout(before: [Page], after: [Page], blocks: [Block?]) {
  require are_apart(blocks), are_placed(blocks, before), are_marks_on_blocks(before, blocks)
  require after.size == before.size
  require every number in 0..after.size {
    if is_page_kept(before, number) {
      after[number].contents == before[number].contents
        and after[number].marked == before[number].marked
    } else {
      after[number].contents is :nothing
    }
  }

  spec kept = marked_blocks(blocks, before)
  claim are_apart(kept) and are_placed(kept, after)
  claim are_marks_on_blocks(after, kept)
  claim every offset in 0..kept.size { kept[offset] is none or is_marked(kept[offset], after) }

  prove every offset in 0..kept.size {
    if kept[offset] is some(block) {
      is_page_kept(before, offset / page_words) and is_page_kept(before, block.page)
    }
  }

  prove every number in 0..after.size {
    if after[number].contents is :large_block(_) { kept[number * page_words] is not none }
  }
}

proof fn kept_pages_have_blocks(pages: [Page], blocks: [Block?]) {
  require are_apart(blocks), are_placed(blocks, pages), are_marks_on_blocks(pages, blocks)

  spec kept = marked_blocks(blocks, pages)
  claim every number in 0..pages.size {
    is_page_kept(pages, number) == not is_page_empty(kept, number)
  } by {
    has_lowest_bit(pages[number].marked)
    if is_page_kept(pages, number) {
      if pages[number].contents is :small_blocks(class) {
        slot = pages[number].marked.trailing_zeros()
        slot_has_its_words(number, slot, class.size)
        prove kept[number * page_words + slot_start(slot, class.size)] is not none
      }
    }
  }
}

// If there's room after a collection, it's in an open page, or in the pool once that has grown.
proof fn room_is_found(
  blocks: [Block?],
  pages: [Page],
  states: [State],
  first_open: [u32?],
  size: Int,
  page_limit: Int,
) {
  require size >= 1, are_placed(blocks, pages), states.size == pages.size
  require is_all_on_offer(blocks, pages, states, first_open)

  spec is_listed = size < first_open.size and first_open[size] is not none
  spec count = size.ceil_div(page_words)
  claim if has_room(blocks, size, page_limit) {
    is_listed or would_have_run(states, count, page_limit)
  }

  prove every first in 0..page_limit - count + 1 {
    if (every number in first..first + count { is_page_empty(blocks, number) }) {
      every page in first..first + count { states.get(page) != :in_use }
    }
  }

  prove every offset in 0..blocks.size {
    if is_vacant_slot(blocks, offset, size) { is_listed }
  } by {
    number = offset / page_words
    prove number < pages.size and small_size(pages[number]) == size
    tables_suit(size)
    bits_combine(full_page[size - 1], pages[number].marked)
    prove has_bit(full_page[size - 1] & ~pages[number].marked, slot_of(offset, size))
    prove is_open(pages, number, size)
  }
}
