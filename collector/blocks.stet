// The blocks in a heap, as the claims see them: a list that gives, for each word's offset, the
// block that it's in. Nothing here depends on how the heap keeps track of that.

import ./layout { is_slot, max_small_size, page_words, slot_of }

// `start` is an offset into the heap's words.
pub data Block { start: Size, size: Size, page: Size }

pub spec fn Block.has(self, offset: Int) -> Bool { @start <= offset < @start + @size }

pub spec fn block_of(blocks: [Block?], offset: Int) -> Block? {
  if 0 <= offset < blocks.size { blocks[offset] } else { none }
}

// Each block has all of its own words, so no two overlap.
pub spec fn are_apart(blocks: [Block?]) -> Bool {
  every offset in 0..blocks.size {
    if blocks[offset] is some(block) {
      block.has(offset)
        and block.start + block.size < blocks.size
        and every other in block.start..block.start + block.size { blocks[other] == block }
    }
  }
}

// Returns the list with these words given to a block, or to none.
pub spec fn assigned(blocks: [Block?], start: Int, size: Int, block: Block?) -> [Block?] {
  opaque

  claim result.size == blocks.size
  claim every offset in 0..blocks.size {
    result[offset] == if start <= offset < start + size { block } else { blocks[offset] }
  }

  range_list(0, blocks.size).map(at => if start <= at < start + size { block } else { blocks[at] })
}

// Returns the list for a larger heap, which has the same blocks.
pub spec fn padded(blocks: [Block?], size: Size) -> [Block?] {
  opaque

  claim result.size == size
  claim every offset in 0..size { result[offset] == block_of(blocks, offset) }

  range_list(0, size).map(offset => block_of(blocks, offset))
}

// Says that there's one more block, on words that were in no other.
pub spec fn is_added(before: [Block?], after: [Block?], start: Int, size: Int) -> Bool {
  after.size == before.size
    and 0 <= start < start + size < after.size
    and every offset in 0..after.size {
      if start <= offset < start + size {
        before[offset] is none
          and after[offset] is some(block)
          and block.start == start
          and block.size == size
      } else {
        after[offset] == before[offset]
      }
    }
}

// Says that no word of any of these blocks has changed.
pub spec fn keeps_words<C: Exact>(blocks: [Block?], before: [C], after: [C]) -> Bool {
  before.size == blocks.size and after.size >= blocks.size and every offset in 0..blocks.size {
    if blocks[offset] is not none { identical(after[offset], before[offset]) }
  }
}

pub spec fn words_in(blocks: [Block?]) -> Int { blocks.count(block => block is not none) }

pub proof fn adding_counts(before: [Block?], after: [Block?], start: Int, size: Int) {
  require is_added(before, after, start, size)
  claim words_in(after) == words_in(before) + size

  end = start + size
  prove before[..start] == after[..start] and before[end..] == after[end..]
}

pub spec fn is_page_empty(blocks: [Block?], number: Int) -> Bool {
  every offset in number * page_words..(number + 1) * page_words {
    block_of(blocks, offset) is none
  }
}

// Says that a block would fit in a heap of this many pages, on a run of empty ones or else beside
// others of its size.
pub spec fn has_room(blocks: [Block?], size: Int, pages: Int) -> Bool {
  count = size.ceil_div(page_words)
  (any first in 0..pages - count + 1 {
    every number in first..first + count { is_page_empty(blocks, number) }
  }) or any offset in 0..blocks.size { is_vacant_slot(blocks, offset, size) }
}

pub spec fn is_vacant_slot(blocks: [Block?], offset: Int, size: Int) -> Bool {
  size <= max_small_size
    and block_of(blocks, offset) is none
    and is_slot(slot_of(offset, size), size)
    and any other in 0..blocks.size {
      other / page_words == offset / page_words
        and blocks[other] is some(block)
        and block.size == size
    }
}
