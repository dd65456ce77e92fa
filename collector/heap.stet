// A heap of untyped blocks, which never move. All that's known about a block is kept in the record
// of its page, so nothing that a program stores can damage it.

part collection

import ./cell { Cell }
import ./layout {
  PageCount, SizeClass, SmallSize, Word, first_address, has_slot, heap_offset, max_small_size,
  page_words, slot_bit,
}
import ./pool { Choice, Pool }

type Contents = nothing | small_blocks(SizeClass) | large_block(Run)

// Every page of a large block has this, and the block counts as slot 0 of the first one.
type Run { first_page: u32, size: u32 }

type Page {
  contents: Contents = :nothing,
  allocated: u64 = 0,        // A bit for each slot.
  marked: u64 = 0,           // This is 0 between collections.
  is_suspect: Bool = false,  // Whether this collection has met a word that lands here, in no block.
  next_open: u32? = none,
}

// `start` is an offset into the heap's words.
pub data Block { start: Size, size: Size, page: Size, slot: Size }

// The words outside the heap that a program can read.
pub data Roots<C = Word> { stack: [C], globals: [C] }

pub data Statistics {
  allocations: Int = 0,
  allocated_words: Int = 0,
  collections: Int = 0,
  retained_words: Size = 0,  // The words in the blocks that the latest collection kept.
  peak_retained_words: Size = 0,
  blacklisted_pages: Size = 0,   // The pages that the latest collection blacklisted.
  blacklist_overrides: Int = 0,  // How often such pages were used, for want of clean ones.
}

pub type Heap<C: Cell = Word> {
  words: List<C>,
  pages: List<Page>,
  pool: Pool,
  is_blacklisting: Bool,
  pub readonly has_ever_blacklisted: Bool = false,

  // For each small size, the first of a linked list of the pages that have a vacant slot.
  first_open: [u32?; max_small_size + 1] = [none; max_small_size + 1],

  // How many words have been allocated since the last collection, and how many may be before the
  // next. The allowance starts at 0, so that the numbers that a program begins with are seen, and
  // their pages blacklisted, before anything is put there.
  spent: Int = 0,
  allowance: Size = 0,

  // The blocks that are marked and not yet scanned. It's kept only to reuse its memory.
  unscanned: List<Span> = [],
  pub readonly statistics: Statistics = Statistics {},
}

const full_page: List<u64> = List.filled_by(max_small_size, i => SizeClass(i + 1).all_slots())

pub fn Heap.new(pages: PageCount, is_blacklisting: Bool = true) -> Heap<C> {
  Heap {
    words: List.filled(pages * page_words, C.of_number(0)),
    pages: List.filled(pages, Page {}),
    pool: Pool(pages),
    is_blacklisting,
  }
}

// Returns the allocated block that a word lands in, wherever in the block that is.
pub inline fn Heap.block_at(self, word: Word) -> Block? {
  offset = try heap_offset(word, @words.size)
  page = offset / page_words
  match @pages[page].contents {
    :nothing => none
    :small_blocks(class) => {
      slot = class.slot_at(offset % page_words)
      if not has_slot(@pages[page].allocated, slot) { return none }
      size = Int(class.size)
      Block { start: page * page_words + slot * size, size, page, slot }
    }
    :large_block(run) => {
      start = Int(run.first_page) * page_words
      if offset >= start + run.size { return none }
      Block { start, size: run.size, page: run.first_page, slot: 0 }
    }
  }
}

// Returns the words of a block, which the caller may change.
pub inline fn Heap.words_of(self, block: Block) -> edit [C] {
  @words[block.start..block.start + block.size]
}

pub fn Block.address(self) -> Word { Word(first_address + @start) }

// Returns a block of zeros, or none if there's no room for it even after a collection.
pub inline fn Heap.allocate(edit self, size: Size, roots: Roots<C>) -> Block? {
  require size >= 1

  block = try if size <= max_small_size and @first_open[size] is some(page) {
    @take_slot(page, size)
  } else {
    @allocate_or_collect(size, roots)
  }

  @words_of(block).fill(C.of_number(0))
  @spent += size
  @statistics.allocations += 1
  @statistics.allocated_words += size
  block
}

// Finds room for a block that no open page can hold.
fn Heap.allocate_or_collect(edit self, size: Size, roots: Roots<C>) -> Block? {
  require size >= 1

  if @spent < @allowance {
    if @allocate_on_new_pages(size, :clean_only) is some(block) { return block }

    // If nearly every page is blacklisted, collecting whenever the clean ones ran out would take a
    // whole collection for every few blocks.
    is_too_soon = @spent < @allowance / 4
    if is_too_soon and @allocate_on_new_pages(size, :any_unused) is some(block) { return block }
  }

  @collect(roots)
  if size <= max_small_size and @first_open[size] is some(page) { return @take_slot(page, size) }
  @allocate_on_new_pages(size, :clean_only) else @allocate_on_new_pages(size, :any_unused)
}

// Takes the lowest vacant slot of the first open page for a size.
inline fn Heap.take_slot(edit self, number: Size, size: SmallSize) -> Block {
  edit page = @pages[number]
  slot = (~page.allocated).trailing_zeros()
  page.allocated |= slot_bit(slot)
  if page.allocated == full_page[size - 1] { @first_open[size] = page.next_open }
  Block { start: number * page_words + slot * size, size, page: number, slot }
}

fn Heap.allocate_on_new_pages(edit self, size: Size, choice: Choice) -> Block? {
  require size >= 1

  count = size.ceil_div(page_words)
  first = try @pool.take_run(count, choice)
  if choice == :any_unused { @statistics.blacklist_overrides += 1 }
  if size <= max_small_size {
    @pages[first] = Page { contents: :small_blocks(SizeClass(size)) }
    @first_open[size] = u32(first)
    return @take_slot(first, size)
  }

  run = Run { first_page: u32(first), size: u32(size) }
  @pages[first..first + count].fill(Page { contents: :large_block(run) })
  @pages[first].allocated = slot_bit(0)
  Block { start: first * page_words, size, page: first, slot: 0 }
}
