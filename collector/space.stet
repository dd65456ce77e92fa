// What a heap is made of, and how a word's block is found.

part of heap

type Contents = nothing | small_blocks(SizeClass) | large_block(Run)

// Every page of a large block has this, and the block counts as slot 0 of the first one.
type Run { first_page: u32, size: u32 }

type Page {
  contents: Contents = :nothing,
  marked: u64 = 0,           // A bit for each slot that the latest collection kept.
  is_suspect: Bool = false,  // Whether this collection has met a word that lands here, in no block.
  next_open: u32? = none,
}

// The vacant slots of one page, which is given by the offset of its first word.
type Reserve { slots: u64 = 0, page_start: u32 = 0 }

// A word's ordinal is its position in its block, counting from 1 and stopping at this.
const max_ordinal = 255

type Space<C: Cell> {
  heap_start: HeapStart,
  size: u32,
  page_limit: PageCount,  // How many pages it may grow to.

  // These go one past the end, so that any word has a next.
  words: List<C>,

  // Each word's ordinal, or 0 if it's in no block. One of these is enough to check most loads.
  ordinals: List<u8>,

  // The block that each word is in. Only proofs have this, and order.stet ties the rest to it.
  blocks: ProofOnly<List<Block?>>,
  pages: List<Page>,
  pool: Pool,
  is_blacklisting: Bool,
  has_ever_blacklisted: Bool = false,

  // For each small size, the slots that its next blocks will take, and the first of a linked list
  // of the pages that have other vacant slots.
  reserved: [Reserve; max_small_size + 1] = [Reserve {}; max_small_size + 1],
  first_open: [u32?; max_small_size + 1] = [none; max_small_size + 1],

  // What decides when to collect and when to grow.
  pace: Pace = Pace {},

  // The offsets that a collection has still to look at. It's kept only to reuse its memory.
  pending: List<u32> = [],

  // This counts reserved slots as allocated, so that taking one has nothing to count.
  totals: Statistics = Statistics {},
}
  where 1 <= pages.size <= page_limit
    and heap_start + page_limit * page_words <= last_address
    and Int(size) == pages.size * page_words
    and words.size == Int(size) + 1
    and ordinals.size == words.size

// Tests compare heaps. The pattern names every field, so that a new one can't be left out.
Space<C: Cell> is Equal {
  fn equals(self, other: Space<C>) -> Bool {
    Space {
      heap_start,
      size,
      page_limit,
      words,
      ordinals,
      blocks: _,
      pages,
      pool,
      is_blacklisting,
      has_ever_blacklisted,
      reserved,
      first_open,
      pace,
      pending,
      totals,
    } = other

    @heap_start == heap_start
      and @size == size
      and @page_limit == page_limit
      and @words == words
      and @ordinals == ordinals
      and @pages == pages
      and @pool == pool
      and @is_blacklisting == is_blacklisting
      and @has_ever_blacklisted == has_ever_blacklisted
      and @reserved == reserved
      and @first_open == first_open
      and @pace == pace
      and @pending == pending
      and @totals == totals
  }
}

fn Space.new(
  pages: PageCount,
  is_blacklisting: Bool,
  heap_start: HeapStart,
  page_limit: PageCount,
) -> Space<C> {
  require is_possible_heap(heap_start, pages, page_limit)
  claim result.is_in_order() and every block in result.blocks { block is none }

  Space {
    heap_start,
    size: u32(pages * page_words),
    page_limit,
    words: List.filled(pages * page_words + 1, C.of_number(0)),
    ordinals: List.filled(pages * page_words + 1, u8(0)),
    blocks: proof_only(range_list(0, pages * page_words + 1).map<Block?>(_ => none)),
    pages: List.filled(pages, Page {}),
    pool: Pool(pages),
    is_blacklisting,
  }
}

fn Space.statistics(self) -> Statistics {
  var statistics = Statistics { ..@totals, heap_pages: @pages.size }
  reserved_slots = @reserved.sum(reserve => reserve.slots.count_ones())
  add_to_count(edit statistics.allocations, -reserved_slots)
  add_to_count(edit statistics.allocated_words, -@reserved_words())
  statistics
}

// A count that passes 2^63 is the one panic that allocating and collecting are allowed.
inline fn add_to_count(edit count: Int, more: Int) { count += more }

fn Space.reserved_words(self) -> Size {
  var words = 0
  for size, reserve in @reserved { words += size * reserve.slots.count_ones() }
  words
}

inline fn Space.address_at(self, offset: Size) -> C { C.of_address(Word(@heap_start + offset)) }

inline fn Space.block_at(self, word: Word) -> Block? {
  proved require @is_laid_out()
  claim result == block_of(@blocks, word - @heap_start)

  @block_around(try heap_offset(word, @heap_start, @size))
}

inline fn Space.block_around(self, offset: Size) -> Block? {
  proved require @is_laid_out() and offset < @size
  claim result == @blocks[offset]

  if @ordinals[offset] == 0 { return none }
  page = offset / page_words
  match @pages[page].contents {
    :nothing => panic("an unused page has no ordinals")
    :small_blocks(class) => Block { start: offset + 1 - @ordinals[offset], size: class.size, page }
    :large_block(run) => Block {
      start: Int(run.first_page) * page_words,
      size: run.size,
      page: run.first_page,
    }
  }
}

inline fn Space.offset_of(self, address: Word, index: Word) -> Size? {
  proved require @is_laid_out()
  spec from = address - @heap_start
  claim (result is not none) == (block_of(@blocks, from) is some(block) and block.has(from + index))
  claim if result is some(offset) { offset == from + index }

  offset = try heap_offset(address +% index, @heap_start, @size)
  if u32.wrap(index) < @ordinals[offset] { return offset }

  if @is_in_block_of(address, offset) { offset } else { none }
}

inline fn Space.pair_at(self, address: Word, index: Word) -> (C, C)? {
  proved require @is_laid_out()
  spec from = address - @heap_start
  claim (result is not none)
    == (block_of(@blocks, from) is some(block)
      and block.has(from + index)
      and block.has(from + index + 1))
  claim if result is some(pair) {
    identical(pair, (@words[from + index], @words[from + index + 1]))
  }

  offset = try heap_offset(address +% index, @heap_start, @size)
  if Int(u32.wrap(index)) + 1 >= @ordinals[offset + 1] {
    if @ordinals[offset + 1] <= 1 or not @is_in_block_of(address, offset) { return none }
  }

  (@words[offset], @words[offset + 1])
}

fn Space.is_in_block_of(self, address: Word, offset: Size) -> Bool {
  proved require @is_laid_out()
  claim result == (block_of(@blocks, address - @heap_start) is some(block) and block.has(offset))

  @block_at(address) is some(block) and block.start <= offset < block.start + block.size
}

inline fn Space.words_of(self, block: Block) -> edit [C] {
  @words[block.start..block.start + block.size]
}
