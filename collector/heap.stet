// A heap of untyped blocks, which never move. All that's known about a block is kept apart from its
// words, so nothing that a program stores can damage it.

part space, order, allocation, collection, pacing, growth, shrinking, lemmas, tracing

import masks
import ./blocks {
  Block, adding_counts, are_apart, assigned, block_of, has_room, is_added, is_page_empty,
  is_vacant_slot, keeps_words, padded, words_in,
}
import ./cell { Cell, Tagged }
import ./keeping { Graph, closed_has_all, landings_are_kept_words, words_land }
import ./layout {
  HeapStart, HeapWords, PageCount, SizeClass, SmallSize, Word, bits_combine, first_address,
  has_lowest_bit, has_slot, heap_offset, is_possible_heap, is_slot, last_address, lowest_run,
  max_pages, max_slots, max_small_size, page_words, slot_bit, slot_has_its_words, slot_of,
  slot_start,
}
import ./pool { Choice, Pool, State, has_run, would_have_run }

// The words outside the heap that a program can read.
pub data Roots<C = Word> { stack: [C], globals: [C] }

pub data Statistics {
  allocations: Int = 0,
  allocated_words: Int = 0,
  collections: Int = 0,
  retained_words: Size = 0,  // The words in the blocks that the latest collection kept.
  peak_retained_words: Size = 0,
  blacklisted_pages: Size = 0,   // The pages that the latest collection blacklisted.
  blacklist_overrides: Int = 0,  // How often such pages were used, for want of clean ones.
  heap_pages: Size = 0,          // The heap's present size.
}

// A space is only in order between these methods, and not while one of them is at work on it.
pub type Heap<C: Cell = Word> { space: Space<C> }
  // No two blocks overlap.
  claim are_apart(@space.blocks)
  claim @space.is_in_order()

  // It stays as it was asked for, and doesn't forget having blacklisted a page.
  claim every method {
    @space.heap_start == old @space.heap_start
      and @space.page_limit == old @space.page_limit
      and @space.is_blacklisting == old @space.is_blacklisting
      and (@space.has_ever_blacklisted or not old @space.has_ever_blacklisted)
  }

  // Only `allocate` and `shrink` change its size, which Space's `where` keeps within the limit.
  claim every method except [allocate, shrink] { @space.size == old @space.size }

// With no `page_limit`, it never has more pages than it starts with.
pub fn Heap.new(
  pages: PageCount,
  is_blacklisting: Bool = true,
  heap_start: HeapStart = first_address,
  page_limit: PageCount? = none,
) -> Heap<C> {
  require is_possible_heap(heap_start, pages, page_limit else pages)
  claim every word: Word { result.block_at(word) is none }
  claim result.space.pages.size == pages and result.space.is_blacklisting == is_blacklisting
  claim result.space.heap_start == heap_start and result.space.page_limit == (page_limit else pages)

  Heap { space: Space(pages, is_blacklisting, heap_start, page_limit else pages) }
}

pub fn Heap.statistics(self) -> Statistics {
  claim result.retained_words == @space.totals.retained_words
  claim result.blacklisted_pages == @space.totals.blacklisted_pages
  claim result.heap_pages == @space.pages.size

  @space.statistics()
}

pub fn Heap.size_in_words(self) -> Size { @space.size }

pub fn Heap.has_ever_blacklisted(self) -> Bool { @space.has_ever_blacklisted }

// Returns the allocated block that a word lands in, wherever in the block that is.
pub inline fn Heap.block_at(self, word: Word) -> Block? {
  claim never panics
  claim result == block_of(@space.blocks, word - @space.heap_start)

  @space.block_at(word)
}

// Returns the offset of the word that's `index` words on from an address, if they're in one block.
pub inline fn Heap.offset_of(self, address: Word, index: Word) -> Size? {
  claim never panics
  spec offset = address - @space.heap_start + index
  claim (result is not none) == (@block_at(address) is some(block) and block.has(offset))
  claim if result is some(found) { found == offset }

  @space.offset_of(address, index)
}

// Returns that word and the next, if they're both in the address's block.
pub inline fn Heap.pair_at(self, address: Word, index: Word) -> (C, C)? {
  claim never panics
  spec offset = address - @space.heap_start + index
  claim (result is not none)
    == (@block_at(address) is some(block) and block.has(offset) and block.has(offset + 1))
  claim if result is some(pair) { identical(pair, (@word_at(offset), @word_at(offset + 1))) }

  @space.pair_at(address, index)
}

pub inline fn Heap.word_at(self, offset: Size) -> C { @space.words[offset] }

pub inline fn Heap.store(edit self, offset: Size, cell: C) {
  claim @space.blocks == old @space.blocks
  claim identical(@space.words, (old @space.words).with_item_at(offset, cell))

  @space.words[offset] = cell
}

pub inline fn Heap.fill(edit self, block: Block, cells: [C]) {
  claim @space.blocks == old @space.blocks
  claim every offset, word in old @space.words {
    identical(
      @space.words[offset],
      if block.has(offset) { cells[offset - block.start] } else { word },
    )
  }

  @space.words_of(block).copy_from(cells)
}

// Returns a block of zeros, or none if there's no room for it even after a collection. The heap may
// grow after that collection, and at no other time.
pub inline fn Heap.allocate(edit self, size: Size, roots: Roots<C>) -> Block? {
  require size >= 1
  claim never panics except [add_to_count]
  claim terminates

  // No kept block is freed or changed, and the new one overlaps none of them.
  spec kept = (old @space).graph(roots).kept_blocks()
  claim keeps_words(kept, old @space.words, @space.words)
  claim every offset, owner in kept {
    if owner is not none {
      @space.blocks[offset] == owner and if result is some(block) { not block.has(offset) }
    }
  }

  claim if result is some(block) {
    block.size == size
      and block_of(@space.blocks, block.start) == block
      and @space.has_zeros(block.start, size)
  }

  // It only gives up if the kept blocks leave no room at the limit, and then it hasn't grown.
  claim if result is none { not has_room(kept, size, @space.page_limit) }
  claim if result is none { @space.size == old @space.size } else { @space.size >= old @space.size }

  // It avoids the blacklisted pages, which are those that its own collection found, if it made one.
  // That covers new pages, as if they'd been there. It uses none of them while it can still grow.
  claim keeps_blacklist(old @space.pool.states, @space.pool.states, size, @space.page_limit)
    or keeps_blacklist(
      (old @space).states_after_collection(roots, @space.pages.size),
      @space.pool.states,
      size,
      @space.page_limit,
    )

  start =
    try (@space.allocate_before_collection(size) else @space.collect_and_allocate(size, roots))
  Block { start, size, page: start / page_words }
}

// Returns the offset of a block of zeros, or none if it's time for a collection.
pub inline fn Heap.allocate_before_collection(edit self, size: Size) -> Size? {
  require size >= 1
  claim never panics except [add_to_count]
  claim terminates
  claim @space.has_made(old @space, result, size)
  claim if result is some(start) { @space.has_zeros(start, size) }
  claim keeps_blacklist(old @space.pool.states, @space.pool.states, size, @space.page_limit)

  @space.allocate_before_collection(size)
}

// Does the same for a block of two words, which most blocks are, and fills it.
pub inline fn Heap.pair_before_collection(edit self, first: C, second: C) -> Size? {
  claim never panics except [add_to_count]
  claim terminates
  claim @space.has_made(old @space, result, 2)
  claim if result is some(start) { @space.has_pair(start, first, second) }
  claim keeps_blacklist(old @space.pool.states, @space.pool.states, 2, @space.page_limit)

  @space.pair_before_collection(first, second)
}

// Makes a point, and then a pair of that and `next`. It makes both or neither.
pub inline fn Heap.link_before_collection(edit self, x: C, y: C, next: C) -> Size? {
  claim never panics except [add_to_count]
  claim terminates
  claim @space.has_made_link(old @space, result, x, y, next)

  @space.link_before_collection(x, y, next)
}

// Keeps each block that a root or a word of a kept block lands in, and frees the rest. A page
// that's left unused is blacklisted if one of those words landed on it.
pub fn Heap.collect(edit self, roots: Roots<C>) {
  claim never panics except [add_to_count]
  claim terminates

  // Exactly the kept blocks are left, no word changes, and the count of their words is true.
  claim @space.blocks == (old @space).graph(roots).kept_blocks()
  claim identical(@space.words, old @space.words)
  claim @space.totals.retained_words == words_in(@space.blocks)

  // An empty page is blacklisted if a word landed on it this time, and otherwise it's clean.
  claim every number in 0..@space.pages.size {
    @space.pool.states.get(number)
      == state_after((old @space).graph(roots), number, @space.is_blacklisting)
  }

  claim @space.totals.blacklisted_pages == @space.pool.states.count(state => state == :blacklisted)

  // The report skips its second run if this is false.
  claim if @space.totals.blacklisted_pages > 0 { @has_ever_blacklisted() }

  @space.collect(roots)
}

// Collects, and then cuts the heap down to this many pages, if it has more. Blocks never move, so
// the cut stops short at the last page that has one.
pub fn Heap.shrink(edit self, pages: Int, roots: Roots<C>) {
  require pages >= 1
  claim never panics except [add_to_count]
  claim terminates

  // Exactly the kept blocks are left, wherever they are, and none of their words changes.
  spec graph = (old @space).graph(roots)
  claim @space.has_only(graph.kept_blocks(), old @space.words)

  // It never grows, and stops only at the size asked for or at a page that has one of those blocks.
  claim @space.pages.size <= old @space.pages.size
  claim @space.is_cut_toward(min(pages, old @space.pages.size))

  // The pages that are left are blacklisted as by any collection, and only those are counted.
  claim are_as_collected(@space.pool.states, graph, @space.is_blacklisting)
  claim @space.totals.blacklisted_pages == @space.pool.states.count(state => state == :blacklisted)
  claim @space.totals.retained_words == words_in(graph.kept_blocks())

  @space.shrink(pages, roots)
}

// Returns how many words the program can really reach. They're in the blocks that would be kept if
// only the cells with an address's tag counted.
pub fn Heap.reachable_words(take self, roots: Roots<C>) -> Size {
  spec graph = (old @space).graph_of_addresses(roots)
  claim result == words_in(graph.kept_blocks())

  var space = take @space
  space.mark_from(roots, cell => cell.has_address_tag(), proof_only(graph))
}

pub inline fn Heap.address_at(self, offset: Size) -> C {
  require offset < @space.size
  claim never panics

  @space.address_at(offset)
}

// The address that a program is given for a block lands on that block's first word.
pub proof fn addresses_land_on_their_blocks(plain: Heap<Word>, tagged: Heap<Tagged>, block: Block) {
  require tagged.space.heap_start == plain.space.heap_start
  require block.start < plain.space.size and block.start < tagged.space.size

  spec address = plain.address_at(block.start)
  claim heap_offset(address, plain.space.heap_start, plain.space.size) == block.start
  claim tagged.address_at(block.start) == Tagged.of_address(address)
}

// These four let a caller's claims say which roots it gave.
pub spec fn Heap.has_kept(self, earlier: Heap<C>, roots: Roots<C>) -> Bool {
  kept = earlier.space.graph(roots).kept_blocks()
  keeps_words(kept, earlier.space.words, @space.words)
    and every offset, owner in kept { owner is none or @space.blocks[offset] == owner }
}

pub spec fn Heap.has_collected(self, earlier: Heap<C>, roots: Roots<C>) -> Bool {
  @space.blocks == earlier.space.graph(roots).kept_blocks()
    and identical(@space.words, earlier.space.words)
}

pub spec fn Heap.has_shrunk(self, earlier: Heap<C>, pages: Int, roots: Roots<C>) -> Bool {
  @space.has_only(earlier.space.graph(roots).kept_blocks(), earlier.space.words)
    and @space.pages.size <= earlier.space.pages.size
    and @space.is_cut_toward(min(pages, earlier.space.pages.size))
}

pub spec fn Heap.words_reached_from(self, roots: Roots<C>) -> Int {
  words_in(@space.graph_of_addresses(roots).kept_blocks())
}

spec fn state_after(graph: Graph, number: Int, is_blacklisting: Bool) -> State {
  if not is_page_empty(graph.kept_blocks(), number) { return :in_use }
  is_hit = any offset in number * page_words..(number + 1) * page_words {
    graph.is_landed_on(offset)
  }

  if is_blacklisting and is_hit { :blacklisted } else { :clean }
}

spec fn Space.states_after_collection(self, roots: Roots<C>, pages: Size) -> [State] {
  opaque

  claim result.size == pages
  claim every number in 0..pages {
    result[number] == state_after(@graph(roots), number, @is_blacklisting)
  }

  range_list(0, pages).map(number => state_after(@graph(roots), number, @is_blacklisting))
}

// Any word may be a reference.
spec fn Space.graph(self, roots: Roots<C>) -> Graph {
  Graph {
    blocks: @blocks,
    words: @words.map(cell => cell.word() - @heap_start),
    roots: (roots.stack + roots.globals).map(cell => cell.word() - @heap_start),
  }
}

spec fn Space.graph_of_addresses(self, roots: Roots<C>) -> Graph {
  Graph {
    blocks: @blocks,
    words: @words.map(cell => address_offset(cell, @heap_start)),
    roots: (roots.stack + roots.globals).map(cell => address_offset(cell, @heap_start)),
  }
}

spec fn address_offset<C: Cell>(cell: C, heap_start: Int) -> Int {
  if cell.has_address_tag() { cell.word() - heap_start } else { -1 }
}
