// Runs the heap beside a plain model of the spec: a list of blocks, searched from the start.

import random
import ./heap { Heap, Roots, read_block }
import ./layout { Word, first_address, page_words }
import ./starts { any_start }

data ModelBlock { address: Int, words: List<Word> }

fn ModelBlock.covers(self, word: Int) -> Bool { @address <= word < @address + @words.size }

fn kept_blocks(blocks: [ModelBlock], roots: [Word]) -> List<ModelBlock> {
  var kept = List<ModelBlock>(), rest = copy blocks, words = copy roots
  while words.pop() is some(word) {
    at = rest.find_where(block => block.covers(word)) else continue
    words.extend(rest[at].words)
    kept.push(rest.swap_remove(at))
  }

  kept
}

type World {
  heap: Heap,
  start: Int,
  pages: Size,
  limit: Size,
  rng: random.Rng,
  roots: List<Word> = List.filled(12, Word(0)),
  is_blacklisting: Bool,
  blocks: List<ModelBlock> = [],
  blacklist: Set<Int> = Set(),
  words_read: Int? = none,   // By the last collection, if there has been one.
  words_allocated: Int = 0,  // Since then.
}

fn split(roots: [Word]) -> Roots { Roots { stack: roots[..6], globals: roots[6..] } }

// Returns an address in or just beside a block, or a number in or just beside the heap, or 0.
fn World.any_word(edit self) -> Word {
  if @rng.chance(0.2) { return 0 }
  if @blocks.is_empty() or @rng.chance(0.3) {
    return Word.wrap(@start - 8 + @rng.below(min(4 * @pages, @limit) * page_words + 16))
  }

  block = @blocks[@rng.below(@blocks.size)]
  Word(block.address - 1 + @rng.below(block.words.size + 2))
}

// Asks for a block of any size, and often puts its address in a root.
fn World.allocate_any(edit self) {
  address = @allocate(1 + @rng.below([3, 3, 3, 70, 400][@rng.below(5)])) else return
  if @rng.chance(0.5) { @roots[@rng.below(@roots.size)] = address }
}

fn World.allocate(edit self, size: Size) -> Word? {
  collections = @heap.statistics().collections
  found = @heap.allocate(size, split(@roots))
  if @heap.statistics().collections > collections { @follow_collection(growing_for: size) }
  expect @heap.statistics().heap_pages == @pages

  block = found else {
    expect @heap.statistics().collections == collections + 1
    expect not @has_room(size, @limit, avoiding: Set())
    return none
  }

  address = @start + block.start
  expect @blocks.all(
    other => not other.covers(address) and not address <= other.address < address + size
  )
  pages = List.filled_by(size.ceil_div(page_words), i => @page_of(address) + i)
  if pages.any(page => @blacklist.has(page)) {
    expect @pages == @limit and not @has_empty_run(pages.size, @pages, avoiding: @blacklist)
    for page in pages { _ = @blacklist.swap_remove(page) }
  }

  @words_allocated += size
  @blocks.push(ModelBlock { address, words: List.filled(size, Word(0)) })
  @expect_intact(@blocks[@blocks.size - 1])
  @heap.address_at(block.start)
}

fn World.store(edit self) {
  if @blocks.is_empty() { return }
  word = @any_word()
  edit model = @blocks[@rng.below(@blocks.size)]
  index = @rng.below(model.words.size)
  model.words[index] = word
  block = @heap.block_at(Word(model.address)) else panic("a block was freed early")
  @heap.store(block.start + index, word)
}

// Asks for any number of pages up to the limit, or just over it.
fn World.shrink(edit self) {
  pages = 1 + @rng.below([2, @pages, @limit + 1][@rng.below(3)])
  @heap.shrink(pages, split(@roots))
  @blocks = kept_blocks(@blocks, @roots)
  while @pages > pages and @is_empty_page(@pages - 1) { @pages -= 1 }
  @follow_collection()
}

// Collects in the model too, and expects the heap to have kept exactly the same blocks.
fn World.follow_collection(edit self, growing_for: Size? = none) {
  @blocks = kept_blocks(@blocks, @roots)
  for block in @blocks { @expect_intact(block) }
  expect @heap.statistics().retained_words == @blocks.sum(block => block.words.size)

  @make_blacklist()
  if growing_for is some(size) and @has_room(size, @limit, avoiding: Set()) {
    if @is_early(size) { @double() }
    while @pages < @limit and (@is_over_half_full() or not @has_room(size, @pages, @blacklist)) {
      @double()
    }
  }

  (@words_read, @words_allocated) = (@blocks.sum(block => block.words.size) + @roots.size, 0)
  expect @heap.statistics().heap_pages == @pages
  expect @heap.statistics().blacklisted_pages == @blacklist.size
}

// Says whether the collection that a block of this size brings is early, by either rule.
fn World.is_early(self, size: Size) -> Bool {
  last_read = @words_read else return false
  @words_allocated < last_read / 4 or @words_allocated + size < @pages / 4
}

fn World.double(edit self) {
  @pages = min(2 * @pages, @limit)
  @make_blacklist()
}

fn World.make_blacklist(edit self) {
  @blacklist = Set()
  for word in @roots + @blocks.flat_map(block => block.words) {
    page = @page_of(word)
    if @is_blacklisting and 0 <= page < @pages and @is_empty_page(page) { @blacklist.add(page) }
  }
}

fn World.expect_intact(self, model: ModelBlock) {
  expect @heap.block_at(Word(model.address)) is some(block)
    and @heap.address_at(block.start) == model.address
    and read_block(@heap, block) == model.words
}

fn World.expect_no_other_blocks(self) {
  var allocated = 0
  for offset in 0..@limit * page_words {
    if @heap.block_at(Word(@start + offset)) is not none { allocated += 1 }
  }

  expect allocated == @blocks.sum(block => block.words.size)
}

fn World.page_of(self, word: Int) -> Int { (word - @start).floor_div(page_words) }

fn World.is_empty_page(self, page: Size) -> Bool {
  not @blocks.any(
    block => @page_of(block.address) <= page <= @page_of(block.address + block.words.size - 1)
  )
}

fn World.is_over_half_full(self) -> Bool {
  var clean = 0
  for page in 0..@pages {
    if @is_empty_page(page) and not @blacklist.has(page) { clean += 1 }
  }

  clean < @pages - clean
}

// Says whether a block would fit in a heap of this many pages.
fn World.has_room(self, size: Size, pages: Size, avoiding: Set<Int>) -> Bool {
  alike = @blocks.filter(block => block.words.size == size).map(block => @page_of(block.address))
  alike.any(page => alike.count(other => other == page) < min(page_words / size, 64))
    or @has_empty_run(size.ceil_div(page_words), pages, avoiding)
}

fn World.has_empty_run(self, count: Size, pages: Size, avoiding: Set<Int>) -> Bool {
  var run = 0
  for page in 0..pages {
    run = if @is_empty_page(page) and not avoiding.has(page) { run + 1 } else { 0 }
    if run == count { return true }
  }

  false
}

type HeapPages = Int where 1 <= it <= 48

fn expect_as_the_model(seed: u32, pages: HeapPages, limit: HeapPages, is_shrunk: Bool = false) {
  is_blacklisting = seed % 4 != 3
  start = any_start(seed, limit)
  var world = World {
    heap: Heap(pages, is_blacklisting, start, limit),
    start,
    pages,
    limit,
    rng: random.new(seed),
    is_blacklisting,
  }

  for _ in 0..400 {
    match world.rng.below(if is_shrunk { 22 } else { 20 }) {
      0..=9 => world.allocate_any()
      10..=15 => world.store()
      16..=18 => {
        word = world.any_word()
        world.roots[world.rng.below(world.roots.size)] = word
      }
      19 => {
        world.heap.collect(split(world.roots))
        world.follow_collection()
      }
      else => world.shrink()
    }
  }

  for block in world.blocks { world.expect_intact(block) }
  world.expect_no_other_blocks()
}

test "a heap keeps and blacklists what the model does" (seed: u32, pages: HeapPages) {
  expect_as_the_model(seed, pages, limit: pages)
}

test "a heap grows when the model does, and keeps the same blocks" (seed: u32, limit: HeapPages) {
  expect_as_the_model(seed, pages: 1 + random.new(seed).below(min(limit, 5)), limit: limit)
}

test "a heap keeps to the model as it's shrunk and grows again" (seed: u32, limit: HeapPages) {
  expect_as_the_model(seed, 1 + random.new(seed).below(limit), limit, is_shrunk: true)
}

// The random heaps are too small to be early by their pages alone. Here the roots blacklist every
// third page, so a block of three pages fits in just one place, and the next needs a collection.
test "a heap and the model both double when a collection is early for the heap's pages" {
  (pages, pages_after) = each((3075, 3075), (3076, 6152))
  (size, limit) = (3 * page_words, 10_000)
  var world = World {
    heap: Heap(pages, page_limit: limit),
    start: first_address,
    pages,
    limit,
    rng: random.new(0),
    roots: List.filled_by(1025, n => Word(first_address + size * (n + 1))),
    is_blacklisting: true,
  }

  for _ in 0..2 { expect world.allocate(size) is not none }
  expect world.pages == pages_after
}
