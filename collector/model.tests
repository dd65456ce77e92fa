// Runs the heap beside a plain model of the spec: a list of blocks, searched from the start.

import random
import ./heap { Heap, Roots }
import ./layout { Word, page_words }
import ./starts { any_start }

data ModelBlock { address: Int, words: List<Word> }

fn ModelBlock.covers(self, word: Int) -> Bool { @address <= word < @address + @words.size }

fn reachable(blocks: [ModelBlock], roots: [Word]) -> List<ModelBlock> {
  var kept = List<ModelBlock>(), rest = copy blocks, words = copy roots
  while words.pop() is some(word) {
    at = rest.find_where(block => block.covers(word)) else continue
    words.extend(rest[at].words)
    kept.push(rest.swap_remove(at))
  }

  kept
}

type World {
  heap: Heap,
  start: Int,
  pages: Size,
  rng: random.Rng,
  roots: List<Word> = List.filled(12, Word(0)),
  is_blacklisting: Bool,
  blocks: List<ModelBlock> = [],
  blacklist: Set<Int> = Set(),
}

fn split(roots: [Word]) -> Roots { Roots { stack: roots[..6], globals: roots[6..] } }

// Returns an address in or just beside a block, or a number in or just beside the heap, or 0.
fn World.any_word(edit self) -> Word {
  if @rng.chance(0.2) { return 0 }
  if @blocks.is_empty() or @rng.chance(0.3) {
    return Word.wrap(@start - 8 + @rng.below(@pages * page_words + 16))
  }

  block = @blocks[@rng.below(@blocks.size)]
  Word(block.address - 1 + @rng.below(block.words.size + 2))
}

fn World.allocate(edit self) {
  size = 1 + @rng.below([3, 3, 3, 70, 400][@rng.below(5)])
  collections = @heap.statistics().collections
  found = @heap.allocate(size, split(@roots))
  if @heap.statistics().collections > collections { @follow_collection() }

  block = found else {
    expect @heap.statistics().collections == collections + 1
    expect not @has_empty_run(size.ceil_div(page_words), avoiding: Set())
    return
  }

  address = @start + block.start
  expect @blocks.all(
    other => not other.covers(address) and not address <= other.address < address + size
  )
  pages = List.filled_by(size.ceil_div(page_words), i => @page_of(address) + i)
  if pages.any(page => @blacklist.has(page)) {
    expect not @has_empty_run(pages.size, avoiding: @blacklist)
    for page in pages { _ = @blacklist.swap_remove(page) }
  }

  @blocks.push(ModelBlock { address, words: List.filled(size, Word(0)) })
  @expect_intact(@blocks[@blocks.size - 1])
  if @rng.chance(0.5) {
    @roots[@rng.below(@roots.size)] = @heap.address_at(block.start)
  }
}

fn World.store(edit self) {
  if @blocks.is_empty() { return }
  word = @any_word()
  edit model = @blocks[@rng.below(@blocks.size)]
  index = @rng.below(model.words.size)
  model.words[index] = word
  block = @heap.block_at(Word(model.address)) else panic("a block was freed early")
  @heap.words_of(block)[index] = word
}

// Collects in the model too, and expects the heap to have kept exactly the same blocks.
fn World.follow_collection(edit self) {
  @blocks = reachable(@blocks, @roots)
  for block in @blocks { @expect_intact(block) }
  expect @heap.statistics().retained_words == @blocks.sum(block => block.words.size)

  @blacklist = Set()
  for word in @roots + @blocks.flat_map(block => block.words) {
    page = @page_of(word)
    if @is_blacklisting and 0 <= page < @pages and @is_empty_page(page) { @blacklist.add(page) }
  }

  expect @heap.statistics().blacklisted_pages == @blacklist.size
}

fn World.expect_intact(self, model: ModelBlock) {
  expect @heap.block_at(Word(model.address)) is some(block)
    and @heap.address_at(block.start) == model.address
    and @heap.words_of(block) == model.words
}

fn World.expect_no_other_blocks(self) {
  var allocated = 0
  for offset in 0..@pages * page_words {
    if @heap.block_at(Word(@start + offset)) is not none { allocated += 1 }
  }

  expect allocated == @blocks.sum(block => block.words.size)
}

fn World.page_of(self, word: Int) -> Int { (word - @start).floor_div(page_words) }

fn World.is_empty_page(self, page: Size) -> Bool {
  not @blocks.any(
    block => @page_of(block.address) <= page <= @page_of(block.address + block.words.size - 1)
  )
}

fn World.has_empty_run(self, count: Size, avoiding: Set<Int>) -> Bool {
  var run = 0
  for page in 0..@pages {
    run = if @is_empty_page(page) and not avoiding.has(page) { run + 1 } else { 0 }
    if run == count { return true }
  }

  false
}

type HeapPages = Int where 1 <= it <= 48

test "it keeps and blacklists what the model does" (seed: u32, pages: HeapPages) {
  is_blacklisting = seed % 4 != 3
  start = any_start(seed, pages)
  var world = World {
    heap: Heap(pages, is_blacklisting, start),
    start,
    pages,
    rng: random.new(seed),
    is_blacklisting,
  }

  for _ in 0..400 {
    match world.rng.below(20) {
      0..=9 => world.allocate()
      10..=15 => world.store()
      16..=18 => {
        word = world.any_word()
        world.roots[world.rng.below(world.roots.size)] = word
      }
      else => {
        world.heap.collect(split(world.roots))
        world.follow_collection()
      }
    }
  }

  for block in world.blocks { world.expect_intact(block) }
  world.expect_no_other_blocks()
}
