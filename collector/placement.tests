// Runs the heap beside a plain one that takes a slot at a time. Where blocks go and when
// collections come decide what garbage lingers, so the two have to agree on every address.

import random
import ./heap { Heap, Roots, Statistics }
import ./layout { Word, page_words }
import ./starts { any_start }

data PlainBlock { start: Size, size: Size }

// Its blocks hold only zeros, so just the roots keep anything.
type PlainHeap {
  start: Int,
  pages: Size,
  limit: Size,
  is_blacklisting: Bool,
  blocks: List<PlainBlock> = [],
  blacklist: Set<Int> = Set(),
  spent: Int = 0,
  allowance: Int = 0,
  kept_and_roots: Int? = none,  // As they were at the last collection.
  statistics: Statistics = Statistics {},
}

fn PlainHeap.allocate(edit self, size: Size, roots: [Word]) -> Size? {
  var start = @vacant_slot(size)
  if start is none and @spent < @allowance { start = @new_pages(size, only_clean: true) }
  if start is none and @pages == @limit and @spent < @allowance / 4 {
    start = @new_pages(size, only_clean: false)
  }

  if start is none {
    is_early = @kept_and_roots is some(words) and (@spent < words / 4 or @spent + size < @pages / 4)
    @collect(roots)
    @grow(size, is_early, roots)
    start = @vacant_slot(size) else @new_pages(size, true) else @new_pages(size, false)
  }

  @blocks.push(PlainBlock { start: try start, size })
  @spent += size
  @statistics.allocations += 1
  @statistics.allocated_words += size
  start
}

fn PlainHeap.vacant_slot(self, size: Size) -> Size? {
  if size > 64 { return none }
  starts = Set.of(@blocks.filter(block => block.size == size).map(block => block.start))
  for page in Set.of(starts.map(start => start / page_words)).keys().sorted() {
    for slot in 0..min(page_words / size, 64) {
      start = page * page_words + slot * size
      if not starts.has(start) { return start }
    }
  }

  none
}

fn PlainHeap.used_pages(self) -> List<Bool> {
  var is_used = List.filled(@pages, false)
  for block in @blocks {
    is_used[block.start / page_words..(block.start + block.size).ceil_div(page_words)].fill(true)
  }

  is_used
}

fn PlainHeap.new_pages(edit self, size: Size, only_clean: Bool) -> Size? {
  start = try @unused_run(size, only_clean)
  if not only_clean { @statistics.blacklist_overrides += 1 }
  start
}

fn PlainHeap.unused_run(self, size: Size, only_clean: Bool) -> Size? {
  (count, is_used) = (size.ceil_div(page_words), @used_pages())
  for first in 0..=@pages - count {
    run = List.filled_by(count, i => first + i)
    if run.any(page => is_used[page] or (only_clean and @blacklist.has(page))) { continue }
    return first * page_words
  }

  none
}

fn PlainHeap.has_room(self, size: Size, only_clean: Bool) -> Bool {
  (@vacant_slot(size) else @unused_run(size, only_clean)) is not none
}

fn PlainHeap.grow(edit self, size: Size, is_early: Bool, roots: [Word]) {
  if not PlainHeap { ..self, pages: @limit }.has_room(size, only_clean: false) { return }
  if is_early { @double(roots) }
  while @pages < @limit {
    taken = @used_pages().count(is_used => is_used) + @blacklist.size
    if taken <= @pages - taken and @has_room(size, only_clean: true) { return }
    @double(roots)
  }
}

// It makes the collection again in the larger heap, in place of the one before.
fn PlainHeap.double(edit self, roots: [Word]) {
  @pages = min(2 * @pages, @limit)
  @statistics.collections -= 1
  @collect(roots)
}

// This too makes the collection again, in the smaller heap.
fn PlainHeap.shrink(edit self, pages: Size, roots: [Word]) {
  @collect(roots)
  is_used = @used_pages()
  while @pages > pages and not is_used[@pages - 1] { @pages -= 1 }
  @statistics.collections -= 1
  @collect(roots)
}

fn PlainHeap.collect(edit self, roots: [Word]) {
  offsets = roots.map(word => Int(word) - @start)
  @blocks.retain(block => offsets.any(offset => block.start <= offset < block.start + block.size))
  is_used = @used_pages()
  hit = offsets.map(offset => offset.floor_div(page_words))
  @blacklist = Set.of(hit.filter(page => @is_blacklisting and is_used.get(page) == false))

  retained = @blocks.sum(block => Int(block.size))
  (@spent, @allowance) = (0, max(retained + roots.size, @pages * page_words / 8))
  @kept_and_roots = retained + roots.size
  @statistics.collections += 1
  @statistics.blacklisted_pages = @blacklist.size
  @statistics.retained_words = retained
  @statistics.peak_retained_words = max(@statistics.peak_retained_words, retained)
}

type HeapPages = Int where 1 <= it <= 150

fn expect_plain_placement(seed: u32, pages: HeapPages, limit: HeapPages, is_shrunk: Bool = false) {
  (is_blacklisting, start) = (seed % 4 != 3, any_start(seed, limit))
  var rng = random.new(seed), roots = List.filled(1 + rng.below(3 * pages), Word(0))
  var heap = Heap(pages, is_blacklisting, start, limit)
  var plain = PlainHeap { start, pages, limit, is_blacklisting }
  for edit root in roots { root = Word(start + rng.below(limit * page_words)) }

  // With many roots, collections come early.
  if rng.chance(0.3) { roots.grow_by(rng.below(2000), 0) }
  for _ in 0..300 {
    if is_shrunk and rng.chance(0.03) {
      // With fewer roots, there's more to take.
      roots[rng.below(roots.size)..].fill(0)
      asked = 1 + rng.below([2, plain.pages, limit + 1][rng.below(3)])
      heap.shrink(asked, Roots { stack: roots, globals: [] })
      plain.shrink(asked, roots)
      expect heap.statistics() == Statistics { ..plain.statistics, heap_pages: plain.pages }
    }

    size = 1 + rng.below([3, 3, 3, 70, 400][rng.below(5)])
    block = heap.allocate(size, Roots { stack: roots, globals: [] })
    expect block?.start == plain.allocate(size, roots)
    expect heap.statistics() == Statistics { ..plain.statistics, heap_pages: plain.pages }
    if rng.chance(0.3) {
      roots[rng.below(roots.size)] = block.map(made => heap.address_at(made.start)) else 0
    }
  }
}

test "blocks go where a plain heap puts them" (seed: u32, pages: HeapPages) {
  expect_plain_placement(seed, pages, limit: pages)
}

test "a heap grows when a plain one does, and as far" (seed: u32, limit: HeapPages) {
  pages = 1 + random.new(seed).below(limit.ceil_div(2))
  expect_plain_placement(seed, pages, limit)
}

test "a heap that's shrunk goes on as a plain one does" (seed: u32, limit: HeapPages) {
  expect_plain_placement(seed, 1 + random.new(seed).below(limit), limit, is_shrunk: true)
}
