// Adds up the words that a growing heap's collections read, and the pages that they visit. This
// knows no rule for growing, and only asks that the work be in proportion to what's allocated.

import random
import ./heap { Heap, Roots }
import ./layout { Word, first_address, page_words }

const page_limit = 1 << 14

// The first root holds a table of blocks. The counts leave out collections that are asked for.
type Meter {
  heap: Heap,
  roots: List<Word>,
  words_read: Int = 0,
  most_read: Int = 0,
  pages_visited: Int = 0,
}

fn Meter.allocate(edit self, size: Size) -> Word {
  before = @heap.statistics()
  block = @heap.allocate(size, Roots { stack: @roots[..1], globals: @roots[1..] })
  if @heap.statistics().collections > before.collections {
    words = @heap.statistics().retained_words + @roots.size
    (@words_read, @most_read) = (@words_read + words, max(@most_read, words))
    @pages_visited += before.heap_pages
  }

  @heap.address_at(block?.start else panic("the limit is far off"))
}

fn Meter.set(edit self, index: Size, word: Word) {
  @heap.store(@heap.offset_of(@roots[0], Word(index)) else panic("it's in the table"), word)
}

// Makes some blocks, and then drops all but one in every few.
fn Meter.make_holes(edit self, edit rng: random.Rng) {
  (count, size, spacing) = (1 + rng.below(1000), 1 + rng.below(2 * page_words), 2 + rng.below(3))
  @roots[0] = @allocate(count)
  for index in 0..count { @set(index, @allocate(size)) }
  for index in 0..count {
    if index % spacing != 0 { @set(index, 0) }
  }
}

// Besides the collections that allocation pays for, it may take a few to find the heap's size.
fn Meter.expect_in_proportion(self) {
  statistics = @heap.statistics()
  expect @words_read <= 5 * statistics.allocated_words + 10 * @most_read
  expect @pages_visited <= 8 * statistics.allocated_words + 3 * statistics.heap_pages
}

// What a program may have beside its short-lived blocks.
type Burden = holes | globals | false_references

fn expect_cost_in_proportion(seed: u32, burdens: [Burden]) {
  var rng = random.new(seed)
  var meter = Meter { heap: Heap(1 + rng.below(4), page_limit: page_limit), roots: [0] }
  if burdens.has(:globals) { meter.roots.grow_by(rng.below(5000), 0) }
  if burdens.has(:false_references) {
    for _ in 0..rng.below(200) {
      meter.roots.push(Word(first_address + rng.below(500 * page_words)))
    }
  }

  size = 1 + rng.below([3, 100, 1000, 1000][rng.below(4)])
  if burdens.has(:holes) {
    // This leaves one gap that the short-lived blocks fit in.
    meter.roots.push(meter.allocate(size))
    meter.make_holes(edit rng)
    _ = meter.roots.pop()
  }

  if rng.chance(0.5) {
    meter.heap.shrink(1, Roots { stack: meter.roots, globals: [] })
  }

  for _ in 0..500 { _ = meter.allocate(size) }
  meter.expect_in_proportion()
  expect meter.heap.statistics().heap_pages < page_limit
}

test "collections cost in proportion to what's allocated, in a heap with holes" (seed: u32) {
  expect_cost_in_proportion(seed, [:holes])
}

test "collections cost in proportion to what's allocated, under many globals" (seed: u32) {
  expect_cost_in_proportion(seed, [:globals])
}

test "collections cost in proportion, with holes, globals and false references" (seed: u32) {
  expect_cost_in_proportion(seed, Burden.all)
}

test "collections cost in proportion, in a large heap that's cut into short runs" (seed: u32) {
  var rng = random.new(seed)
  (pages, run) = (1 + rng.below(20_000), 2 + rng.below(15))
  var meter = Meter { heap: Heap(pages, page_limit: 1 << 20), roots: [0] }

  // Only the pages before the first of these words make a run that's long enough.
  for number in 1..=pages / run {
    meter.roots.push(Word(first_address + number * run * page_words))
  }

  for _ in 0..100 { _ = meter.allocate(run * page_words) }
  meter.expect_in_proportion()
}
