fn on_stack(stack: [Word]) -> Roots { Roots { stack, globals: [] } }

// A block's address, in a heap that starts at the default one.
fn Block.address(self) -> Word { Word(first_address + @start) }

fn Heap.must_allocate(edit self, size: Size, stack: [Word] = []) -> Block {
  roots = Roots { stack: stack.map(word => C.of_number(word)), globals: [] }
  @allocate(size, roots) else panic("the test's heap has room")
}

test "blocks of any one size fill the heap without overlapping" {
  size = each(1..=300)
  var heap = Heap(3), owners = List.filled<Block?>(3 * page_words, none), held = List<Word>()
  while heap.allocate(size, on_stack(held)) is some(block) {
    expect block.size == size
    for offset in block.start..block.start + size {
      expect owners[offset] is none
      owners[offset] = block
    }

    held.push(block.address())
  }

  expect held.size == if size <= 128 { 3 * min(128 / size, 64) } else { 1 }
  for offset, owner in owners { expect heap.block_at(Word(first_address + offset)) == owner }
}

test "a word beside a block, or outside the heap, lands in nothing" {
  var heap = Heap(4)
  size = each(1, 2, 64, 65, 128, 129)
  block = heap.must_allocate(size)
  for word in [0, -1, block.address() - 1, block.address() + Word(size), Word.max_value()] {
    expect heap.block_at(word) is none
  }
}

test "a load reaches all of its own block from any word of it, and nothing else" {
  var heap = Heap(16)
  size = each(1, 2, 3, 64, 65, 254, 255, 256, 300)
  before = heap.must_allocate(size)
  block = heap.must_allocate(size, [before.address()])
  _ = heap.must_allocate(size, [before.address(), block.address()])
  from = each(0, size / 2, size - 1)
  for index in -400..400 {
    expected = if 0 <= from + index < size { some(block.start + from + index) } else { none }
    expect heap.offset_of(block.address() + Word(from), Word(index)) == expected
    expect (heap.pair_at(block.address() + Word(from), Word(index)) is not none)
      == (0 <= from + index < size - 1)
  }
}

test "a slot that's only reserved is no block yet" {
  var heap = Heap(1)
  block = heap.must_allocate(2)
  expect heap.offset_of(block.address() + 2, each(-1, 0, 1)) is none
}

test "a block that's larger than the heap is refused" {
  var heap = Heap(2)
  expect heap.allocate(each(257, 0x7fff_ffff), on_stack([])) is none
  expect heap.allocate(256, on_stack([])) is not none
}

test "a block is kept by its first or last word, and not by the words beside it" {
  var heap = Heap(8)
  size = each(1, 2, 3, 64, 65, 128, 300)
  block = heap.must_allocate(size)
  distance = each(-1, 0, size - 1, size)
  words = [block.address() + Word(distance)]
  heap.collect(each(on_stack(words), Roots { stack: [], globals: words }))
  expect (heap.block_at(block.address()) == block) == (0 <= distance < size)
}

test "a cycle is kept while a root lands in it, and freed when none does" {
  var heap = Heap(8)
  a = heap.must_allocate(2)
  b = heap.must_allocate(200, [a.address()])
  heap.store(a.start + 1, b.address() + 199)
  heap.store(b.start + 199, a.address())

  heap.collect(on_stack([a.address()]))
  expect heap.statistics().retained_words == 202
  heap.collect(on_stack([]))
  expect heap.statistics().retained_words == 0 and heap.statistics().peak_retained_words == 202
}

test "a list of 200,000 links is marked without running out of stack" {
  var heap = Heap(3200), head = Word(0)
  for _ in 0..200_000 {
    link = heap.must_allocate(2, [head])
    heap.store(link.start, head)
    head = link.address()
  }

  heap.collect(on_stack([head]))
  expect heap.statistics().retained_words == 400_000
}

test "one page serves any number of short-lived blocks, of any sizes" {
  var heap = Heap(1)
  for n in 0..2000 { _ = heap.must_allocate(1 + n % 128) }
  expect heap.statistics().allocations == 2000
}

fn word_on_page(page: Size) -> Word { Word(first_address + page * page_words + 5) }

test "a number that's there from the start keeps garbage only without blacklisting" {
  is_blacklisting = each(true, false)
  var heap = Heap(8, is_blacklisting)
  stack = [word_on_page(0)]
  _ = heap.must_allocate(100, stack)
  heap.collect(on_stack(stack))
  expect heap.statistics().retained_words == if is_blacklisting { 0 } else { 100 }
  expect heap.statistics().blacklisted_pages == if is_blacklisting { 1 } else { 0 }
}

test "a large block doesn't cross a blacklisted page" {
  expect Heap(8).must_allocate(3 * page_words, [word_on_page(2)]).page == 3
}

test "a number in a kept block blacklists a page, until that block is garbage" {
  var heap = Heap(8)
  holder = heap.must_allocate(2)
  heap.store(holder.start + 1, word_on_page(1))
  heap.collect(on_stack([holder.address()]))
  expect heap.must_allocate(100, [holder.address()]).page == 2

  heap.collect(on_stack([]))
  expect heap.must_allocate(2 * page_words).page == 0
}

test "a blacklisted page is used rather than running out of memory" {
  var heap = Heap(2)
  clean = heap.must_allocate(100, [word_on_page(0)])
  expect clean.page == 1 and heap.statistics().blacklist_overrides == 0
  expect heap.must_allocate(100, [word_on_page(0), clean.address()]).page == 0
  expect heap.statistics().blacklist_overrides == 1
}

test "a collection is preferred to a blacklisted page, once it's likely to pay" {
  var heap = Heap(64)
  noise = List.filled_by(60, page => word_on_page(page))
  for _ in 0..100 { expect heap.must_allocate(100, noise).page >= 60 }
}

test "a heap with one clean page isn't collected for every block" {
  var heap = Heap(1024)
  noise = List.filled_by(1023, page => word_on_page(page) + 100)
  for _ in 0..1000 { _ = heap.must_allocate(100, noise) }

  // It waits for a quarter of the allowance, which is an eighth of the heap.
  blocks_between = (1024 * page_words / 8 / 4).ceil_div(100)
  expect heap.statistics().collections == 1000.ceil_div(blocks_between)
}

test "the vacant slots beside a kept block are used again" {
  var heap = Heap(1)
  kept = heap.must_allocate(2)
  for _ in 0..1000 { expect heap.must_allocate(2, [kept.address()]) != kept }
}

test "a few survivors among much garbage don't spread over the whole heap" {
  var heap = Heap(256), head = Word(0)
  for n in 0..32_000 {
    link = heap.must_allocate(2, [head])
    if n % 16 != 0 { continue }
    heap.store(link.start, head)
    head = link.address()
  }

  // The survivors would fill an eighth of the heap.
  expect heap.allocate(128 * page_words, on_stack([head])) is not none
}

test "shrinking stops at the last page of a kept block, until that's dropped" {
  var heap = Heap(16)
  size = each(1, 2, 64, 65, 128, 129, 300)
  garbage = heap.must_allocate(5 * page_words)
  block = heap.must_allocate(size, [garbage.address()])
  sevens = List.filled(size, Word(7))
  heap.fill(block, sevens)
  heap.shrink(each(1, 5, 6), on_stack([block.address()]))
  expect heap.statistics().heap_pages == 5 + size.ceil_div(page_words)
  expect heap.block_at(block.address()) == block and read_block(heap, block) == sevens

  heap.shrink(1, on_stack([]))
  expect heap.statistics().heap_pages == 1 and heap.block_at(block.address()) is none
}
