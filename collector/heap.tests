fn Heap.must_allocate(edit self, size: Size) -> Block {
  @allocate(size) else panic("the test's heap has room")
}

test "blocks of any one size fill the heap without overlapping" {
  size = each(1..=300)
  var heap = Heap(3), owners = List.filled<Block?>(3 * page_words, none), count = 0
  while heap.allocate(size) is some(block) {
    expect block.size == size
    for offset in block.start..block.start + size {
      expect owners[offset] is none
      owners[offset] = block
    }

    count += 1
  }

  expect count == if size <= 128 { 3 * min(128 / size, 64) } else { 1 }
  for offset, owner in owners { expect heap.block_at(Word(first_address + offset)) == owner }
}

test "a word beside a block, or outside the heap, lands in nothing" {
  var heap = Heap(4)
  size = each(1, 2, 64, 65, 128, 129)
  block = heap.must_allocate(size)
  for word in [0, -1, block.address() - 1, block.address() + Word(size), Word.max_value()] {
    expect heap.block_at(word) is none
  }
}

test "a block that's larger than the heap is refused" {
  var heap = Heap(2)
  expect heap.allocate(257) is none and heap.allocate(Word.max_value()) is none
  expect heap.allocate(256) is not none
}
