// What tests in other modules need to see of a heap.

pub fn read_block(heap: Heap, block: Block) -> List<Word> {
  List.filled_by(block.size, index => heap.word_at(block.start + index))
}
