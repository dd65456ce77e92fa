// Why marking finds exactly the kept blocks. It's only proofs, and none of it is compiled.

part of heap

// Returns the offset that a cell lands on, or one outside the heap if it isn't followed.
spec fn target<C: Cell>(cell: C, heap_start: Int, is_followed: fn(C) -> Bool) -> Int {
  if is_followed(cell) { cell.word() - heap_start } else { -1 }
}

spec fn are_targets<C: Cell>(
  targets: [Int],
  cells: [C],
  heap_start: Int,
  is_followed: fn(C) -> Bool,
) -> Bool {
  targets.size == cells.size
    and every i in 0..cells.size { targets[i] == target(cells[i], heap_start, is_followed) }
}

// Says that a word which lands on an offset would have nothing left to do.
spec fn is_seen(offset: Int, blocks: [Block?], pages: [Page]) -> Bool {
  if not 0 <= offset < pages.size * page_words { return true }
  if block_of(blocks, offset) is some(block) {
    is_marked(block, pages)
  } else {
    pages[offset / page_words].is_suspect
  }
}

spec fn is_waiting(pending: [u32], offset: Int) -> Bool {
  any later in pending { later == offset }
}

// Says that a word lands on a page, outside its blocks.
spec fn is_missed(graph: Graph, number: Int) -> Bool {
  any offset in number * page_words..(number + 1) * page_words {
    block_of(graph.blocks, offset) is none and graph.is_landed_on(offset)
  }
}

// Marking has got this far: it has taken in nothing needless, and has lost no word that it has met.
spec fn is_tracing(graph: Graph, pages: [Page], pending: [u32]) -> Bool {
  opaque

  claim if result {
    every offset in pending { offset < pages.size * page_words }
  }

  blocks = graph.blocks
  graph.words.size == blocks.size
    and (every offset in pending {
      offset < pages.size * page_words and graph.is_landed_on(offset)
    })
    and (every number in 0..pages.size {
      if pages[number].is_suspect { is_missed(graph, number) }
    })
    and (every root in graph.roots { is_seen(root, blocks, pages) or is_waiting(pending, root) })
    and every offset in 0..blocks.size {
      word = graph.words[offset]
      if is_marked(blocks[offset], pages) {
        graph.is_kept(offset) and (is_seen(word, blocks, pages) or is_waiting(pending, word))
      }
    }
}

// Says that `after` has the offsets in `before`, and those of the targets that are in the heap.
spec fn has_pushed(before: [u32], after: [u32], targets: [Int], heap_words: Int) -> Bool {
  (every offset in after {
    is_waiting(before, offset) or (offset < heap_words and targets.has(Int(offset)))
  })
    and (every offset in before { is_waiting(after, offset) })
    and every offset in targets {
      if 0 <= offset < heap_words { is_waiting(after, offset) }
    }
}

spec fn marked_words(blocks: [Block?], pages: [Page]) -> Int {
  opaque

  claim 0 <= result <= blocks.size

  words_in(marked_blocks(blocks, pages))
}

proof fn tracing_starts(graph: Graph, pages: [Page], pending: [u32]) {
  require graph.words.size == graph.blocks.size
  require every page in pages { page.marked == 0 and not page.is_suspect }
  require has_pushed([], pending, graph.roots, pages.size * page_words)
  claim is_tracing(graph, pages, pending) and marked_words(graph.blocks, pages) == 0
}

// The last pending offset can be dropped once it has been seen, which may take suspecting its page.
proof fn tracing_drops(graph: Graph, before: [Page], after: [Page], rest: [u32], offset: u32) {
  require is_tracing(graph, before, rest + [offset]), offset < before.size * page_words

  spec number = offset / page_words

  require if block_of(graph.blocks, offset) is some(block) {
    is_marked(block, before) and identical(after, before)
  } else {
    identical(after, before.with_item_at(number, Page { ..before[number], is_suspect: true }))
  }

  claim is_tracing(graph, after, rest)
  claim marked_words(graph.blocks, after) == marked_words(graph.blocks, before)
}

// Or its block is marked, and the block's words take its place.
proof fn tracing_marks(
  graph: Graph,
  before: [Page],
  after: [Page],
  rest: [u32],
  offset: u32,
  block: Block,
  pending: [u32],
) {
  require is_tracing(graph, before, rest + [offset]), are_apart(graph.blocks)
  require block_of(graph.blocks, offset) == block, not is_marked(block, before)
  require has_marked(before, after, graph.blocks, block)
  require block.start + block.size <= graph.words.size
  require has_pushed(
    rest,
    pending,
    graph.words[block.start..block.start + block.size],
    after.size * page_words,
  )
  claim is_tracing(graph, after, pending)
  claim marked_words(graph.blocks, after) == marked_words(graph.blocks, before) + block.size

  words_land(graph, offset)

  adding_counts(
    marked_blocks(graph.blocks, before),
    marked_blocks(graph.blocks, after),
    block.start,
    block.size,
  )
}

// Says that one more block is marked, and that no other page is suspected.
spec fn has_marked(before: [Page], after: [Page], blocks: [Block?], block: Block) -> Bool {
  after.size == before.size
    and (every number in 0..after.size { after[number].is_suspect == before[number].is_suspect })
    and every other in 0..blocks.size {
      is_marked(blocks[other], after)
        == (is_marked(blocks[other], before) or blocks[other] == block)
    }
}

spec fn is_traced(graph: Graph, pages: [Page]) -> Bool {
  (every offset in 0..graph.blocks.size {
    is_marked(graph.blocks[offset], pages) == graph.is_kept(offset)
  }) and every number in 0..pages.size { pages[number].is_suspect == is_missed(graph, number) }
}

proof fn tracing_ends(graph: Graph, pages: [Page]) {
  require is_tracing(graph, pages, []),
    are_apart(graph.blocks),
    graph.blocks.size == pages.size * page_words + 1
  claim is_traced(graph, pages)

  seen = range_list(0, graph.blocks.size).map(offset => is_seen(offset, graph.blocks, pages))
  closed_has_all(graph, seen)
}

// Returns the targets that are in the heap.
spec fn in_heap(targets: [Int], heap_words: HeapWords) -> [u32] {
  claim every offset in result { offset < heap_words and targets.has(Int(offset)) }
  claim every offset in targets {
    if 0 <= offset < heap_words { is_waiting(result, offset) }
  }

  last = targets.last() else return []
  before = in_heap(targets[..targets.size - 1], heap_words)
  if 0 <= last < heap_words { before + [u32(last)] } else { before }
}

proof fn misses_add_nothing(targets: [Int], from: Int, to: Int, heap_words: HeapWords) {
  require 0 <= from <= to <= targets.size
  require every i in from..to { not 0 <= targets[i] < heap_words }
  decreases to - from
  claim in_heap(targets[..to], heap_words) == in_heap(targets[..from], heap_words)

  if from < to { misses_add_nothing(targets, from, to - 1, heap_words) }
}

// A word that lands on a page which is left empty can't have landed in a block.
proof fn misses_are_hits(graph: Graph) {
  claim every offset in 0..graph.blocks.size {
    if graph.is_landed_on(offset) and graph.kept_blocks()[offset] is none {
      graph.blocks[offset] is none
    }
  }
}
