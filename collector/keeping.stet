// Which blocks a collection keeps, as the spec defines it. The claims on the heap are in these
// terms. Any word that lands in a block may keep it, so kept blocks can include garbage.

import ./blocks { Block, block_of }

// Each word is given as the offset that it lands on, which may be outside the heap.
pub spec data Graph { blocks: List<Block?>, words: List<Int>, roots: List<Int> }

// Returns the list of blocks, without those that aren't kept.
pub spec fn Graph.kept_blocks(self) -> [Block?] {
  opaque

  claim result.size == @blocks.size
  claim every offset in 0..@blocks.size {
    result[offset] == if @is_kept(offset) { @blocks[offset] } else { none }
  }

  range_list(0, @blocks.size).map(at => if @is_kept(at) { block_of(@blocks, at) } else { none })
}

// Says that an offset is in a block which a root lands in, or a word of another such block.
pub spec fn Graph.is_kept(self, offset: Int) -> Bool {
  block_of(@blocks, offset) is some(block)
    and any at in 0..@blocks.size { @blocks[at] == block and @is_landed_on(at) }
}

// Says that a root, or a word of a kept block, lands on an offset.
pub spec fn Graph.is_landed_on(self, offset: Int) -> Bool {
  opaque

  any hops: Hops { @is_landed_on_within(offset, hops.count) }
}

spec data Hops { count: Int }

spec fn Graph.is_landed_on_within(self, offset: Int, hops: Int) -> Bool {
  decreases max(hops, 0)

  if hops <= 0 { return @roots.has(offset) }
  any from in 0..@blocks.size {
    @blocks[from] is some(block)
      and @words.get(from) == offset
      and any at in 0..@blocks.size { @blocks[at] == block and @is_landed_on_within(at, hops - 1) }
  }
}

// Returns the words, with -1 for each that's in no kept block.
pub spec fn Graph.kept_words(self) -> [Int] {
  opaque

  claim result.size == @words.size
  claim every at in 0..@words.size {
    result[at] == if @is_kept(at) { @words[at] } else { -1 }
  }

  range_list(0, @words.size).map(at => if @is_kept(at) { @words.get(at) else -1 } else { -1 })
}

// The rest of this file is lemmas.

// Once the kept blocks are known, finding where words land takes no more tracing.
pub proof fn landings_are_kept_words(graph: Graph) {
  require graph.words.size == graph.blocks.size
  claim every offset in graph.roots { graph.is_landed_on(offset) }

  claim every from, offset in graph.kept_words() {
    if offset >= 0 { graph.is_landed_on(offset) }
  } by {
    prove every at in 0..graph.blocks.size {
      if graph.blocks[at] == graph.blocks[from] and graph.is_landed_on(at) {
        graph.is_landed_on(offset)
      }
    } by {
      words_land(graph, at)
    }
  }

  claim every offset: Int {
    if graph.is_landed_on(offset) { graph.roots.has(offset) or graph.kept_words().has(offset) }
  }
}

pub proof fn words_land(graph: Graph, at: Int) {
  require block_of(graph.blocks, at) is not none, graph.is_landed_on(at)
  require graph.words.size == graph.blocks.size
  claim every from in 0..graph.blocks.size {
    if graph.blocks[from] == graph.blocks[at] { graph.is_landed_on(graph.words[from]) }
  } by {
    unfold graph.is_landed_on(at)
    prove every hops: Hops {
      if graph.is_landed_on_within(at, hops.count) { graph.is_landed_on(graph.words[from]) }
    } by {
      prove graph.is_landed_on_within(at, max(hops.count, 0))
      lands_after(graph, graph.words[from], Hops { count: max(hops.count, 0) + 1 })
    }
  }
}

proof fn lands_after(graph: Graph, offset: Int, hops: Hops) {
  require graph.is_landed_on_within(offset, hops.count)
  claim graph.is_landed_on(offset)
}

// Says that an offset is among those seen, if it's one that they cover.
pub spec fn is_among(seen: [Bool], offset: Int) -> Bool {
  not 0 <= offset < seen.size or seen[offset]
}

// Says that the roots have been seen, and so have the words of every block that has.
pub spec fn Graph.is_closed(self, seen: [Bool]) -> Bool {
  (every root in @roots { is_among(seen, root) }) and every at in 0..@blocks.size {
    every from in 0..@blocks.size {
      if @blocks[at] is not none and @blocks[from] == @blocks[at] and is_among(seen, at) {
        if @words.get(from) is some(word) { is_among(seen, word) }
      }
    }
  }
}

pub proof fn closed_has_all(graph: Graph, seen: [Bool]) {
  require graph.is_closed(seen)
  claim every offset in 0..seen.size {
    if graph.is_landed_on(offset) { seen[offset] }
  } by {
    prove every hops: Hops {
      if graph.is_landed_on_within(offset, hops.count) { seen[offset] }
    } by {
      closed_has_all_within(graph, seen, hops.count)
    }
  }
}

proof fn closed_has_all_within(graph: Graph, seen: [Bool], hops: Int) {
  require graph.is_closed(seen)
  decreases max(hops, 0)
  claim every offset in 0..seen.size {
    if graph.is_landed_on_within(offset, hops) { seen[offset] }
  }

  if hops > 0 { closed_has_all_within(graph, seen, hops - 1) }
}
