// Making the heap larger, just after a collection that an allocation made.

part of heap

fn Space.can_grow(self) -> Bool { @pages.size < @page_limit }

inline fn Space.has_open_page(self, size: Size) -> Bool {
  size <= max_small_size and @first_open[size] is not none
}

// Doubles the heap once if its collection was early, and then until it's large enough for a block.
// It stops at its limit.
fn Space.grow_for(edit self, size: Size, is_early: Bool, roots: Roots<C>, graph: ProofOnly<Graph>) {
  require size >= 1
  proved require @is_in_order() and @is_left_of(graph, roots)
  proved require are_as_collected(@pool.states, graph, @is_blacklisting)
  claim @is_in_order() and @has_grown_from(old self)
  claim if old @has_ever_blacklisted { @has_ever_blacklisted }
  claim are_as_collected(@pool.states, graph, @is_blacklisting)

  // The collection's figures take in the new pages.
  claim if @pages.size > old @pages.size {
    @totals.blacklisted_pages == @pool.states.count(state => state == :blacklisted)
      and (@totals.blacklisted_pages == 0 or @has_ever_blacklisted)
  }

  // A block that would fit at the limit fits now, and on clean pages if the heap can still grow.
  claim if @has_open_page(size)
      or would_have_run(old @pool.states, size.ceil_div(page_words), @page_limit) {
    @has_open_page(size)
      or can_take(@pool.states, size, if @can_grow() { :clean_only } else { :any_unused })
  } else {
    identical(self, old self)
  }

  (count, has_vacancy) = (size.ceil_div(page_words), @has_open_page(size))
  if not @can_grow() or not (has_vacancy or @pool.could_fit(count, @page_limit)) { return }

  // Only the pool doubles, so that the words are made just once, at their final size.
  var pool = copy @pool
  if is_early { @double(edit pool, roots, graph) }
  while pool.states.size < @page_limit {
    invariant @pages.size <= pool.states.size <= @page_limit
    invariant are_as_collected(pool.states, graph, @is_blacklisting)
    decreases @page_limit - pool.states.size

    if is_large_enough(pool, count, has_vacancy) { break }
    @double(edit pool, roots, graph)
  }

  if pool.states.size > @pages.size {
    @add_pages(pool)
    @count_blacklisted_pages()
    @renew_allowance(roots)
  }
}

// Blacklists the new pages as the collection would have, if they'd been there.
fn Space.double(self, edit pool: Pool, roots: Roots<C>, graph: ProofOnly<Graph>) {
  proved require @is_laid_out() and @is_left_of(graph, roots)
  proved require @pages.size <= pool.states.size <= @page_limit
  proved require are_as_collected(pool.states, graph, @is_blacklisting)
  claim pool.states.size == min(2 * old pool.states.size, @page_limit)
  claim are_as_collected(pool.states, graph, @is_blacklisting)

  first = pool.states.size
  pool.grow_to(min(2 * first, @page_limit))
  if not @is_blacklisting { return }

  spec before = pool.states
  for at, cell in roots.stack {
    invariant has_suspected(before, pool.states, first, graph.roots[..at])

    @suspect(edit pool, first, cell)
  }

  for at, cell in roots.globals {
    invariant has_suspected(before, pool.states, first, graph.roots[..roots.stack.size + at])

    @suspect(edit pool, first, cell)
  }

  spec after_roots = pool.states
  spec kept = graph.kept_words()
  for at, cell in @words {
    invariant has_suspected(after_roots, pool.states, first, kept[..at])

    if @ordinals[at] != 0 { @suspect(edit pool, first, cell) }
  }

  proof landings_are_kept_words(graph)
}

// Blacklists the page that a cell lands on, if that's `first` or a later one.
inline fn Space.suspect(self, edit pool: Pool, first: Size, cell: C) {
  offset = heap_offset(cell.word(), @heap_start, pool.states.size * page_words) else return
  if offset / page_words >= first { pool.release(offset / page_words, is_suspect: true) }
}

// Takes on a larger pool, and makes its new pages.
fn Space.add_pages(edit self, take pool: Pool) {
  proved require @is_in_order() and @pool.states.is_prefix_of(pool.states)
  proved require pool.states.size <= @page_limit
  claim @is_in_order() and @has_grown_from(old self) and @pool.states == pool.states

  words = pool.states.size * page_words
  @size = u32(words)
  @words.grow_to(words + 1, C.of_number(0))
  @ordinals.grow_to(words + 1, 0)
  @blocks = proof_only(padded(@blocks, words + 1))
  @pages.grow_to(pool.states.size, Page {})
  @pool = pool
}

// Says that a space has just the kept blocks of a graph, with the same words and roots.
spec fn Space.is_left_of(self, graph: Graph, roots: Roots<C>) -> Bool {
  @blocks == graph.kept_blocks()
    and graph.words == @graph(roots).words
    and graph.roots == @graph(roots).roots
}

// Says that a space has at least the pages that it had, and no block or word has changed.
spec fn Space.has_grown_from(self, before: Space<C>) -> Bool {
  @pages.size >= before.pages.size
    and @blocks == padded(before.blocks, @words.size)
    and keeps_words(before.blocks, before.words, @words)
}

spec fn are_as_collected(states: [State], graph: Graph, is_blacklisting: Bool) -> Bool {
  every number, state in states { state == state_after(graph, number, is_blacklisting) }
}

// Says that the only change is to blacklist each page from `first` on that an offset lands on.
spec fn has_suspected(before: [State], after: [State], first: Int, offsets: [Int]) -> Bool {
  after.size == before.size and every number in 0..after.size {
    is_hit = any offset in offsets { number * page_words <= offset < (number + 1) * page_words }
    after[number] == if number >= first and is_hit { :blacklisted } else { before[number] }
  }
}
