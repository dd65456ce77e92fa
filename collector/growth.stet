// Making the heap larger, just after a collection that an allocation made.

part of heap

fn Space.can_grow(self) -> Bool { @pages.size < @page_limit }

// Doubles the heap until it's at most half full and has clean room for a block, or is at its limit.
fn Space.grow_for(edit self, size: Size, roots: Roots<C>) {
  require size >= 1

  count = size.ceil_div(page_words)
  has_vacancy = size <= max_small_size and @first_open[size] is not none
  if not @can_grow() or not (has_vacancy or @pool.could_fit(count, @page_limit)) { return }

  // The pool goes ahead, so that the words are only moved once however often it doubles.
  while @pool.states.size < @page_limit {
    if not @pool.is_crowded() and (has_vacancy or @pool.has_clean_run(count)) { break }
    @double_pool(roots)
  }

  if @pool.states.size > @pages.size {
    @add_pages()
    @take_stock()
  }
}

// Blacklists the new pages as the collection would have, if they'd been there.
fn Space.double_pool(edit self, roots: Roots<C>) {
  first = @pool.states.size
  @pool.grow_to(min(2 * first, @page_limit))
  if not @is_blacklisting { return }

  for cell in roots.stack { @suspect_new_page(first, cell) }
  for cell in roots.globals { @suspect_new_page(first, cell) }
  for offset in 0..Int(@size) {
    if @ordinals[offset] != 0 { @suspect_new_page(first, @words[offset]) }
  }
}

// Blacklists the page that a cell lands on, if that's `first` or a later one.
inline fn Space.suspect_new_page(edit self, first: Size, cell: C) {
  offset = heap_offset(cell.word(), @heap_start, @pool.states.size * page_words) else return
  if offset / page_words >= first { @pool.release(offset / page_words, is_suspect: true) }
}

// Makes the pages that only the pool has so far.
fn Space.add_pages(edit self) {
  words = @pool.states.size * page_words
  @size = u32(words)
  @words.grow_to(words + 1, C.of_number(0))
  @ordinals.grow_to(words + 1, 0)
  @blocks = proof_only(padded(@blocks, words + 1))
  @pages.grow_to(@pool.states.size, Page {})
}
