// Marking, sweeping and blacklisting.

part of heap

// Frees every block that can't be reached from the roots, taking any word that lands in a block for
// a reference to it. A page that's left unused is blacklisted if one of those words landed on it.
pub fn Heap.collect(edit self, roots: Roots<C>) {
  @totals = @statistics()
  @reserved.fill(Span {})
  retained = @mark_from(roots, _ => true)
  @sweep()

  // A collection reads the roots and what's kept, and visits every page. Waiting for about that
  // many new words keeps its cost for each allocation constant. Counting pages instead would let a
  // few survivors on each page double the allowance every time, and spread over the whole heap.
  @allowance = max(retained + roots.stack.size + roots.globals.size, @words.size / 8)
  @spent = 0

  @totals.collections += 1
  @totals.blacklisted_pages = @pool.states.count(state => state == :blacklisted)
  if @totals.blacklisted_pages > 0 { @has_ever_blacklisted = true }
  @totals.retained_words = retained
  @totals.peak_retained_words = max(@totals.peak_retained_words, retained)
}

// Returns how many words are in the blocks that cells with an address's tag lead to.
pub fn Heap.reachable_words(take self, roots: Roots<C>) -> Size {
  @mark_from(roots, cell => cell.has_address_tag())
}

// Returns how many words the marked blocks have.
inline fn Heap.mark_from(edit self, roots: Roots<C>, is_followed: fn(C) -> Bool) -> Size {
  for edit page in @pages { page.slots = 0 }
  for cell in roots.stack {
    if is_followed(cell) { @mark(cell.word()) }
  }

  for cell in roots.globals {
    if is_followed(cell) { @mark(cell.word()) }
  }

  var retained = 0
  while @unscanned.pop() is some(span) {
    retained += span.end - span.start
    for offset in span.start..span.end {
      if is_followed(@words[offset]) { @mark(@words[offset].word()) }
    }
  }

  retained
}

inline fn Heap.mark(edit self, word: Word) {
  offset = heap_offset(word, @words.size) else return
  block = @block_at(word) else {
    @pages[offset / page_words].is_suspect = true
    return
  }

  edit page = @pages[block.page]
  slot = if page.contents is :small_blocks(class) { class.slot_at(offset % page_words) } else { 0 }
  if has_slot(page.slots, slot) { return }
  page.slots |= slot_bit(slot)
  @unscanned.push(Span { start: u32(block.start), end: u32(block.start + block.size) })
}

// Frees the blocks that aren't marked, a page at a time.
fn Heap.sweep(edit self) {
  @first_open.fill(none)

  // Going down leaves each list of open pages lowest first, and reaches a large block's first page,
  // which has its mark, after the others.
  for number in reverse 0..@pages.size {
    is_suspect = replace(edit @pages[number].is_suspect, false)
    if @has_marked_block(number) {
      @keep_marked_blocks(number)
    } else {
      if @pages[number].contents != :nothing { @ordinals.chunk(number, page_words).fill(0) }
      @pages[number] = Page {}
      @pool.release(number, is_suspect and @is_blacklisting)
    }
  }
}

fn Heap.has_marked_block(self, number: Size) -> Bool {
  match @pages[number].contents {
    :nothing => false
    :small_blocks(_) => @pages[number].slots != 0
    :large_block(run) => @pages[run.first_page].slots != 0
  }
}

fn Heap.keep_marked_blocks(edit self, number: Size) {
  edit page = @pages[number]
  :small_blocks(class) = page.contents else return
  var vacant = full_page[class.size - 1] & ~page.slots
  if vacant != 0 {
    page.next_open = replace(edit @first_open[class.size], u32(number))
  }

  while vacant != 0 {
    run = lowest_run(vacant)
    span = span_of(number, run, class.size)
    @ordinals[span.start..span.end].fill(0)
    vacant ^= run
  }
}
