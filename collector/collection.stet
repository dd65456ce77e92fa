// Marking, sweeping and blacklisting.

part of heap

fn Space.collect(edit self, roots: Roots<C>) {
  @totals = @statistics()
  @reserved.fill(Reserve {})
  retained = @mark_from(roots, _ => true)
  @sweep()

  // A collection reads the roots and what's kept, and visits every page. Waiting for about that
  // many new words keeps its cost for each allocation constant. Counting pages instead would let a
  // few survivors on each page double the allowance every time, and spread over the whole heap.
  @allowance = max(retained + roots.stack.size + roots.globals.size, @size / 8)
  @spent = 0

  @totals.collections += 1
  @totals.blacklisted_pages = @pool.states.count(state => state == :blacklisted)
  if @totals.blacklisted_pages > 0 { @has_ever_blacklisted = true }
  @totals.retained_words = retained
  @totals.peak_retained_words = max(@totals.peak_retained_words, retained)
}

// Returns how many words the marked blocks have.
simd fn Space.mark_from(edit self, roots: Roots<C>, is_followed: fn(C) -> Bool) -> Size {
  for edit page in @pages { page.marked = 0 }
  var pending = @pending.take(), retained = 0
  push_plausible(edit pending, roots.stack, @size, is_followed)
  push_plausible(edit pending, roots.globals, @size, is_followed)
  loop {
    retained += 2 * @mark_pairs(edit pending, is_followed)
    block = @mark(pending.pop() else break) else continue
    retained += block.size
    push_plausible(edit pending, @words_of(block), @size, is_followed)
  }

  @pending = pending
  retained
}

// Most blocks are points and links, so this takes pending offsets until one lands in a block of
// another size. It returns how many pairs it marked.
fn Space.mark_pairs(edit self, edit pending: List<u32>, is_followed: fn(C) -> Bool) -> Int {
  var count = 0, offset: Size = pending.pop() else return 0
  loop {
    edit page = @pages[offset / page_words]
    slot = offset % page_words / 2
    if @ordinals[offset] == 0 {
      page.is_suspect = true
    } else if not (page.contents is :small_blocks(class) and class.size == 2) {
      pending.push(u32(offset))
      return count
    } else if not has_slot(page.marked, slot) {
      page.marked |= slot_bit(slot)
      count += 1
      (first, second) = (@words[offset & ~1], @words[offset | 1])
      if plausible(first, @size, is_followed) is some(next) {
        if plausible(second, @size, is_followed) is some(later) { pending.push(u32(later)) }
        offset = next
        continue
      }

      if plausible(second, @size, is_followed) is some(next) {
        offset = next
        continue
      }
    }

    offset = pending.pop() else return count
  }
}

// Returns the offset that a cell lands on, if that's in the heap.
inline fn plausible<C: Cell>(cell: C, heap_words: HeapWords, is_followed: fn(C) -> Bool) -> Size? {
  if is_followed(cell) { heap_offset(cell.word(), heap_words) } else { none }
}

inline fn push_plausible<C: Cell>(
  edit pending: List<u32>,
  cells: [C],
  heap_words: HeapWords,
  is_followed: fn(C) -> Bool,
) {
  // A table of numbers would make a branch on each unpredictable, so they're tested 32 at a time.
  var at: Size = 0
  while at + 32 <= cells.size {
    group = cells[at..at + 32]
    var hits: u64 = masks.bitmask_x32(i => plausible(group[i], heap_words, is_followed) is not none)
    while hits != 0 {
      pending.push(u32.wrap(group[masks.first_set_bit(hits)].word()) -% first_address)
      hits = masks.clear_first_set_bit(hits)
    }

    at += 32
  }

  for cell in cells[at..] {
    if plausible(cell, heap_words, is_followed) is some(offset) { pending.push(u32(offset)) }
  }
}

// Marks the block that an offset lands in, and returns it unless it was marked already.
inline fn Space.mark(edit self, offset: Size) -> Block? {
  block = try @block_around(offset)
  edit page = @pages[block.page]
  slot = if page.contents is :small_blocks(class) { class.slot_at(offset % page_words) } else { 0 }
  if has_slot(page.marked, slot) { return none }
  page.marked |= slot_bit(slot)
  block
}

// Frees the blocks that aren't marked, a page at a time.
simd fn Space.sweep(edit self) {
  @first_open.fill(none)

  // Going down leaves each list of open pages lowest first, and reaches a large block's first page,
  // which has its mark, after the others.
  for number in reverse 0..@pages.size {
    is_suspect = replace(edit @pages[number].is_suspect, false)
    if @has_marked_block(number) {
      @keep_marked_blocks(number)
    } else {
      if @pages[number].contents != :nothing { @ordinals.chunk(number, page_words).fill(0) }
      @pages[number] = Page {}
      @pool.release(number, is_suspect and @is_blacklisting)
    }
  }
}

fn Space.has_marked_block(self, number: Size) -> Bool {
  match @pages[number].contents {
    :nothing => false
    :small_blocks(_) => @pages[number].marked != 0
    :large_block(run) => @pages[run.first_page].marked != 0
  }
}

// The ordinals of four pairs' slots, for each choice of which of them are kept.
const ordinals_of_pairs: List<u64> = List.filled_by(16, kept => {
  var ordinals: u64 = 0
  for slot in 0..4 {
    if has_slot(u64(kept), slot) { ordinals |= u64(pair_ordinals) << (16 * slot) }
  }

  ordinals
})

fn Space.keep_marked_blocks(edit self, number: Size) {
  edit page = @pages[number]
  :small_blocks(class) = page.contents else return
  var vacant = full_page[class.size - 1] & ~page.marked
  if vacant == 0 { return }
  page.next_open = replace(edit @first_open[class.size], u32(number))

  edit ordinals = @ordinals.chunk(number, page_words)
  if class.size == 2 {
    for i in 0..16 {
      ordinals.store_le64(8 * i, ordinals_of_pairs[Int((page.marked >> (4 * i)) & 15)])
    }

    return
  }

  while vacant != 0 {
    run = lowest_run(vacant)
    ordinals[run.trailing_zeros() * class.size..run.bit_width() * class.size].fill(0)
    vacant ^= run
  }
}
