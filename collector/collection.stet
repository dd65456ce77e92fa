// Marking, sweeping and blacklisting.

part of heap

fn Space.collect(edit self, roots: Roots<C>) {
  proved require @is_in_order()
  spec graph = (old self).graph(roots)
  claim @is_in_order() and @blocks == graph.kept_blocks()
  claim @totals.retained_words == words_in(@blocks)
  claim @totals.blacklisted_pages == @pool.states.count(state => state == :blacklisted)
  claim if old @has_ever_blacklisted { @has_ever_blacklisted }
  claim is_all_on_offer(@blocks, @pages, @pool.states, @first_open)
  claim every number, state in @pool.states {
    state == state_after(graph, number, @is_blacklisting)
  }

  @totals = @statistics()
  @reserved.fill(Reserve {})
  retained = @mark_from(roots, _ => true, proof_only(graph))
  @sweep()
  proof misses_are_hits(graph)

  add_to_count(edit @totals.collections, 1)
  @totals.retained_words = retained
  @totals.peak_retained_words = max(@totals.peak_retained_words, retained)
  @count_blacklisted_pages()
  @renew_allowance(roots)
}

// This follows a collection, and any change that's then made to the heap's pages.
fn Space.count_blacklisted_pages(edit self) {
  @totals.blacklisted_pages = @pool.states.count(state => state == :blacklisted)
  if @totals.blacklisted_pages > 0 { @has_ever_blacklisted = true }
}

// Returns how many words the marked blocks have.
simd fn Space.mark_from(
  edit self,
  roots: Roots<C>,
  is_followed: fn(C) -> Bool,
  graph: ProofOnly<Graph>,
) -> Size {
  proved require @is_laid_out()
    and @pending.is_empty()
    and every page in @pages { not page.is_suspect }
  proved require graph.blocks == @blocks
    and are_targets(graph.words, @words, @heap_start, is_followed)
  proved require are_targets(graph.roots, roots.stack + roots.globals, @heap_start, is_followed)
  claim @is_marking() and @pending.is_empty() and is_traced(graph, @pages)
  claim marked_blocks(@blocks, @pages) == graph.kept_blocks()
  claim result == words_in(graph.kept_blocks())

  for edit page in @pages { page.marked = 0 }
  var pending = @pending.take(), retained = 0
  spec (on_stack, in_globals) = (graph.roots[..roots.stack.size], graph.roots[roots.stack.size..])
  push_plausible(edit pending, roots.stack, @heap_start, @size, is_followed, proof_only(on_stack))
  push_plausible(
    edit pending,
    roots.globals,
    @heap_start,
    @size,
    is_followed,
    proof_only(in_globals),
  )
  proof tracing_starts(graph, @pages, pending)
  loop {
    // Nothing needless is marked, and every word that has been met is dealt with or pending.
    invariant @is_marking() and is_tracing(graph, @pages, pending)
    invariant retained == marked_words(@blocks, @pages)
    decreases (@words.size - retained, pending.size)

    retained += 2 * @mark_pairs(edit pending, is_followed, graph)
    spec (before, waiting) = (@pages, pending)
    offset = pending.pop() else break
    spec rest = pending
    prove waiting == rest + [offset]
    block = @mark(offset) else {
      proof tracing_drops(graph, before, @pages, rest, offset)
      continue
    }

    retained += block.size
    spec targets = graph.words[block.start..block.start + block.size]
    push_plausible(
      edit pending,
      @words_of(block),
      @heap_start,
      @size,
      is_followed,
      proof_only(targets),
    )
    proof tracing_marks(graph, before, @pages, rest, offset, block, pending)
  }

  proof { tracing_ends(graph, @pages) }

  @pending = pending
  retained
}

// Most blocks are points and links, so this takes pending offsets until one lands in a block of
// another size. It returns how many pairs it marked.
fn Space.mark_pairs(
  edit self,
  edit pending: List<u32>,
  is_followed: fn(C) -> Bool,
  graph: ProofOnly<Graph>,
) -> Int {
  proved require @is_marking() and is_tracing(graph, @pages, pending)
  proved require graph.blocks == @blocks
    and are_targets(graph.words, @words, @heap_start, is_followed)
  claim @is_marking() and is_tracing(graph, @pages, pending)
  claim marked_words(@blocks, @pages) == marked_words(@blocks, old @pages) + 2 * result
  claim if pending.last() is some(last) { block_of(@blocks, last) is not none }
  claim result > 0 or (result == 0 and pending.size <= old pending.size)

  var count = 0, offset: Size = pending.pop() else return 0
  loop {
    invariant @is_marking()
      and offset < @size
      and is_tracing(graph, @pages, pending + [u32(offset)])
    invariant marked_words(@blocks, @pages) == marked_words(@blocks, old @pages) + 2 * count

    // Until it marks a pair, it only takes offsets away, which is why its caller's loop ends.
    invariant count > 0 or (count == 0 and pending.size < old pending.size)
    decreases (@words.size - 2 * count, pending.size)

    spec (before, rest, here) = (@pages, pending, u32(offset))
    proof slot_of_block(@pages, @blocks, offset)
    edit page = @pages[offset / page_words]
    slot = offset % page_words / 2
    if @ordinals[offset] == 0 {
      page.is_suspect = true
      proof tracing_drops(graph, before, @pages, rest, here)
    } else if not (page.contents is :small_blocks(class) and class.size == 2) {
      pending.push(u32(offset))
      return count
    } else if not has_slot(page.marked, slot) {
      spec pair = Block { start: offset - offset % 2, size: 2, page: offset / page_words }
      prove @blocks[offset] == pair
      page.marked |= slot_bit(slot)
      proof marking_keeps_order(before, @pages, @blocks, offset)
      count += 1
      (first, second) = (@words[offset & ~1], @words[offset | 1])
      prove offset & ~1 == pair.start and offset | 1 == pair.start + 1
      prove graph.words[pair.start..pair.start + 2]
        == [target(first, @heap_start, is_followed), target(second, @heap_start, is_followed)]
      if plausible(first, @heap_start, @size, is_followed) is some(next) {
        if plausible(second, @heap_start, @size, is_followed) is some(later) {
          pending.push(u32(later))
        }

        proof tracing_marks(graph, before, @pages, rest, here, pair, pending + [u32(next)])
        offset = next
        continue
      }

      if plausible(second, @heap_start, @size, is_followed) is some(next) {
        proof tracing_marks(graph, before, @pages, rest, here, pair, pending + [u32(next)])
        offset = next
        continue
      }

      proof tracing_marks(graph, before, @pages, rest, here, pair, pending)
    } else {
      proof tracing_drops(graph, before, @pages, rest, here)
    }

    offset = pending.pop() else return count
  }
}

// Returns the offset that a cell lands on, if that's in the heap.
inline fn plausible<C: Cell>(
  cell: C,
  heap_start: HeapStart,
  heap_words: HeapWords,
  is_followed: fn(C) -> Bool,
) -> Size? {
  proved require heap_start + heap_words <= last_address

  if is_followed(cell) { heap_offset(cell.word(), heap_start, heap_words) } else { none }
}

inline fn push_plausible<C: Cell>(
  edit pending: List<u32>,
  cells: [C],
  heap_start: HeapStart,
  heap_words: HeapWords,
  is_followed: fn(C) -> Bool,
  targets: ProofOnly<List<Int>>,
) {
  proved require heap_start + heap_words <= last_address
  proved require are_targets(targets, cells, heap_start, is_followed)
  claim pending == old pending + in_heap(targets, heap_words)

  // A table of numbers would make a branch on each unpredictable, so they're tested 32 at a time.
  var at: Size = 0
  while at + 32 <= cells.size {
    invariant at <= cells.size and pending == old pending + in_heap(targets[..at], heap_words)

    group = cells[at..at + 32]
    var hits: u64 =
      masks.bitmask_x32(i => plausible(group[i], heap_start, heap_words, is_followed) is not none)
    spec var from = 0
    while hits != 0 {
      invariant 0 <= from <= 32
        and pending == old pending + in_heap(targets[..at + from], heap_words)
      invariant every i in 0..64 {
        has_bit(hits, i) == (from <= i < 32 and 0 <= targets[at + i] < heap_words)
      }

      spec hit = masks.first_set_bit(hits)
      proof misses_add_nothing(targets, at + from, at + hit, heap_words)
      pending.push(u32.wrap(group[masks.first_set_bit(hits)].word()) -% u32(heap_start))
      hits = masks.clear_first_set_bit(hits)
      spec from = hit + 1
    }

    proof misses_add_nothing(targets, at + from, at + 32, heap_words)
    at += 32
  }

  for i, cell in cells[at..] {
    invariant pending == old pending + in_heap(targets[..at + i], heap_words)

    if plausible(cell, heap_start, heap_words, is_followed) is some(offset) {
      pending.push(u32(offset))
    }
  }
}

// Marks the block that an offset lands in, and returns it unless it was marked already.
inline fn Space.mark(edit self, offset: Size) -> Block? {
  proved require @is_marking() and offset < @size
  claim @is_marking()
  claim result == if is_marked(@blocks[offset], old @pages) { none } else { @blocks[offset] }
  claim if result is some(block) {
    has_marked(old @pages, @pages, @blocks, block)
  } else {
    identical(@pages, old @pages)
  }

  block = try @block_around(offset)
  proof slot_of_block(@pages, @blocks, offset)
  edit page = @pages[block.page]
  slot = if page.contents is :small_blocks(class) { class.slot_at(offset % page_words) } else { 0 }
  prove slot == slot_of(block.start, block.size)
  if has_slot(page.marked, slot) { return none }
  page.marked |= slot_bit(slot)
  proof marking_keeps_order(old @pages, @pages, @blocks, offset)
  block
}

// Frees the blocks that aren't marked, a page at a time.
simd fn Space.sweep(edit self) {
  proved require @is_marking()
    and @pending.is_empty()
    and every reserve in @reserved { reserve.slots == 0 }
  claim @is_in_order() and @blocks == marked_blocks(old @blocks, old @pages)
  claim is_all_on_offer(@blocks, @pages, @pool.states, @first_open)
  claim every number, page in old @pages {
    (@pool.states[number] == :blacklisted)
      == (is_page_empty(@blocks, number) and page.is_suspect and @is_blacklisting)
  }

  spec before = self
  spec kept = marked_blocks(@blocks, @pages)
  @first_open.fill(none)

  // Going down leaves each list of open pages lowest first, and reaches a large block's first page,
  // which has its mark, after the others.
  for number in reverse 0..@pages.size {
    invariant @pages.size == before.pages.size and @pool.states.size == @pages.size
    invariant every other in 0..number {
      identical(@pages[other], before.pages[other])
        and @pool.states[other] == before.pool.states[other]
    }

    invariant every other in number..@pages.size { @is_swept(before, other) }
    invariant every offset in 0..@ordinals.size {
      @ordinals[offset] == ordinal_in(
        if offset < number * page_words { @blocks[offset] } else { kept[offset] },
        offset,
      )
    }

    invariant are_open_pages_linked(@first_open, @pages)
    invariant every first in @first_open {
      if first is some(open) { open >= number }
    }

    invariant are_listed_from(number, @first_open, @pages)

    proof page_is_kept_for_its_blocks(before.pages, @blocks, number)
    is_suspect = replace(edit @pages[number].is_suspect, false)
    if @has_marked_block(number) {
      @keep_marked_blocks(number)
    } else {
      if @pages[number].contents != :nothing { @ordinals.chunk(number, page_words).fill(0) }
      @pages[number] = Page {}
      @pool.release(number, is_suspect and @is_blacklisting)
    }
  }

  proof sweeping_keeps_layout(before.pages, @pages, @blocks)
  proof kept_pages_have_blocks(before.pages, @blocks)
  @blocks = proof_only(kept)
}

fn Space.has_marked_block(self, number: Size) -> Bool {
  proved require number < @pages.size
  proved require if @pages[number].contents is :large_block(run) { run.first_page < @pages.size }
  claim result == is_page_kept(@pages, number)

  match @pages[number].contents {
    :nothing => false
    :small_blocks(_) => @pages[number].marked != 0
    :large_block(run) => @pages[run.first_page].marked != 0
  }
}

// The ordinals of four pairs' slots, for each choice of which of them are kept.
const ordinals_of_pairs: List<u64> = List.filled_by(16, kept => {
  var ordinals: u64 = 0
  for slot in 0..4 {
    if has_slot(u64(kept), slot) { ordinals |= u64(pair_ordinals) << (16 * slot) }
  }

  ordinals
})

fn Space.keep_marked_blocks(edit self, number: Size) {
  proved require number < @pages.size
  spec was = (old @pages)[number]
  spec size = small_size(was)
  spec has_vacancy = is_open(old @pages, number, size)
  claim if has_vacancy {
    identical(@pages, (old @pages).with_item_at(number, Page {
      ..was,
      next_open: (old @first_open)[size],
    })) and @first_open == (old @first_open).with_item_at(size, u32(number))
  } else {
    identical(@pages, old @pages) and @first_open == old @first_open
  }

  claim every offset, ordinal in old @ordinals {
    slot = slot_of(offset, size)
    @ordinals[offset]
      == if size == 0 or offset / page_words != number or not is_slot(slot, size) {
        ordinal
      } else if not has_bit(was.marked, slot) {
        0
      } else if size == 2 and has_vacancy {
        offset % 2 + 1
      } else {
        ordinal
      }
  }

  edit page = @pages[number]
  :small_blocks(class) = page.contents else return
  var vacant = full_page[class.size - 1] & ~page.marked
  proof { tables_suit(class.size) }

  if vacant == 0 { return }
  page.next_open = replace(edit @first_open[class.size], u32(number))

  edit ordinals = @ordinals.chunk(number, page_words)
  if class.size == 2 {
    keep_pairs(edit ordinals, page.marked)
  } else {
    clear_slots(edit ordinals, vacant, class.size)
  }
}

inline fn keep_pairs(edit ordinals: [u8], kept: u64) {
  proved require ordinals.size == page_words
  claim every at in 0..page_words {
    ordinals[at] == if has_bit(kept, at / 2) { at % 2 + 1 } else { 0 }
  }

  for i in 0..16 {
    ordinals.store_le64(8 * i, ordinals_of_pairs[Int((kept >> (4 * i)) & 15)])
  }
}

inline fn clear_slots(edit ordinals: [u8], slots: u64, size: SmallSize) {
  proved require ordinals.size == page_words
  proved require every slot in 0..max_slots {
    if has_bit(slots, slot) { is_slot(slot, size) }
  }

  claim every at in 0..page_words {
    ordinals[at] == if has_bit(slots, slot_of(at, size)) { 0 } else { (old ordinals)[at] }
  }

  var left = slots
  while left != 0 {
    invariant every slot in 0..max_slots {
      if has_bit(left, slot) { has_bit(slots, slot) }
    }

    invariant every at in 0..page_words {
      slot = slot_of(at, size)
      ordinals[at]
        == if has_bit(slots, slot) and not has_bit(left, slot) { 0 } else { (old ordinals)[at] }
    }

    run = lowest_run(left)
    proof {
      bits_combine(left, run)
      unfold slot_start(run.trailing_zeros(), size)
      unfold slot_start(run.bit_width(), size)
      prove has_bit(run, run.bit_width() - 1)
      unfold slot_start(run.bit_width() - 1, size)
    }

    ordinals[run.trailing_zeros() * size..run.bit_width() * size].fill(0)
    left ^= run
  }
}
