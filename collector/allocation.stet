// Finding room for new blocks. A small one takes the lowest vacant slot of the first open page for
// its size. Slots that lie side by side are reserved together, so that's usually just an addition.

part of heap

const full_page: List<u64> = List.filled_by(max_small_size, i => SizeClass(i + 1).all_slots())
const first_ordinals: List<u8> = List.filled_by(max_ordinal, i => u8(i + 1))

// Returns a block of zeros, or none if there's no room for it even after a collection.
pub inline fn Heap.allocate(edit self, size: Size, roots: Roots<C>) -> Block? {
  require size >= 1

  start = try (@allocate_before_collection(size) else @collect_and_allocate(size, roots))
  Block { start, size, page: start / page_words }
}

// Returns the offset of a block of zeros, or none if it's time for a collection.
pub inline fn Heap.allocate_before_collection(edit self, size: Size) -> Size? {
  require size >= 1

  if size > max_small_size {
    return @allocate_large(size, try @take_pages_before_collection(size))
  }

  if not @has_reserved(size) and not @reserve_before_collection(size) { return none }
  @take_reserved(size)
}

// Does the same for a block of two words, which most blocks are, and fills it.
pub inline fn Heap.pair_before_collection(edit self, first: C, second: C) -> Size? {
  if not @has_reserved(2) {
    hint.cold_path()
    if not @reserve_before_collection(2) { return none }
  }

  start = @reserved[2].start
  @reserved[2].start = start + 2
  (@words[start], @words[start + 1]) = (first, second)
  @ordinals.store_le16(start, 0x02_01)
  start
}

fn Heap.collect_and_allocate(edit self, size: Size, roots: Roots<C>) -> Size? {
  require size >= 1

  @collect(roots)
  if size <= max_small_size and @reserve_on_open_page(size) { return @take_reserved(size) }
  first = try (@take_pages(size, :clean_only) else @take_pages(size, :any_unused))
  if size > max_small_size { return @allocate_large(size, first) }
  @reserve_new_page(size, first)
  @take_reserved(size)
}

inline fn Heap.has_reserved(self, size: SmallSize) -> Bool {
  @reserved[size].start != @reserved[size].end
}

inline fn Heap.take_reserved(edit self, size: SmallSize) -> Size {
  start = Int(@reserved[size].start)
  @reserved[size].start = u32(start + size)

  // If the next few words are all reserved, it's quicker to clear them than to count.
  if size <= 8 and start + 8 <= @reserved[size].end {
    @words[start..start + 8].fill(C.of_number(0))
    @ordinals.store_le64(start, 0x0807_0605_0403_0201 & (u64.max_value() >> (64 - 8 * size)))
    return start
  }

  for i in 0..size {
    (@words[start + i], @ordinals[start + i]) = (C.of_number(0), u8(i + 1))
  }

  start
}

fn Heap.reserve_before_collection(edit self, size: SmallSize) -> Bool {
  hint.no_inline()
  if @reserve_on_open_page(size) { return true }
  @reserve_new_page(size, @take_pages_before_collection(size) else return false)
  true
}

fn Heap.reserve_on_open_page(edit self, size: SmallSize) -> Bool {
  number = @first_open[size] else return false
  edit page = @pages[number]
  vacant = lowest_run(full_page[size - 1] & ~page.slots)
  page.slots |= vacant
  if page.slots == full_page[size - 1] { @first_open[size] = page.next_open }
  @reserve(size, number, vacant)
  true
}

fn Heap.reserve_new_page(edit self, size: SmallSize, number: Size) {
  @pages[number] = Page { contents: :small_blocks(SizeClass(size)), slots: full_page[size - 1] }
  @reserve(size, number, full_page[size - 1])
}

fn Heap.reserve(edit self, size: SmallSize, page: Size, slots: u64) {
  @reserved[size] = span_of(page, slots, size)
  @count(blocks: slots.bit_width() - slots.trailing_zeros(), words: @reserved[size].size())
}

// Returns the words of some slots that lie side by side.
fn span_of(page: Size, slots: u64, size: Size) -> Span {
  start = page * page_words
  Span {
    start: u32(start + slots.trailing_zeros() * size),
    end: u32(start + slots.bit_width() * size),
  }
}

fn Heap.allocate_large(edit self, size: Size, first_page: Size) -> Size {
  run = Run { first_page: u32(first_page), size: u32(size) }
  end_page = first_page + size.ceil_div(page_words)
  @pages[first_page..end_page].fill(Page { contents: :large_block(run) })
  @count(blocks: 1, words: size)

  (start, counted) = (first_page * page_words, min(size, max_ordinal))
  @words[start..start + size].fill(C.of_number(0))
  @ordinals[start..start + counted].copy_from(first_ordinals[..counted])
  @ordinals[start + counted..start + size].fill(max_ordinal)
  start
}

fn Heap.count(edit self, blocks: Int, words: Int) {
  @spent += words
  @totals.allocations += blocks
  @totals.allocated_words += words
}

// Takes the pages for a block and returns the first, or returns none if it's time for a collection.
fn Heap.take_pages_before_collection(edit self, size: Size) -> Size? {
  require size >= 1

  if @has_allocated(@allowance) { return none }
  if @take_pages(size, :clean_only) is some(first) { return first }

  // If nearly every page is blacklisted, collecting whenever the clean ones ran out would take a
  // whole collection for every few blocks.
  if @has_allocated(@allowance / 4) { none } else { @take_pages(size, :any_unused) }
}

// Says whether at least this many words have been allocated since the last collection.
fn Heap.has_allocated(self, words: Size) -> Bool {
  @spent >= words and @spent - @reserved.sum(span => span.size()) >= words
}

fn Heap.take_pages(edit self, size: Size, choice: Choice) -> Size? {
  require size >= 1

  first = try @pool.take_run(size.ceil_div(page_words), choice)
  if choice == :any_unused { @totals.blacklist_overrides += 1 }
  first
}
