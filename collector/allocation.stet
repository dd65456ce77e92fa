// Finding room for new blocks. A small one takes the lowest vacant slot of the first open page for
// its size. All of that page's vacant slots are reserved at once, so that's usually just a bit
// scan.

part of heap

const size_classes: List<SizeClass> = List.filled_by(max_small_size, i => SizeClass(i + 1))
const full_page: List<u64> = size_classes.map(class => class.all_slots())
const pair_ordinals = 0x02_01
const first_ordinals: List<u8> = List.filled_by(max_ordinal, i => u8(i + 1))

inline fn Space.allocate_before_collection(edit self, size: Size) -> Size? {
  require size >= 1
  proved require @is_in_order()
  claim @is_in_order() and @has_made(old self, result, size)
  claim if result is some(start) { @has_zeros(start, size) }
  claim keeps_blacklist(old @pool.states, @pool.states, size, @page_limit)

  if size > max_small_size {
    return @allocate_large(size, try @take_pages_before_collection(size))
  }

  if not @has_reserved(size) and not @reserve_before_collection(size) { return none }
  @take_reserved(size)
}

inline fn Space.pair_before_collection(edit self, first: C, second: C) -> Size? {
  proved require @is_in_order()
  claim @is_in_order() and @has_made(old self, result, 2)
  claim if result is some(start) { @has_pair(start, first, second) }
  claim keeps_blacklist(old @pool.states, @pool.states, 2, @page_limit)

  // This is what it takes to give the slot back.
  claim if result is some(start) {
    page_start = @reserved[2].page_start
    is_current(page_start, 2, @first_open[2], @pages)
      and start % 2 == 0
      and page_start <= start < page_start + page_words
  } else {
    @reserved == old @reserved and @first_open == old @first_open and identical(@pages, old @pages)
  }

  if not @has_reserved(2) {
    if not @reserve_before_collection(2) { return none }
  }

  start = @take_slot(2)
  edit words = @words[start..start + 2]
  (words[0], words[1]) = (first, second)
  @ordinals.store_le16(start, pair_ordinals)
  @blocks = proof_only(with_block(@blocks, start, 2))
  start
}

inline fn Space.link_before_collection(edit self, x: C, y: C, next: C) -> Size? {
  proved require @is_in_order()
  claim @is_in_order() and @has_made_link(old self, result, x, y, next)

  point = try @pair_before_collection(x, y)
  if @pair_before_collection(@address_at(point), next) is some(link) { return link }

  @reserved[2].slots = slot_bit(point % page_words / 2)
  @ordinals.store_le16(point, 0)
  @blocks = proof_only(assigned(@blocks, point, 2, none))
  prove @blocks == old @blocks
  prove are_vacant(@reserved[2].slots, @reserved[2].page_start, 2, @blocks)
  prove are_reserves_vacant(@reserved, @first_open, @pages, @blocks)
  none
}

fn Space.collect_and_allocate(edit self, size: Size, roots: Roots<C>) -> Size? {
  require size >= 1
  proved require @is_in_order()
  spec graph = (old self).graph(roots)
  spec kept = graph.kept_blocks()
  claim @is_in_order() and @pages.size >= old @pages.size and keeps_words(kept, old @words, @words)
  claim if result is some(start) {
    is_added(padded(kept, @words.size), @blocks, start, size) and @has_zeros(start, size)
  } else {
    @blocks == kept and not has_room(kept, size, @page_limit)
  }

  // `Heap` claims this of every method, which takes a long search without it.
  claim if old @has_ever_blacklisted { @has_ever_blacklisted }

  // It goes by the blacklist that its collection made.
  claim {
    swept = (old self).states_after_collection(roots, @pages.size)
    keeps_blacklist(swept, @pool.states, size, @page_limit)
  }

  is_early = @can_grow() and @is_collection_early(size)
  @collect(roots)
  proof room_is_found(@blocks, @pages, @pool.states, @first_open, size, @page_limit)
  @grow_for(size, is_early, roots, proof_only(graph))
  prove @pool.states == (old self).states_after_collection(roots, @pages.size)
  @allocate_after_collection(size)
}

fn Space.allocate_after_collection(edit self, size: Size) -> Size? {
  require size >= 1
  proved require @is_in_order()
  proved require if @can_grow() and can_take(@pool.states, size, :any_unused) {
    @has_open_page(size) or can_take(@pool.states, size, :clean_only)
  }

  claim @is_in_order() and @has_made(old self, result, size)
  claim keeps_blacklist(old @pool.states, @pool.states, size, @page_limit)
  claim if result is some(start) {
    @has_zeros(start, size)
  } else {
    not (old self).has_open_page(size)
      and not can_take(old @pool.states, size, :clean_only)
      and not can_take(old @pool.states, size, :any_unused)
  }

  if size <= max_small_size and @reserve_on_open_page(size) { return @take_reserved(size) }
  first = try (@take_pages(size, :clean_only) else @take_pages(size, :any_unused))
  if size > max_small_size { return @allocate_large(size, first) }
  @reserve_new_page(size, first)
  @take_reserved(size)
}

inline fn Space.has_reserved(self, size: SmallSize) -> Bool { @reserved[size].slots != 0 }

inline fn Space.take_slot(edit self, size: SmallSize) -> Size {
  proved require @is_in_order() and @has_reserved(size)
  claim @is_in_order() and @is_claimed(result, size)
  claim identical(self, Space { ..old self, reserved: @reserved })

  edit reserve = @reserved[size]
  slot = masks.first_set_bit(reserve.slots)
  prove slot * size == slot_start(slot, size)
  proof slot_has_its_words(reserve.page_start / page_words, slot, size)
  reserve.slots = masks.clear_first_set_bit(reserve.slots)
  reserve.page_start + slot * size
}

inline fn Space.take_reserved(edit self, size: SmallSize) -> Size {
  proved require @is_in_order() and @has_reserved(size)
  claim @is_in_order() and @has_made(old self, result, size) and @has_zeros(result, size)

  start = @take_slot(size)
  proof slot_has_its_words(start / page_words, slot_of(start, size), size)
  edit words = @words[start..start + size]
  edit ordinals = @ordinals[start..start + size]
  if size > 8 {
    start_block(edit words, edit ordinals)
  } else if size >= 4 {
    start_short_block<C, 4>(edit words, edit ordinals)
  } else if size >= 2 {
    start_short_block<C, 2>(edit words, edit ordinals)
  } else {
    start_short_block<C, 1>(edit words, edit ordinals)
  }

  @blocks = proof_only(with_block(@blocks, start, size))
  start
}

spec fn is_new_block<C: Cell>(words: [C], ordinals: [u8]) -> Bool {
  (every word in words { identical(word, C.of_number(0)) })
    and every i, ordinal in ordinals { ordinal == min(i + 1, max_ordinal) }
}

fn start_block<C: Cell>(edit words: [C], edit ordinals: [u8]) {
  claim is_new_block(words, ordinals)

  counted = min(ordinals.size, max_ordinal)
  words.fill(C.of_number(0))
  ordinals[..counted].copy_from(first_ordinals[..counted])
  ordinals[counted..].fill(max_ordinal)
}

// Writes the first n words and the last n, which is quicker than a loop.
inline fn start_short_block<C: Cell, n>(edit words: [C], edit ordinals: [u8]) {
  require n <= words.size <= 2 * n and ordinals.size == words.size
  claim is_new_block(words, ordinals)

  last = words.size - n
  words[..n].fill(C.of_number(0))
  words[last..last + n].fill(C.of_number(0))
  ordinals[..n].copy_from(first_ordinals[..n])
  ordinals[last..last + n].copy_from(first_ordinals[last..last + n])
}

fn Space.reserve_before_collection(edit self, size: SmallSize) -> Bool {
  proved require @is_in_order() and not @has_reserved(size)
  claim @is_in_order() and result == @has_reserved(size)
  claim keeps_blacklist(old @pool.states, @pool.states, size, @page_limit)
  claim if not result {
    @reserved == old @reserved and @first_open == old @first_open and identical(@pages, old @pages)
  }

  if @reserve_on_open_page(size) { return true }
  @reserve_new_page(size, @take_pages_before_collection(size) else return false)
  true
}

fn Space.reserve_on_open_page(edit self, size: SmallSize) -> Bool {
  proved require @is_in_order()
  claim @is_in_order() and result == (old @first_open[size] is not none)
  claim if result { @has_reserved(size) } else { identical(self, old self) }

  page = @first_open[size] else return false
  @first_open[size] = @pages[page].next_open
  @reserve(size, page)
  true
}

fn Space.reserve_new_page(edit self, size: SmallSize, page: Size) {
  proved require @is_in_order() and @are_claimed(page, 1) and @first_open[size] is none
  claim @is_in_order() and @has_reserved(size)

  // The page above is likely to be next, and in a large heap it's in no cache.
  above = (page + 1) * page_words
  for i in 0..page_words by 16 { @words.prefetch(above + i) }
  for i in 0..page_words by 64 { @ordinals.prefetch(above + i) }
  proof { tables_suit(size) }

  @pages[page] = Page { contents: :small_blocks(size_classes[size - 1]) }
  @reserve(size, page)
}

fn Space.reserve(edit self, size: SmallSize, page: Size) {
  proved require @is_in_order() and is_open(@pages, page, size)
  proved require is_current(page * page_words, size, @first_open[size], @pages)
  proved require every offset in page * page_words..(page + 1) * page_words {
    @blocks[offset] is none or is_marked(@blocks[offset], @pages)
  }

  claim @is_in_order() and @has_reserved(size)

  proof { tables_suit(size) }

  slots = full_page[size - 1] & ~@pages[page].marked
  @reserved[size] = Reserve { slots, page_start: u32(page * page_words) }
  @count(blocks: slots.count_ones(), words: slots.count_ones() * size)
}

fn Space.allocate_large(edit self, size: Size, first_page: Size) -> Size {
  proved require @is_in_order() and size > max_small_size
  proved require @are_claimed(first_page, size.ceil_div(page_words))
  claim @is_in_order() and @has_made(old self, result, size) and @has_zeros(result, size)

  run = Run { first_page: u32(first_page), size: u32(size) }
  end_page = first_page + size.ceil_div(page_words)
  @pages[first_page..end_page].fill(Page { contents: :large_block(run) })
  @count(blocks: 1, words: size)

  start = first_page * page_words
  start_block(edit @words[start..start + size], edit @ordinals[start..start + size])
  @blocks = proof_only(with_block(@blocks, start, size))
  start
}

fn Space.count(edit self, blocks: Int, words: Size) {
  @spend(words)
  add_to_count(edit @totals.allocations, blocks)
  add_to_count(edit @totals.allocated_words, words)
}

// Takes the pages for a block and returns the first, or returns none if it's time for a collection.
fn Space.take_pages_before_collection(edit self, size: Size) -> Size? {
  require size >= 1
  proved require @is_in_order()
  claim @is_in_order()
    and if result is some(first) { @are_claimed(first, size.ceil_div(page_words)) }
  claim keeps_blacklist(old @pool.states, @pool.states, size, @page_limit)

  if @is_collection_due() { return none }
  if @take_pages(size, :clean_only) is some(first) { return first }
  if @prefers_blacklisted_pages() { @take_pages(size, :any_unused) } else { none }
}

fn Space.take_pages(edit self, size: Size, choice: Choice) -> Size? {
  require size >= 1

  // A blacklisted page is only on offer when no clean ones will do.
  proved require choice == :clean_only or not can_take(@pool.states, size, :clean_only)
  claim if result is some(first) {
    has_run(old @pool.states, first, size.ceil_div(page_words), choice)
  }

  claim if result is none {
    @pool.states == old @pool.states and not can_take(@pool.states, size, choice)
  }

  proved require @is_in_order()
  claim @is_in_order()
    and if result is some(first) { @are_claimed(first, size.ceil_div(page_words)) }

  first = try @pool.take_run(size.ceil_div(page_words), choice)
  if choice == :any_unused { add_to_count(edit @totals.blacklist_overrides, 1) }
  first
}
