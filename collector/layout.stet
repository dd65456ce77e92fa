// Where pages lie in the address space, and how a page is cut into blocks.
//
// A page has 128 words, so that one u64 has a bit for each of its two-word points. Every size up to
// half a page is a class of its own, which means that a block has no header and no padding, and its
// page alone says exactly where it ends. A larger block takes a run of whole pages.

// The machine's only kind of value. Nothing says whether it's a number or an address.
pub type Word = i32

// Addresses count words. No heap starts below this, so counters and small coordinates are never
// suspects, and a program may compare an address with them.
pub const first_address = 1 << 16
pub const last_address = (1 << 31) - 1

pub const page_words = 128
pub const max_slots = 64
pub const max_small_size = page_words / 2

// The most pages whose addresses, and the one just past them, all fit in a Word.
pub const max_pages = (last_address - first_address) / page_words

pub type HeapStart = Int where first_address <= it <= last_address - page_words
pub type PageCount = Int where 1 <= it <= max_pages
pub type HeapWords = Int where 0 <= it <= max_pages * page_words
pub type SmallSize = Int where 1 <= it <= max_small_size
pub type Slot = Int where 0 <= it < max_slots

// Says whether a heap is within its limit, and whether every address that it may come to have, and
// the one just past them, fits in a Word.
pub fn is_possible_heap(heap_start: HeapStart, pages: PageCount, page_limit: PageCount) -> Bool {
  pages <= page_limit and heap_start + page_limit * page_words <= last_address
}

// Returns how far into the heap a word lands, or none if it misses. Most numbers get no further.
pub fn heap_offset(word: Word, heap_start: HeapStart, heap_words: HeapWords) -> Size? {
  proved require heap_start + heap_words <= last_address
  claim (result is not none) == (heap_start <= word < heap_start + heap_words)
  claim if result is some(offset) { heap_start + offset == word }

  // A word that's below the heap wraps around to above it, so one comparison is enough.
  offset = u32.wrap(word) -% u32(heap_start)
  if offset < u32(heap_words) { offset } else { none }
}

// The blocks of one size. Slot n of a page holds its words from n * size up to (n + 1) * size.
pub type SizeClass { pub readonly size: u8, reciprocal: u16 }
  claim 1 <= @size <= max_small_size and @reciprocal == (1 << 15) / Int(@size) + 1

pub fn SizeClass.new(size: SmallSize) -> SizeClass {
  claim result.size == size

  SizeClass { size: u8(size), reciprocal: u16((1 << 15) / size + 1) }
}

// Returns the slot that covers a word of a page, without dividing. It may be past the last slot.
pub fn SizeClass.slot_at(self, word_in_page: Size) -> Size {
  require word_in_page < page_words
  claim result * @size <= word_in_page < (result + 1) * @size

  (word_in_page * Int(@reciprocal)) >> 15
}

// Returns a bit for each slot that a page of this class has.
pub fn SizeClass.all_slots(self) -> u64 {
  claim every slot in 0..64 { has_slot(result, slot) == ((slot + 1) * @size <= page_words) }

  u64.max_value() >> (max_slots - min(page_words / Int(@size), max_slots))
}

pub fn slot_bit(slot: Slot) -> u64 {
  claim every other in 0..64 { has_bit(result, other) == (other == slot) }

  u64(1) << slot
}

pub fn has_slot(slots: u64, slot: Size) -> Bool {
  claim result == has_bit(slots, slot)

  slot < max_slots and ((slots >> slot) & 1) == 1
}

// Returns the lowest of some slots, and those that follow it with no gap.
pub fn lowest_run(slots: u64) -> u64 {
  claim every slot in 0..64 {
    has_bit(result, slot) == (result.trailing_zeros() <= slot < result.bit_width())
  } by bits

  claim every slot in 0..64 {
    if has_bit(result, slot) { has_bit(slots, slot) }
  } by bits

  claim if slots != 0 { result.trailing_zeros() < result.bit_width() } by bits

  slots & ~(slots +% (slots & (~slots +% 1)))
}

// The rest of this file is only for proofs.

// Returns where a slot starts in its page.
pub spec fn slot_start(slot: Int, size: Int) -> Int {
  opaque

  claim if slot >= 0 and size >= 0 { result >= 0 }
  claim if slot == 0 { result == 0 }

  slot * size
}

// Returns the slot of its page that covers an offset. A large block starts in slot 0.
pub spec fn slot_of(offset: Int, size: Int) -> Int {
  opaque

  claim result >= 0
  claim if offset >= 0 and size >= 1 {
    slot_start(result, size) <= offset % page_words < slot_start(result, size) + size
  }

  claim if offset % page_words == 0 { result == 0 }

  if offset >= 0 and size >= 1 { offset % page_words / size } else { 0 }
}

// Says that a page of blocks of this size has this slot.
pub spec fn is_slot(slot: Int, size: Int) -> Bool {
  0 <= slot < max_slots and 0 <= slot_start(slot, size) <= page_words - size
}

pub proof fn slots_are_in_order(a: Int, b: Int, size: Int) {
  about slot_start(a, size), slot_start(b, size)
  claim if a < b and size >= 1 { slot_start(a, size) + size <= slot_start(b, size) }
}

pub proof fn pairs_are_halves(offset: Int) {
  about slot_of(offset, 2)
  claim if offset >= 0 { slot_of(offset, 2) == offset % page_words / 2 }
}

pub proof fn pairs_start_evenly(slot: Int) {
  about slot_start(slot, 2)
  claim slot_start(slot, 2) == 2 * slot
}

// The words of a slot are those whose slot it is.
pub proof fn slot_has_its_words(page: Int, slot: Int, size: Int) {
  require page >= 0, size >= 1, is_slot(slot, size)

  spec start = page * page_words + slot_start(slot, size)
  claim every offset in page * page_words..(page + 1) * page_words {
    (slot_of(offset, size) == slot) == (start <= offset < start + size)
  }
}

pub proof fn bits_combine(a: u64, b: u64) {
  claim every slot in 0..64 {
    has_bit(a | b, slot) == (has_bit(a, slot) or has_bit(b, slot))
  } by bits

  claim every slot in 0..64 {
    has_bit(a & ~b, slot) == (has_bit(a, slot) and not has_bit(b, slot))
  } by bits

  claim every slot in 0..64 {
    has_bit(a ^ b, slot) == (has_bit(a, slot) != has_bit(b, slot))
  } by bits
}

pub proof fn has_lowest_bit(slots: u64) {
  claim if slots != 0 { has_bit(slots, slots.trailing_zeros()) } by bits
  claim if slots == 0 {
    every slot in 0..64 { not has_bit(slots, slot) }
  } by bits
}
