// Where pages lie in the address space, and how a page is cut into blocks.
//
// A page has 128 words, so that one u64 has a bit for each of its two-word points. Every size up to
// half a page is a class of its own, which means that a block has no header and no padding, and its
// page alone says exactly where it ends. A larger block takes a run of whole pages.

// The machine's only kind of value. Nothing says whether it's a number or an address.
pub type Word = i32

// Addresses count words, and start high enough that counters and most coordinates aren't suspects.
pub const first_address = 1 << 16

pub const page_words = 128
pub const max_slots = 64
pub const max_small_size = page_words / 2

// The most pages whose addresses, and the one just past them, all fit in a Word.
pub const max_pages = ((1 << 31) - 1 - first_address) / page_words

pub type PageCount = Int where 1 <= it <= max_pages
pub type HeapWords = Int where 0 <= it <= max_pages * page_words
pub type SmallSize = Int where 1 <= it <= max_small_size
pub type Slot = Int where 0 <= it < max_slots

// Returns how far into the heap a word lands, or none if it misses. Most numbers get no further.
pub fn heap_offset(word: Word, heap_words: HeapWords) -> Size? {
  claim (result is not none) == (first_address <= word < first_address + heap_words)
  claim if result is some(offset) { first_address + offset == word }

  // A word that's below the heap wraps around to above it, so one comparison is enough.
  offset = u32.wrap(word) -% first_address
  if offset < u32(heap_words) { offset } else { none }
}

// The blocks of one size. Slot n of a page holds its words from n * size up to (n + 1) * size.
pub type SizeClass { pub readonly size: u8, reciprocal: u16 }
  claim 1 <= @size <= max_small_size and @reciprocal == (1 << 15) / Int(@size) + 1

pub fn SizeClass.new(size: SmallSize) -> SizeClass {
  claim result.size == size

  SizeClass { size: u8(size), reciprocal: u16((1 << 15) / size + 1) }
}

// Returns the slot that covers a word of a page, without dividing. It may be past the last slot.
pub fn SizeClass.slot_at(self, word_in_page: Size) -> Size {
  require word_in_page < page_words
  claim result * @size <= word_in_page < (result + 1) * @size

  (word_in_page * Int(@reciprocal)) >> 15
}

// Returns a bit for each slot that a page of this class has.
pub fn SizeClass.all_slots(self) -> u64 {
  claim every slot in 0..64 { has_slot(result, slot) == ((slot + 1) * @size <= page_words) }

  u64.max_value() >> (max_slots - min(page_words / Int(@size), max_slots))
}

pub fn slot_bit(slot: Slot) -> u64 { u64(1) << slot }

pub fn has_slot(slots: u64, slot: Size) -> Bool { slot < max_slots and ((slots >> slot) & 1) == 1 }

// Returns the lowest of some slots, and those that follow it with no gap.
pub fn lowest_run(slots: u64) -> u64 { slots & ~(slots +% (slots & (~slots +% 1))) }
