// Watches how a machine with tagged cells uses its addresses.
//
// A program passes if it only stores its addresses, follows them, and compares them in ways that
// don't depend on where blocks lie. Every tag is then true, and the reference machine would have
// done the same. Without tags, these functions check nothing.

import ../collector/cell { Cell }
import ../collector/layout { Word, first_address }

// The program has done something that may be a misuse, which only the reference machine can say.
pub data Doubt {}

// Returns the word of a cell that's used as a number.
pub inline fn number<C: Cell>(cell: C) -> Word fails Doubt {
  if cell.has_address_tag() { fail Doubt {} }
  cell.word()
}

// Returns the word of a cell that's used as an address. A number that's below every address is
// left for the heap to refuse.
pub inline fn address<C: Cell>(cell: C) -> Word fails Doubt {
  if C.is_tagged and not cell.has_address_tag() and cell.word() >= first_address { fail Doubt {} }
  cell.word()
}

pub inline fn is_equal<C: Cell>(a: C, b: C) -> Bool fails Doubt {
  if a.has_address_tag() != b.has_address_tag() { expect_small_number(a, b) }
  a.word() == b.word()
}

pub inline fn is_less<C: Cell>(a: C, b: C) -> Bool fails Doubt {
  if a.has_address_tag() or b.has_address_tag() { expect_small_number(a, b) }
  a.word() < b.word()
}

// An address may be compared with a number that's below every address.
inline fn expect_small_number<C: Cell>(a: C, b: C) fails Doubt {
  if a.word() >= first_address and b.word() >= first_address { fail Doubt {} }
}
