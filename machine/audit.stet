// Watches how a machine with tagged cells uses its addresses.

import hint
import ../collector/cell { Cell }
import ../collector/layout { Word, first_address }

// It stays clean while a program only stores its addresses, follows them, and compares them in ways
// that don't depend on where blocks lie. Every tag is then true, and the reference machine would
// have done the same. Anything else may or may not be a misuse, which only that machine can say.
pub type Audit { pub readonly is_clean: Bool = true }

pub fn Audit.new() -> Audit { Audit {} }

// Returns the word of a cell that's used as a number.
pub inline fn Audit.number<C: Cell>(edit self, cell: C) -> Word {
  if cell.has_address_tag() { @object() }
  cell.word()
}

// Returns the word of a cell that's used as an address.
pub inline fn Audit.address<C: Cell>(edit self, cell: C) -> Word {
  if C.is_tagged and not cell.has_address_tag() { @object() }
  cell.word()
}

pub inline fn Audit.is_equal<C: Cell>(edit self, a: C, b: C) -> Bool {
  if a.has_address_tag() != b.has_address_tag() { @expect_small_number(a, b) }
  a.word() == b.word()
}

pub inline fn Audit.is_less<C: Cell>(edit self, a: C, b: C) -> Bool {
  if a.has_address_tag() or b.has_address_tag() { @expect_small_number(a, b) }
  a.word() < b.word()
}

// An address may be compared with a number that's below every address.
inline fn Audit.expect_small_number<C: Cell>(edit self, a: C, b: C) {
  if min(a.word(), b.word()) >= first_address { @object() }
}

inline fn Audit.object(edit self) {
  hint.cold_path()
  @is_clean = false
}
