// Division by a constant, done as a multiplication and a shift.

import ../collector/layout { Word }

// Returns the multiplier and the shift that stand for a divisor. The multiplier is 2^shift divided
// by it, rounded just past that, and is stored as the low bits of a number below 2^32.
pub fn reciprocal_of(divisor: Word) -> [Word; 2] {
  require divisor >= 1

  shift = 31 + (Int(divisor) - 1).bit_width()
  [Word.wrap((Int(1) << shift) / Int(divisor) + 1), Word(shift)]
}

// Rounds toward 0, as the machine's division does.
pub inline fn divide_by(word: Word, multiplier: Word, shift: Word) -> Word {
  floor = (Int(word) * Int(u32.wrap(multiplier))) >> (shift & 63)
  Word.wrap(floor - (word >> 31))
}

// A divisor that's only known as the program runs, with its reciprocal.
pub type Divisor { pub readonly word: Word, reciprocal: [Word; 2] }

pub fn Divisor.new(word: Word) -> Divisor {
  require word >= 1

  Divisor { word, reciprocal: reciprocal_of(word) }
}

pub inline fn Divisor.divide(self, word: Word) -> Word {
  divide_by(word, @reciprocal[0], @reciprocal[1])
}
