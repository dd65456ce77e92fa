// Division by a constant, done as a multiplication and a shift.

import ../collector/layout { Word }

// Returns the multiplier and the shift that stand for a divisor. The multiplier is 2^shift divided
// by it, rounded just past that, and is stored as the low bits of a number below 2^32.
pub fn reciprocal_of(divisor: Word) -> [Word; 2] {
  require divisor >= 1
  claim is_reciprocal(divisor, Int(u32.wrap(result[0])), result[1])

  shift = 31 + (Int(divisor) - 1).bit_width()
  [Word.wrap((Int(1) << shift) / Int(divisor) + 1), Word(shift)]
}

// The multiplier is too large by so little that no word's quotient is changed.
spec fn is_reciprocal(divisor: Int, multiplier: Int, shift: Int) -> Bool {
  31 <= shift <= 62 and 0 < multiplier * divisor - (1 << shift) <= 1 << (shift - 31)
}

// Rounds toward 0, as the machine's division does.
pub inline fn divide_by(word: Word, multiplier: Word, shift: Word) -> Word {
  floor = (Int(word) * Int(u32.wrap(multiplier))) >> (shift & 63)
  Word.wrap(floor - (word >> 31))
}

// A divisor that's only known as the program runs, with its reciprocal.
pub type Divisor { pub readonly word: Word, reciprocal: [Word; 2] }
  claim @word >= 1 and is_reciprocal(@word, Int(u32.wrap(@reciprocal[0])), @reciprocal[1])

pub fn Divisor.new(word: Word) -> Divisor {
  require word >= 1
  claim result.word == word

  Divisor { word, reciprocal: reciprocal_of(word) }
}

pub inline fn Divisor.divide(self, word: Word) -> Word {
  claim result == word / @word

  proof divides_exactly(word, @word, @reciprocal[0], @reciprocal[1])
  divide_by(word, @reciprocal[0], @reciprocal[1])
}

// Every word, divided by the reciprocal of any positive one, gives what the machine's division
// does.
pub proof fn reciprocals_are_exact(word: Word, divisor: Word) {
  require divisor >= 1
  claim divide_by(word, reciprocal_of(divisor)[0], reciprocal_of(divisor)[1]) == word / divisor

  divides_exactly(word, divisor, reciprocal_of(divisor)[0], reciprocal_of(divisor)[1])
}

proof fn divides_exactly(word: Word, divisor: Word, multiplier: Word, shift: Word) {
  require divisor >= 1, is_reciprocal(divisor, Int(u32.wrap(multiplier)), shift)
  claim divide_by(word, multiplier, shift) == word / divisor

  m = Int(u32.wrap(multiplier))
  product_is_near(Int(word).abs(), divisor, m, 1 << (shift - 31), 1 << shift)
  prove (word * m) >> shift == (word * m).floor_div(1 << shift)
  prove (word * m) >> shift == word / divisor + if word < 0 { -1 } else { 0 }
}

// In units of `scale`, the product is past the quotient, and no further than the next one.
proof fn product_is_near(n: Int, divisor: Int, multiplier: Int, most_error: Int, scale: Int) {
  require 0 <= n <= 1 << 31, divisor >= 1, scale == (1 << 31) * most_error
  require 0 < multiplier * divisor - scale <= most_error
  claim n / divisor * scale <= n * multiplier <= (n / divisor + 1) * scale
  claim if n > 0 { n / divisor * scale < n * multiplier }
  claim if n < 1 << 31 { n * multiplier < (n / divisor + 1) * scale }

  error = multiplier * divisor - scale
  excess = n * multiplier - n / divisor * scale
  prove excess * divisor == n % divisor * scale + n * error
  prove 0 <= n * error <= n * most_error
}
