type Positive = Word where it >= 1

fn expect_exact(word: Word, divisor: Positive) {
  [multiplier, shift] = reciprocal_of(divisor)
  expect divide_by(word, multiplier, shift) == word / divisor
}

test "a reciprocal divides as the machine does" (word: Word, divisor: Positive) {
  expect_exact(word, divisor)
}

// The multiplier's error grows with the word, and shows first beside a multiple of the divisor.
test "a reciprocal is exact beside the largest multiples, and at the ends of the range" {
  var divisors = List.filled_by(1000, n => n + 1) + [0x7fff_ffff]
  for power in 10..31 {
    divisors.extend([(1 << power) - 1, 1 << power, (1 << power) + 1])
  }

  for divisor in divisors {
    multiple = 0x7fff_ffff / divisor * divisor
    for size in [0, 1, divisor - 1, divisor, multiple - 1, multiple, 0x7fff_ffff] {
      expect_exact(Word(size), Word(divisor))
      expect_exact(Word(-size), Word(divisor))
    }

    expect_exact(Word.min_value(), Word(divisor))
  }
}
