test heap_offset {
  0, 65_536, 256                     => none
  -65_536, 65_536, 256               => none
  65_535, 65_536, 256                => none
  65_536, 65_536, 256                => 0
  65_791, 65_536, 256                => 255
  65_792, 65_536, 256                => none
  -2_147_483_648, 65_536, 256        => none
  65_536, 2_147_483_519, 128         => none
  2_147_483_518, 2_147_483_519, 128  => none
  2_147_483_519, 2_147_483_519, 128  => 0
  2_147_483_646, 2_147_483_519, 128  => 127
  2_147_483_647, 2_147_483_519, 128  => none
  -2_147_483_648, 2_147_483_519, 128 => none
}

test "every word of a page falls in the slot that division gives" {
  for size in 1..=max_small_size {
    class = SizeClass(size)
    for word in 0..page_words { expect class.slot_at(word) == word / size }
  }
}

test "a page has as many slots as fit, up to one for each bit" {
  expect [1, 2, 3, 42, 43, 64].map(size => SizeClass(size).all_slots().count_ones())
    == [64, 64, 42, 3, 2, 2]
}

test lowest_run {
  0                     => 0
  0b1011                => 0b0011
  0b1101_1100           => 0b0001_1100
  0xffff_ffff_ffff_fff0 => 0xffff_ffff_ffff_fff0
}
