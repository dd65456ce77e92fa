// What the heap, the stack and the globals are made of.
//
// A real machine's cells are bare words. The report's machine has a tag on each as well, which says
// whether it's an address. The tags never change what a program or the collector does.

import ./layout { Word }

pub trait Cell: Plain + Equal {
  const is_tagged: Bool
  of_number(word: Word) -> Self
  of_address(word: Word) -> Self
  word(self) -> Word
  has_address_tag(self) -> Bool
}

pub Word is Cell {
  is_tagged = false
  inline fn of_number(word: Word) -> Word { word }
  inline fn of_address(word: Word) -> Word { word }
  inline fn word(self) -> Word { self }
  inline fn has_address_tag(self) -> Bool { false }
}

// The word is the low half, so that a cell is copied and tested in one register.
pub data Tagged { bits: Int }

const address_tag = Int.min_value()

pub Tagged is Cell {
  is_tagged = true
  inline fn of_number(word: Word) -> Tagged { Tagged { bits: u32.wrap(word) } }
  inline fn of_address(word: Word) -> Tagged { Tagged { bits: Int(u32.wrap(word)) | address_tag } }
  inline fn word(self) -> Word { Word.wrap(@bits) }
  inline fn has_address_tag(self) -> Bool { @bits < 0 }
}

// The heap's claims read cells just as its code does, so they take this for granted.
pub proof fn cells_keep_their_words_and_tags(word: Word) {
  claim Word.of_number(word).word() == word and Word.of_address(word).word() == word
  claim Tagged.of_number(word).word() == word and not Tagged.of_number(word).has_address_tag()
  claim Tagged.of_address(word).word() == word and Tagged.of_address(word).has_address_tag() by bits
}
