// Three-letter words, and what it means to change one letter.

pub type Word = Text where it.size == 3, "must have three letters"

// Which of a word's letters is meant.
pub table Letter | index: Size {
  first          | 0
  middle         | 1
  last           | 2
}

pub fn is_in_capitals(word: Str) -> Bool { word.bytes.all(letter => letter is 'A'..='Z') }

pub fn has_no_repeats(words: [Word]) -> Bool {
  every later in 0..words.size {
    every earlier in 0..later { words[earlier] != words[later] }
  }
}

pub proof fn is_listed_once(words: [Word], one: Size, other: Size) {
  require has_no_repeats(words) and one < words.size and other < words.size
  claim if words[one] == words[other] { one == other }
}

// The brief's rule, as plainly as it can be put.
pub spec fn is_one_letter_apart(a: Word, b: Word) -> Bool {
  (a[0] != b[0] and a[1] == b[1] and a[2] == b[2])
    or (a[0] == b[0] and a[1] != b[1] and a[2] == b[2])
    or (a[0] == b[0] and a[1] == b[1] and a[2] != b[2])
}

// The letter that turns one word into the other. It's none unless exactly one letter differs.
pub fn changed_letter(from: Word, to: Word) -> Letter? {
  claim (result is not none) == is_one_letter_apart(from, to)
  claim if result is some(letter) { from[letter.index] != to[letter.index] }

  match (from[0] == to[0], from[1] == to[1], from[2] == to[2]) {
    (false, true, true) => :first
    (true, false, true) => :middle
    (true, true, false) => :last
    else => none
  }
}

expect changed_letter("CAT", "HAT") == :first
expect changed_letter("CAT", "COT") == :middle
expect changed_letter("CAT", "CAP") == :last
expect changed_letter("CAT", "CAT") is none
expect changed_letter("CAT", "ACT") is none
expect changed_letter("CAT", "DOG") is none
