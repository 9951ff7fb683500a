// Finds the edges of words and lines. A place is a gap between characters, counted from 0.

pub fn letters_of(text: Str) -> List<Char> {
  var letters = List<Char>()
  for letter in text.chars { letters.push(letter) }
  letters
}

pub fn text_of(letters: [Char]) -> Text {
  var text = ""
  for letter in letters { text.push_char(letter) }
  text
}

pub type Kind = word | space | line_break | punctuation

pub fn kind_of(letter: Char) -> Kind {
  match letter {
    ' ' => :space
    '\n' => :line_break
    'a'..='z' | 'A'..='Z' | '0'..='9' | '\'' => :word
    else => if letter > '~' { :word } else { :punctuation }
  }
}

// Whether two texts have the same kind of letter in every place.
pub spec fn have_same_shape(one: [Char], other: [Char]) -> Bool {
  one.size == other.size and every at in 0..one.size { kind_of(one[at]) == kind_of(other[at]) }
}

pub proof fn edges_follow_shape(one: [Char], other: [Char], from: Int) {
  require have_same_shape(one, other) and 0 <= from <= one.size
  claim line_start(one, from) == line_start(other, from)
  claim line_end(one, from) == line_end(other, from)
  claim word_start(one, from) == word_start(other, from)
  claim word_end(one, from) == word_end(other, from)
  claim next_word_start(one, from) == next_word_start(other, from)
}

fn skip_back(text: [Char], from: Int, kind: Kind) -> Int {
  require 0 <= from <= text.size
  claim 0 <= result <= from
  claim every at in result..from { kind_of(text[at]) == kind }
  claim result == 0 or kind_of(text[result - 1]) != kind

  for at in reverse 0..from {
    if kind_of(text[at]) != kind { return at + 1 }
  }

  0
}

fn skip_forward(text: [Char], from: Int, kind: Kind) -> Int {
  require 0 <= from <= text.size
  claim from <= result <= text.size
  claim every at in from..result { kind_of(text[at]) == kind }
  claim result == text.size or kind_of(text[result]) != kind

  for at in from..text.size {
    if kind_of(text[at]) != kind { return at }
  }

  text.size
}

pub fn line_start(text: [Char], from: Int) -> Int {
  require 0 <= from <= text.size
  claim 0 <= result <= from

  if text[..from].find_last('\n') is some(at) { at + 1 } else { 0 }
}

pub fn line_end(text: [Char], from: Int) -> Int {
  require 0 <= from <= text.size
  claim from <= result <= text.size

  if text[from..].find('\n') is some(distance) { from + distance } else { text.size }
}

// As in a word processor, a run of punctuation counts as a word, and so does a line break.
pub fn word_start(text: [Char], from: Int) -> Int {
  require 0 <= from <= text.size
  claim 0 <= result <= from

  at = skip_back(text, from, :space)
  if at == 0 { return 0 }
  if text[at - 1] == '\n' { return min(at, from - 1) }
  skip_back(text, at, kind_of(text[at - 1]))
}

// Where a Mac stops when it goes a word to the right.
pub fn word_end(text: [Char], from: Int) -> Int {
  require 0 <= from <= text.size
  claim from <= result <= text.size

  at = skip_forward(text, from, :space)
  if at == text.size { return at }
  if text[at] == '\n' { return max(at, from + 1) }
  skip_forward(text, at, kind_of(text[at]))
}

// Where Windows stops when it goes a word to the right.
pub fn next_word_start(text: [Char], from: Int) -> Int {
  require 0 <= from <= text.size
  claim from <= result <= text.size

  if from == text.size { return from }
  if text[from] == '\n' { return from + 1 }
  skip_forward(text, skip_forward(text, from, kind_of(text[from])), :space)
}
