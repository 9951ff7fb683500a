// Marks up a buffer as a proofreader would, to show what still has to change.
import ../rules/buffer { Buffer }
import ../rules/correction { lines_of }
import ../rules/job { Job }
import ../rules/places { text_of }

// A stretch of text that's all drawn in one way. The caret and any missing text come before it.
pub data Piece { text: Text, is_selected: Bool, is_wrong: Bool, has_caret: Bool, missing: Text? }

pub fn pieces(buffer: Buffer, job: Job) -> List<Piece> {
  fixes = if job.is_proofread() {
    fixes_by_line(buffer.text, job.target, 0)
  } else {
    fixes_between(buffer.text, job.target, 0)
  }

  var cuts = Set.of([0, buffer.anchor, buffer.caret, buffer.text.size])
  for fix in fixes { cuts.extend([fix.from, fix.to]) }

  // A line break is a piece by itself, so that it can be shown when it's selected or wrong.
  for at, letter in buffer.text {
    if letter == '\n' { cuts.extend([at, at + 1]) }
  }

  starts = cuts.keys().sorted()
  List.filled_by(starts.size, index => {
    at = starts[index]
    Piece {
      text: text_of(buffer.text[at..(starts.get(index + 1) else at)]),
      is_selected: buffer.from() <= at < buffer.to(),
      is_wrong: fixes.any(fix => fix.from <= at < fix.to),
      has_caret: at == buffer.caret,
      missing: fixes.first_where(fix => fix.from == at and not fix.missing.is_empty())?.missing,
    }
  })
}

type Fix { from: Int, to: Int, missing: Text }

// A proofread's slips are on different lines, so this pairs up the line breaks and compares what
// lies between them. She may have joined or split lines, so it can't just count them.
fn fixes_by_line(text: [Char], target: [Char], offset: Int) -> List<Fix> {
  (at, target_at) = likeliest_breaks(text, target) else return fixes_between(text, target, offset)
  fixes_by_line(text[..at], target[..target_at], offset)
    + fixes_by_line(text[at + 1..], target[target_at + 1..], offset + at + 1)
}

// The two line breaks, one in each text, whose lines on either side have the most in common.
fn likeliest_breaks(text: [Char], target: [Char]) -> (Int, Int)? {
  (wrong, right) = (lines_of(text), lines_of(target))
  var best: (Int, Int)? = none, most = -1
  for i in 1..wrong.size {
    for j in 1..right.size {
      shared = longest_match(wrong[i - 1], right[j - 1]).2 + longest_match(wrong[i], right[j]).2
      if shared > most {
        (best, most) = ((end_of(wrong[..i]), end_of(right[..j])), shared)
      }
    }
  }

  best
}

fn end_of(lines: [[Char]]) -> Int { lines.sum(line => line.size + 1) - 1 }

// A shorter match between two mistakes is likely to be chance, so they're marked as one.
const min_match = 4

fn fixes_between(text: [Char], target: [Char], offset: Int) -> List<Fix> {
  if text == target { return [] }
  head = tidy_head(text, target)
  tail = text[head..].common_suffix(target[head..]).size
  (wrong, right) = (text[head..text.size - tail], target[head..target.size - tail])
  from = offset + head

  (at, target_at, size) = longest_match(wrong, right)
  if size < min_match {
    return [Fix { from, to: from + wrong.size, missing: text_of(right) }]
  }

  fixes_between(wrong[..at], right[..target_at], from)
    + fixes_between(wrong[at + size..], right[target_at + size..], from + at + size)
}

// Where the mistake begins. In "is apparently a", cutting "pparently a" would do as well as
// cutting "apparently ", so this prefers the start of a word.
fn tidy_head(text: [Char], target: [Char]) -> Int {
  latest = text.common_prefix(target).size
  earliest = min(text.size, target.size) - text.common_suffix(target).size
  for at in earliest..latest {
    if at == 0 or text[at - 1].is_space() { return at }
  }

  latest
}

// Where the longest stretch that they share begins in each, and its size.
fn longest_match(first: [Char], second: [Char]) -> (Int, Int, Int) {
  var best = (0, 0, 0)
  for i in 0..first.size {
    for j in 0..second.size {
      size = first[i..].common_prefix(second[j..]).size
      if size > best.2 { best = (i, j, size) }
    }
  }

  best
}
