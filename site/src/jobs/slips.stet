// Spoils a clean memo in one place, which gives someone a small change to make.
import ./memos { Memo }

pub type Slip =
  | filler
  | doubled_word
  | doubled_letter
  | missing_letter
  | missing_period
  | small_letter
  | opener
  | aside
  | early_mumble
  | late_mumble
  | interruption
  | stray_line
  | header
  | footer
  | rant

// The text is `before`, `wrong` and `after`, and the job is to put `right` in place of `wrong`.
pub data Draft {
  subject: Text,
  instruction: Text,
  before: Text = "",
  wrong: Text,
  right: Text,
  after: Text = "",
}

// The job's variant chooses the memo and the clutter. Most slips go on the line that `row` gives.
pub fn draft(slip: Slip, variant: Size, row: Size) -> Draft {
  memo = memo_for(variant)
  text = clean_lines(variant).join("\n")
  line = line_of(memo, row % memo.lines.size)
  (word_start, word) = line.longest_inner_word()
  change = match slip {
    :filler => {
      filler = in_turn(memos.fillers, variant)
      added(line.filler_spot, filler, "Take out “{filler.trim()}”.")
    }
    :doubled_word => added(word_start, "{word} ", "One “{word}” is plenty.")
    :doubled_letter => {
      last = word[word.size - 1..]
      added(word_start + word.size, last, "Fix the typo in “{word}{last}”.")
    }
    :missing_letter => dropped(word_start, "Give “{word}” its first letter back.")
    :missing_period => dropped(line.end() - 1, "Add the missing period.")
    :small_letter => {
      small = line.text[..1].lower_ascii()
      Change { ..dropped(line.start, "Start the sentence with a capital."), wrong: small }
    }
    :opener => added(line.start, in_turn(memos.openers, variant), "Cut the weary opening.")
    :aside => added(line.end(), in_turn(memos.asides, variant), "Cut the muttered aside.")
    :early_mumble =>
      added(line.word_starts()[1], in_turn(memos.mumbles, variant), "Cut the mumbling.")
    :late_mumble =>
      added(line.word_starts().reversed()[0], in_turn(memos.mumbles, variant), "Cut the mumbling.")
    :interruption => {
      interruption = in_turn(memos.interruptions, variant)
      added(line.word_starts()[1], "{interruption}\n", "Cut the interruption.")
    }
    :stray_line =>
      added(line.start, "{in_turn(memos.stray_lines, variant)}\n", "Remove the stray line.")
    :header => added(0, "{in_turn(memos.headers, variant)}\n", "Clear the clutter off the top.")
    :footer => added(text.size, "\n{in_turn(memos.footers, variant)}", "Lose the sign-off.")
    :rant => return rant_draft(in_turn(memos.rants, variant))
  }

  end = change.at + change.lost
  Draft {
    subject: memo.subject,
    instruction: change.instruction,
    before: text[..change.at],
    wrong: change.wrong,
    right: text[change.at..end],
    after: text[end..],
  }
}

pub fn memo_for(variant: Size) -> Memo { in_turn(memos.memos, variant) }

pub fn clean_lines(variant: Size) -> List<Text> {
  memo_for(variant).lines.map(line => line.replace("~", ""))
}

fn rant_draft(rant: memos.Rant) -> Draft {
  instruction = "Take a breath. Replace it all with “{rant.reply}”"
  Draft { subject: rant.subject, instruction, wrong: rant.draft, right: rant.reply }
}

fn in_turn<T: Copy>(choices: [T], variant: Size) -> T { choices[variant % choices.size] }

// At the place `at`, the clean text loses `lost` characters and gains `wrong`.
type Change { at: Int, lost: Int, wrong: Text, instruction: Text }

fn added(at: Int, wrong: Str, instruction: Str) -> Change {
  Change { at, lost: 0, wrong, instruction }
}

fn dropped(at: Int, instruction: Str) -> Change { Change { at, lost: 1, wrong: "", instruction } }

// Its places are counted from the start of the whole memo.
type Line { text: Text, start: Int, filler_spot: Int }

fn line_of(memo: Memo, row: Size) -> Line {
  // Each earlier line loses its ~ and gains a line break, so its size stays the same.
  start = memo.lines[..row].sum(line => line.size)
  marked = memo.lines[row]
  offset = marked.find('~') else panic("every line of a memo has a ~")
  Line { text: marked.replace("~", ""), start, filler_spot: start + offset }
}

fn Line.end(self) -> Int { @start + @text.size }

fn Line.word_starts(self) -> List<Int> {
  var starts: List<Int> = [@start]
  for at, byte in @text.bytes {
    if byte == ' ' { starts.push(@start + at + 1) }
  }

  starts
}

fn Line.longest_inner_word(self) -> (Int, Text) {
  words = @text.split(' ').list()
  inner = words[1..words.size - 1].find_max_by(word => word.size)
    else panic("a line has three words or more")
  (@word_starts()[inner + 1], words[inner + 1])
}
