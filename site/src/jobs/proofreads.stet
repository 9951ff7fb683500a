// Sets a proofread, which is a memo with three slips in it.
import random
import ../rules/buffer { Buffer }
import ../rules/correction { Correction }
import ../rules/job { Job }
import ../rules/keys { Keyboard }
import ../rules/places { letters_of }
import ./memos
import ./slips { Slip }

const slips_per_memo = 3

// Each time that a memo comes back, it moves on this far through the kinds. That's past the three
// that it had, and shares no factor with their number, so it has many mixtures.
const kind_step = 4

// The variant counts the proofreads that came before, and it alone chooses the memo and the slips.
pub fn proofread_for(keyboard: Keyboard, variant: Size) -> Job {
  right_lines = slips.clean_lines(variant)
  var lines = copy right_lines, corrections = List<Correction>()
  for row, slip in slips_for(variant) {
    draft = slips.draft(slip else continue, variant, row)
    lines[row] = "{draft.before}{draft.wrong}{draft.after}".lines()[row]
    right_line = letters_of(right_lines[row])
    corrections.push(Correction { row, right_line, instruction: draft.instruction })
  }

  Job {
    instruction: "Proofread this memo.",
    subject: slips.memo_for(variant).subject,
    start: Buffer(letters_of(lines.join("\n")), 0, keyboard),
    target: letters_of(right_lines.join("\n")),
    corrections,
  }
}

// The slip on each line, if it has one.
fn slips_for(variant: Size) -> List<Slip?> {
  (visit, memo) = (variant / memos.memos.size, variant % memos.memos.size)

  // These stay within a line. The two mumbles look alike to her, so they share a place.
  var kinds: List<Slip> = [
    :filler,
    :doubled_word,
    :doubled_letter,
    :missing_letter,
    :missing_period,
    :small_letter,
    :opener,
    :aside,
    if (visit + memo) % 2 == 0 { :early_mumble } else { :late_mumble },
  ]
  var for_memo = random.new(memo), for_visit = random.new(variant + memos.memos.size)
  for_memo.shuffle(edit kinds)

  var placed = List<Slip?>.filled(memos.lines_per_memo, none)
  for at in 0..slips_per_memo { placed[at] = kinds[(visit * kind_step + at) % kinds.size] }
  for_visit.shuffle(edit placed)
  placed
}
