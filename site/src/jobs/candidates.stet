// Makes the jobs that a single change is chosen from. Each is a slip's draft, with a caret in it.
import random
import ../rules/buffer { Buffer }
import ../rules/job { Job }
import ../rules/keys { Keyboard }
import ../rules/places { letters_of }
import ./goal { Goal }
import ./memos
import ./slips { Draft, Slip }

// Once she knows this many shortcuts, she has to find her own way to some of the changes.
const shortcuts_to_roam = 4

// Where the caret begins.
type Start =
  | before_change
  | after_change
  | words_before
  | words_after
  | line_start
  | line_end
  | mid_line
  | first_line
  | last_line
  | anywhere

pub fn candidates(goal: Goal, keyboard: Keyboard, variant: Size) -> List<Job> {
  (kinds, usual_starts) = recipe(goal)
  is_roaming = goal.other_keys.size >= shortcuts_to_roam and variant % 2 == 1

  // The first of two equal jobs is kept, so the one with more travel goes first.
  starts: List<Start> = if is_roaming { [Start.anywhere] + usual_starts } else { usual_starts }
  var rng = random.new(variant), jobs = Set<Job>()
  for start in starts {
    for slip in kinds {
      for row in variant..variant + memos.lines_per_memo {
        jobs.add(job_from(slips.draft(slip, variant, row), start, keyboard, edit rng))
      }
    }
  }

  jobs.into_list()
}

// The slips that a shortcut gets, and where the caret begins.
fn recipe(goal: Goal) -> (List<Slip>, List<Start>) {
  // Deleting a word is as quick as selecting it, so selecting one only pays as part of a longer
  // selection. For a mumble, that runs to an edge of the line. If she can't select to either edge,
  // she gets an interruption instead, where it runs a line up or down.
  has_no_edge = goal.set_aside.has(:select_line_start) and goal.set_aside.has(:select_line_end)
  match goal.shortcut {
    :word_left => ([:missing_letter, :doubled_letter], [:line_end, :words_after])
    :word_right => ([:missing_letter, :doubled_letter], [:line_start, :words_before])
    :line_start => ([:small_letter], [:mid_line])
    :line_end => ([:missing_period], [:mid_line])
    :top => ([:small_letter], [:last_line])
    :bottom => ([:missing_period], [:first_line])
    :erase_word_left => ([:filler, :doubled_word], [:after_change])
    :erase_word_right => ([:filler, :doubled_word], [:before_change])
    :select_word_left if has_no_edge and not goal.set_aside.has(:select_down) =>
      ([:interruption], [:before_change])
    :select_word_left => ([:late_mumble], [:before_change])
    :select_word_right if has_no_edge and not goal.set_aside.has(:select_up) =>
      ([:interruption], [:after_change])
    :select_word_right => ([:early_mumble], [:after_change])
    :select_line_start => ([:opener], [:after_change])
    :select_line_end => ([:aside], [:before_change])
    :select_up => ([:stray_line], [:after_change])
    :select_down => ([:stray_line], [:before_change])
    :select_top => ([:header], [:after_change])
    :select_bottom => ([:footer], [:before_change])
    :select_all => ([:rant], [:last_line])
  }
}

fn job_from(draft: Draft, start: Start, keyboard: Keyboard, edit rng: random.Rng) -> Job {
  text = letters_of("{draft.before}{draft.wrong}{draft.after}")
  change = draft.before.size
  caret = match start {
    :before_change => change
    :after_change => change + draft.wrong.size
    :words_before => places.word_start(text, places.word_start(text, change))
    :words_after => places.word_end(text, places.word_end(text, change))
    :line_start => places.line_start(text, change)
    :line_end => places.line_end(text, change)
    :mid_line => middle_of_line(text, change)
    :first_line => middle_of_line(text, 0)
    :last_line => middle_of_line(text, text.size)
    :anywhere => places.word_start(text, rng.below(text.size))
  }

  Job {
    instruction: draft.instruction,
    subject: draft.subject,
    start: Buffer(text, caret, keyboard),
    target: letters_of("{draft.before}{draft.right}{draft.after}"),
  }
}

// From either edge of a line, plain arrows reach the other in two keystrokes, by way of the line
// above or below. So it's in the middle that Home and End save the most.
fn middle_of_line(text: [Char], place: Int) -> Int {
  (places.line_start(text, place) + places.line_end(text, place)) / 2
}
