// Sets a job for a shortcut. It drafts several, measures what the shortcut would save her in each,
// and keeps the one where it saves the most.
import random
import ../rules/advice { Lesson, confirmed, estimate, is_fair, is_in_full, suggest }
import ../rules/buffer { Buffer, max_letters }
import ../rules/direct { needs_at_least }
import ../rules/job { Job }
import ../rules/keys { Keyboard, Keystroke }
import ../rules/places { letters_of }
import ../rules/shortcut { Shortcut, keystrokes_of, plain_keys, shortcuts_in }
import ../rules/toolkit { full_toolkit, is_made_of }
import ./memos
import ./slips { Draft, Slip }

// `partners` are the other shortcuts that the saving depends on, and that she doesn't use yet.
pub data Drill { job: Job, keystrokes: Size, saving: Size, partners: List<Shortcut> }

// Once she knows this many shortcuts, she has to find her own way to some of the changes.
const shortcuts_to_roam = 4

// When savings tie, a job of up to this many keystrokes goes before a longer one.
const longest_short_job = 6

// The same variant always gives the same job, so a reload doesn't change it. With some choices
// of shortcuts set aside, it may be that no draft saves anything.
pub fn drill_for(
  shortcut: Shortcut,
  known: [Shortcut],
  set_aside: [Shortcut],
  keyboard: Keyboard,
  variant: Size,
) -> Drill {
  // A shortcut that's set aside gets no job, and no other's is measured with it.
  proved require every other in set_aside { other != shortcut and not known.has(other) }

  spec jobs = drafts(shortcut, known, set_aside, keyboard, variant)
  spec keys = other_keys(shortcut, known)
  claim jobs.has(result.job) and saving_in(result.job, shortcut, keys, set_aside) == result.saving
  claim every job in jobs {
    (saving_in(job, shortcut, keys, set_aside) else 0) <= result.saving
  }

  claim every job in jobs {
    if saving_in(job, shortcut, keys, set_aside) == result.saving
        and is_short(job, keys, set_aside) {
      result.keystrokes <= 6
    }
  }

  claim is_as_promised(result, shortcut, keys, set_aside)

  (drafted, others) =
    (drafts(shortcut, known, set_aside, keyboard, variant), other_keys(shortcut, known))
  prove identical(drafted, jobs) and identical(others, keys)
  best_of(drafted, shortcut, others, set_aside) else panic("every shortcut has a recipe")
}

// She can take a route that no direct one beats with what the hint tells her, and the saving that
// the hint shows is held to the same rules as a lesson's. Neither has a shortcut that's set aside.
spec fn is_as_promised(
  drill: Drill,
  shortcut: Shortcut,
  known: [Keystroke],
  set_aside: [Shortcut],
) -> Bool {
  opaque
  lesson = Lesson { shortcut, saving: drill.saving }
  any route: List<Keystroke> {
    drill.job.is_done_by(route)
      and route.size == drill.keystrokes
      and needs_at_least(drill.job, full_toolkit(known, set_aside), route.size)
      and names_its_keys(route, shortcut, drill.partners, known)
      and (every other in set_aside {
        not route.has(other.keystroke) and not drill.partners.has(other)
      })
      and if drill.saving > 0 {
        is_fair(lesson, drill.job, known, route)
          and is_in_full(lesson, drill.job, known, route, max_letters)
      }
  }
}

// Whether a hint names each key of the route that's new to her, and no partner that isn't one.
spec fn names_its_keys(
  route: [Keystroke],
  shortcut: Shortcut,
  partners: [Shortcut],
  known: [Keystroke],
) -> Bool {
  opaque
  (every key in route {
    key is :letter(_)
      or plain_keys.has(key)
      or known.has(key)
      or key == shortcut.keystroke
      or any partner in partners { partner.keystroke == key }
  })
    and every partner in partners {
      partner != shortcut and route.has(partner.keystroke) and not known.has(partner.keystroke)
    }
}

fn partners_in(
  route: [Keystroke],
  shortcut: Shortcut,
  known: [Keystroke],
  set_aside: [Shortcut],
) -> List<Shortcut> {
  proved require is_made_of(route, full_toolkit(known, set_aside))
  claim names_its_keys(route, shortcut, result, known)

  shortcuts_in(route).filter(other => other != shortcut and not known.has(other.keystroke))
}

// What a shortcut is measured against.
fn other_keys(shortcut: Shortcut, known: [Shortcut]) -> List<Keystroke> {
  claim every key: Keystroke {
    result.has(key) == any other in known { other != shortcut and other.keystroke == key }
  }

  keystrokes_of(known.filter(other => other != shortcut))
}

fn drafts(
  shortcut: Shortcut,
  known: [Shortcut],
  set_aside: [Shortcut],
  keyboard: Keyboard,
  variant: Size,
) -> List<Job> {
  is_roaming = other_keys(shortcut, known).size >= shortcuts_to_roam and variant % 2 == 1
  candidates(shortcut, set_aside, keyboard, variant, is_roaming)
}

fn best_of(jobs: [Job], shortcut: Shortcut, known: [Keystroke], set_aside: [Shortcut]) -> Drill? {
  claim (result is none) == every job in jobs { saving_in(job, shortcut, known, set_aside) is none }
  claim if result is some(best) {
    jobs.has(best.job)
      and saving_in(best.job, shortcut, known, set_aside) == best.saving
      and every job in jobs {
        (saving_in(job, shortcut, known, set_aside) else 0) <= best.saving
      }
  }

  claim if result is some(best) {
    every job in jobs {
      if saving_in(job, shortcut, known, set_aside) == best.saving
          and is_short(job, known, set_aside) {
        best.keystrokes <= 6
      }
    }
  }

  claim if result is some(best) { is_as_promised(best, shortcut, known, set_aside) }

  // Confirming is slow, and never raises a saving, so the most promising job is tried first.
  prospects = ranked_prospects(jobs, shortcut, known, set_aside)
  var best: Drill? = none
  for at, prospect in prospects {
    invariant (best is none) == (at == 0)
    invariant if best is some(drill) { is_as_promised(drill, shortcut, known, set_aside) }
    invariant if best is some(drill) {
      jobs.has(drill.job) and saving_in(drill.job, shortcut, known, set_aside) == drill.saving
    }

    invariant every tried in prospects[..at] {
      if saving_in(tried.job, shortcut, known, set_aside) is some(measured) {
        best is some(drill) and drill.rank() <= rank_of(measured, tried.route.size)
      }
    }

    Prospect { job, route, estimated } = prospect
    if best is some(drill) and drill.rank() <= rank_of(estimated.saving, route.size) { continue }
    saving = confirmed(estimated, job, known, route).saving
    if best is some(drill) and drill.rank() <= rank_of(saving, route.size) { continue }
    best = Drill {
      job,
      keystrokes: route.size,
      saving,
      partners: partners_in(route, shortcut, known, set_aside),
    }
  }

  prove every job in jobs {
    if saving_in(job, shortcut, known, set_aside) is not none { best is not none }
  }

  prove if best is not none {
    any job in jobs { saving_in(job, shortcut, known, set_aside) is not none }
  }

  best
}

// The job with the lowest rank is the best.
fn rank_of(saving: Size, keystrokes: Size) -> (Int, Bool) {
  (-saving, keystrokes > longest_short_job)
}

fn Drill.rank(self) -> (Int, Bool) { rank_of(@saving, @keystrokes) }

// A drafted job, with the route that would be suggested and what the shortcut seems to save in it.
type Prospect { job: Job, route: List<Keystroke>, estimated: Lesson }

fn prospect_of(
  job: Job,
  shortcut: Shortcut,
  known: [Keystroke],
  set_aside: [Shortcut],
) -> Prospect? {
  route = try suggest(job, known, set_aside, max_letters)
  Prospect { job, route, estimated: estimate(shortcut, job, known, route, max_letters) }
}

// Those of equal rank stay in the order that they were drafted.
fn ranked_prospects(
  jobs: [Job],
  shortcut: Shortcut,
  known: [Keystroke],
  set_aside: [Shortcut],
) -> List<Prospect> {
  claim every prospect in result {
    jobs.has(prospect.job) and prospect_of(prospect.job, shortcut, known, set_aside) == prospect
  }

  claim every job in jobs {
    if prospect_of(job, shortcut, known, set_aside) is some(prospect) { result.has(prospect) }
  }

  var prospects = List<Prospect>()
  for at, job in jobs {
    invariant every done in jobs[..at] {
      if prospect_of(done, shortcut, known, set_aside) is some(prospect) { prospects.has(prospect) }
    }

    if prospect_of(job, shortcut, known, set_aside) is some(prospect) { prospects.push(prospect) }
  }

  prospects.sort_by(prospect => rank_of(prospect.estimated.saving, prospect.route.size))
  prospects
}

// This is 0 unless a review would recommend the shortcut to someone who used all that she knows,
// and none if there's no route to suggest.
fn saving_in(job: Job, shortcut: Shortcut, known: [Keystroke], set_aside: [Shortcut]) -> Size? {
  prospect = try prospect_of(job, shortcut, known, set_aside)
  confirmed(prospect.estimated, job, known, prospect.route).saving
}

// Whether a job takes up to six keystrokes by a direct route.
spec fn is_short(job: Job, known: [Keystroke], set_aside: [Shortcut]) -> Bool {
  not needs_at_least(job, full_toolkit(known, set_aside), 7)
}

// Where the caret begins.
type Start =
  | before_change
  | after_change
  | words_before
  | words_after
  | line_start
  | line_end
  | mid_line
  | first_line
  | last_line
  | anywhere

table recipe(shortcut: Shortcut) -> (List<Slip>, List<Start>) {
  :word_left         => ([:missing_letter, :doubled_letter], [:line_end, :words_after])
  :word_right        => ([:missing_letter, :doubled_letter], [:line_start, :words_before])
  :line_start        => ([:small_letter], [:mid_line])
  :line_end          => ([:missing_period], [:mid_line])
  :top               => ([:small_letter], [:last_line])
  :bottom            => ([:missing_period], [:first_line])
  :erase_word_left   => ([:filler, :doubled_word], [:after_change])
  :erase_word_right  => ([:filler, :doubled_word], [:before_change])
  :select_word_left  => ([:late_mumble], [:before_change])
  :select_word_right => ([:early_mumble], [:after_change])
  :select_line_start => ([:opener], [:after_change])
  :select_line_end   => ([:aside], [:before_change])
  :select_up         => ([:stray_line], [:after_change])
  :select_down       => ([:stray_line], [:before_change])
  :select_top        => ([:header], [:after_change])
  :select_bottom     => ([:footer], [:before_change])
  :select_all        => ([:rant], [:last_line])
}

// Deleting a word is as quick as selecting it, so selecting one only pays as part of a longer
// selection. For a mumble, that runs to an edge of the line. If she can't select to either edge,
// she gets an interruption instead, where it runs a line up or down.
fn needs_interruption(shortcut: Shortcut, set_aside: [Shortcut]) -> Bool {
  set_aside.has(:select_line_start) and set_aside.has(:select_line_end) and match shortcut {
    :select_word_left => not set_aside.has(:select_down)
    :select_word_right => not set_aside.has(:select_up)
    else => false
  }
}

fn candidates(
  shortcut: Shortcut,
  set_aside: [Shortcut],
  keyboard: Keyboard,
  variant: Size,
  is_roaming: Bool,
) -> List<Job> {
  (usual_kinds, usual_starts) = recipe(shortcut)
  kinds: List<Slip> = if needs_interruption(shortcut, set_aside) {
    [:interruption]
  } else {
    usual_kinds
  }

  // The first of two equal jobs is kept, so the one with more travel goes first.
  starts: List<Start> = if is_roaming { [Start.anywhere] + usual_starts } else { usual_starts }
  var rng = random.new(variant), jobs = Set<Job>()
  for start in starts {
    for slip in kinds {
      for row in variant..variant + memos.lines_per_memo {
        jobs.add(job_from(slips.draft(slip, variant, row), start, keyboard, edit rng))
      }
    }
  }

  jobs.into_list()
}

fn job_from(draft: Draft, start: Start, keyboard: Keyboard, edit rng: random.Rng) -> Job {
  text = letters_of("{draft.before}{draft.wrong}{draft.after}")
  change = draft.before.size
  caret = match start {
    :before_change => change
    :after_change => change + draft.wrong.size
    :words_before => places.word_start(text, places.word_start(text, change))
    :words_after => places.word_end(text, places.word_end(text, change))
    :line_start => places.line_start(text, change)
    :line_end => places.line_end(text, change)
    :mid_line => middle_of_line(text, change)
    :first_line => middle_of_line(text, 0)
    :last_line => middle_of_line(text, text.size)
    :anywhere => places.word_start(text, rng.below(text.size))
  }

  Job {
    instruction: draft.instruction,
    subject: draft.subject,
    start: Buffer(text, caret, keyboard),
    target: letters_of("{draft.before}{draft.right}{draft.after}"),
  }
}

// From either edge of a line, plain arrows reach the other in two keystrokes, by way of the line
// above or below. So it's in the middle that Home and End save the most.
fn middle_of_line(text: [Char], place: Int) -> Int {
  (places.line_start(text, place) + places.line_end(text, place)) / 2
}
