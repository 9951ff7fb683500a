import ../rules/advice { Lesson, advise }
import ../rules/correction { lines_of }
import ../rules/editor { frames_of }
import ../rules/helpers { attempted, held, reviewed }
import ../rules/keys { Keystroke }
import ../rules/places { text_of }
import ../rules/shortcut { Shortcut }

// Enough for each memo to go through all of its mixtures of slips twice.
const variants = 16 * 18

test "the first proofread has three slips, and says what each is" {
  job = proofread_for(:windows, 0)
  expect job.subject == "The printer"
  expect text_of(job.start.text) == """
    The upstairs upstairs printer is working again.
    Please avoid feeding it sticky labels. (Or so I am told.)
    As I said, twice: The engineer says it has suffered enough.
    Spare paper is stacked behind reception.
    """
  expect job.corrections.map(it => "{it.row} {it.instruction}")
    == ["0 One “upstairs” is plenty.", "1 Cut the muttered aside.", "2 Cut the weary opening."]
}

test "each has three slips of different kinds, on different lines, and begins at the top" {
  for variant in 0..variants {
    job = proofread_for(:windows, variant)
    (wrong, right) = (lines_of(job.start.text), lines_of(job.target))
    expect wrong.size == 4 and right.size == 4 and job.start.caret == 0
    expect job.corrections.size == 3 and attempted(job, []).corrections_made() == 0
    expect job.corrections.map(it => it.row) == [0, 1, 2, 3].filter(row => wrong[row] != right[row])
    expect Set.of(slips_for(variant).filter_map(slip => slip)).size == 3
    expect Set.of(job.corrections.map(it => copy it.instruction)).size == 3
    expect proofread_for(:mac, variant) == Job { ..job, start: Buffer(job.start.text, 0, :mac) }
  }
}

test "all ten kinds that stay within a line turn up, on every line" {
  var placed = Set<(Size, Slip)>()
  for variant in 0..variants {
    for row, slip in slips_for(variant) { placed.add((row, slip else continue)) }
  }

  expect placed.size == 4 * 10
}

test "any 16 in a row have all 16 memos, and one that comes back has none of the same slips" {
  subjects = List.filled_by(variants + 16, variant => proofread_for(:windows, variant).subject)
  for variant in 0..variants {
    expect Set.of(subjects[variant..variant + 16]).size == 16
    again = slips_for(variant + 16)
    expect slips_for(variant).all(slip => slip is none or not again.has(slip))
  }
}

test "in any order, each leg mends its own line and no other" {
  order = each([0, 1, 2], [0, 2, 1], [1, 0, 2], [1, 2, 0], [2, 0, 1], [2, 1, 0])
  for variant in 0..variants {
    job = proofread_for(:windows, variant)
    corrections = order.map(at => copy job.corrections[at])
    for at, leg in (Job { ..job, corrections }).legs() {
      var lines = lines_of(leg.from)
      lines[corrections[at].row] = corrections[at].right_line
      expect lines_of(leg.to) == lines
    }
  }
}

test "a saving allows for retyping the end of the line above, which is still first in the tie" {
  // An aside is followed by an opener. If its line had to stay whole, the saving would be 6.
  found = advise(proofread_for(:mac, 141), [], [], 100) else panic("every proofread has a route")
  expect found.lessons.has(Lesson { shortcut: :select_line_end, saving: 5 })
}

// She fumbles and undoes it, and then retypes each wrong line in a drawn order. She retypes one of
// them twice, which unmakes it for a while.
fn drawn_route(job: Job, edit rng: random.Rng) -> List<Keystroke> {
  fumbles = List.filled_by(rng.below(4), _ => Shortcut.all[rng.below(Shortcut.all.size)].keystroke)
  var route = fumbles + held(:undo, fumbles.size), visits = copy job.corrections
  rng.shuffle(edit visits)
  visits.insert(0, copy visits[rng.below(3)])
  for correction in visits {
    route += [Keystroke.move(:top)] + held(:move(:down), correction.row)
    route += [Keystroke.select(:line_end)] + correction.right_line.map(it => Keystroke.letter(it))
  }

  route
}

// A model of the verdict's list: each correction's row and keystrokes, in the order that they were
// made for good.
fn modeled(job: Job, route: [Keystroke]) -> List<(Size, Int)> {
  texts = frames_of(job.start, route).map(frame => "\n{text_of(frame.text)}\n")
  times = job.corrections.map(correction => {
    line = "\n{text_of(correction.right_line)}\n"
    last_unmade = texts.find_last_where(text => not text.contains(line)) else panic("it's a slip")
    (last_unmade + 1, correction.row)
  })

  [first, second, third] = times.sorted() else panic("there are three")
  [(first.1, first.0), (second.1, second.0 - first.0), (third.1, route.size - second.0)]
}

test "the verdict on a drawn proofread lists what a model does, for her and for the suggestion" {
  set_time_limit(120s)
  var rng = random.new(each(0..24))
  job = proofread_for(Keyboard.all[rng.below(2)], rng.below(10_000))
  review = reviewed(job, drawn_route(job, edit rng))
  found = review.advice else panic("no shortest route retypes three lines")
  expect attempted(job, found.route).is_done() and found.lessons.all(lesson => lesson.saving >= 3)
  expect review.splits().map(it => (it.correction.row, it.hers)) == modeled(job, review.keys)
  expect review.splits().map(it => (it.correction.row, it.suggested else -1))
    == modeled(job, found.route)
}
