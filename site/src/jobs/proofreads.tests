import ../rules/advice { Lesson, advise }
import ../rules/correction { lines_of }
import ../rules/helpers { attempted }
import ../rules/places { text_of }

// Enough for each memo to go through all of its mixtures of slips twice.
const variants = 16 * 18

test "the first proofread has three slips, and says what each is" {
  job = proofread_for(:windows, 0)
  expect job.subject == "The printer"
  expect text_of(job.start.text) == """
    The upstairs upstairs printer is working again.
    Please avoid feeding it sticky labels. (Or so I am told.)
    As I said, twice: The engineer says it has suffered enough.
    Spare paper is stacked behind reception.
    """
  expect job.corrections.map(it => "{it.row} {it.instruction}")
    == ["0 One “upstairs” is plenty.", "1 Cut the muttered aside.", "2 Cut the weary opening."]
}

test "each has three slips of different kinds, on different lines, and begins at the top" {
  for variant in 0..variants {
    job = proofread_for(:windows, variant)
    (wrong, right) = (lines_of(job.start.text), lines_of(job.target))
    expect wrong.size == 4 and right.size == 4 and job.start.caret == 0
    expect job.corrections.size == 3 and attempted(job, []).corrections_made() == 0
    expect job.corrections.map(it => it.row) == [0, 1, 2, 3].filter(row => wrong[row] != right[row])
    expect Set.of(slips_for(variant).filter_map(slip => slip)).size == 3
    expect Set.of(job.corrections.map(it => copy it.instruction)).size == 3
    expect proofread_for(:mac, variant) == Job { ..job, start: Buffer(job.start.text, 0, :mac) }
  }
}

test "all ten kinds that stay within a line turn up, on every line" {
  var placed = Set<(Size, Slip)>()
  for variant in 0..variants {
    for row, slip in slips_for(variant) { placed.add((row, slip else continue)) }
  }

  expect placed.size == 4 * 10
}

test "any 16 in a row have all 16 memos, and one that comes back has none of the same slips" {
  subjects = List.filled_by(variants + 16, variant => proofread_for(:windows, variant).subject)
  for variant in 0..variants {
    expect Set.of(subjects[variant..variant + 16]).size == 16
    again = slips_for(variant + 16)
    expect slips_for(variant).all(slip => slip is none or not again.has(slip))
  }
}

test "in any order, each leg mends its own line and no other" {
  order = each([0, 1, 2], [0, 2, 1], [1, 0, 2], [1, 2, 0], [2, 0, 1], [2, 1, 0])
  for variant in 0..variants {
    job = proofread_for(:windows, variant)
    corrections = order.map(at => copy job.corrections[at])
    for at, leg in (Job { ..job, corrections }).legs() {
      var lines = lines_of(leg.from)
      lines[corrections[at].row] = corrections[at].right_line
      expect lines_of(leg.to) == lines
    }
  }
}

test "a saving allows for retyping the end of the line above, which is still first in the tie" {
  // An aside is followed by an opener. If its line had to stay whole, the saving would be 6.
  found = advise(proofread_for(:mac, 141), [], 100) else panic("every proofread has a route")
  expect found.lessons.has(Lesson { shortcut: :select_line_end, saving: 5 })
}
