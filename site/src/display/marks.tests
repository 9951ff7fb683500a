import ../jobs/proofreads { proofread_for }
import ../rules/editor { frames_of }
import ../rules/helpers { attempted, job_of, proofread_of }
import ../rules/keys { Keystroke }

fn proofread(start: Str, target: Str) -> Text { marked_up(job_of(start, target), []) }

fn marked_up(job: Job, route: [Keystroke]) -> Text {
  var shown = ""
  for piece in pieces(attempted(job, route).editor.buffer, job) {
    if piece.missing is some(missing) { shown.add("(+{missing})") }
    if piece.has_caret { shown.add("|") }
    shown.add(if piece.is_wrong { "[{piece.text}]" } else { piece.text })
  }

  shown
}

test "what has to go is struck out, and what's missing is written in" {
  expect proofread("see you| soon", "see you soon") == "see you| soon"
  expect proofread("see you soon|", "see you soon.") == "see you soon(+.)|"
  expect proofread("see| you", "See you") == "(+S)[s]ee| you"
  expect proofread("|one\nstray\ntwo", "one\ntwo") == "|one\n[stray][\n]two"
}

test "a mark covers whole words where it can" {
  expect proofread("|is apparently a joke", "is a joke") == "|is [apparently ]a joke"
  expect proofread("|feedingg it", "feeding it") == "|feeding[g] it"
}

test "a slip of her own gets its own mark, and the good text between is left alone" {
  expect proofread("x|see you soon", "see you soon.") == "[x]|see you soon(+.)"
}

test "following the marks always gives the target" (route: List<Keystroke>) {
  job = each(
    job_of("see you\nvery |very soon", "see you\nvery soon"),
    proofread_of("see you too\nvery very soon", "see you\nvery soon"),
  )
  buffer = frames_of(job.start, route)[route.size]
  found = pieces(buffer, job)
  expect found.map(piece => piece.text).join("") == text_of(buffer.text)
  expect found.count(piece => piece.has_caret) == 1
  mended =
    found.map(piece => "{piece.missing else ""}{if piece.is_wrong { "" } else { piece.text }}")
  expect mended.join("") == "see you\nvery soon"
}

fn neighbors() -> Job {
  proofread_of(
    "It works again\nplease feed it.\nThey caxn.",
    "It works again.\nPlease feed it.\nThey can.",
  )
}

test "two slips of a proofread have a mark each, and the line break between them has none" {
  expect marked_up(neighbors(), []) == "|It works again(+.)\n(+P)[p]lease feed it.\nThey ca[x]n."
}

test "they keep their marks when she splits or joins other lines" {
  expect marked_up(neighbors(), [:move(:word_right), :letter('\n')])
    == "It [\n]|works again(+.)\n(+P)[p]lease feed it.\nThey ca[x]n."
  expect marked_up(neighbors(), [:move(:down), :move(:line_end), :erase(:right)])
    == "It works again(+.)\n(+P)[p]lease feed it.(+\n)|They ca[x]n."
}

test "in every proofread, each line is marked just as it would be by itself" {
  for variant in 0..16 * 18 {
    job = proofread_for(:windows, variant)
    (wrong, right) = (lines_of(job.start.text), lines_of(job.target))
    alone = List.filled_by(4, row => proofread("|{text_of(wrong[row])}", text_of(right[row])))
    expect marked_up(job, []).replace("|", "") == alone.join("\n").replace("|", "")
    expect alone.all(line => line.bytes.count(byte => byte == '[') <= 1)
  }
}
