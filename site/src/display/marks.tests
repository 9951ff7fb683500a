import ../rules/editor { frames_of }
import ../rules/helpers { buffer_of }
import ../rules/keys { Keystroke }
import ../rules/places { letters_of }

fn proofread(start: Str, target: Str) -> Text {
  var shown = ""
  for piece in pieces(buffer_of(start), letters_of(target)) {
    if piece.missing is some(missing) { shown.add("(+{missing})") }
    if piece.has_caret { shown.add("|") }
    shown.add(if piece.is_wrong { "[{piece.text}]" } else { piece.text })
  }

  shown
}

test "what has to go is struck out, and what's missing is written in" {
  expect proofread("see you| soon", "see you soon") == "see you| soon"
  expect proofread("see you soon|", "see you soon.") == "see you soon(+.)|"
  expect proofread("see| you", "See you") == "(+S)[s]ee| you"
  expect proofread("|one\nstray\ntwo", "one\ntwo") == "|one\n[stray][\n]two"
}

test "a mark covers whole words where it can" {
  expect proofread("|is apparently a joke", "is a joke") == "|is [apparently ]a joke"
  expect proofread("|feedingg it", "feeding it") == "|feeding[g] it"
}

test "a slip of her own gets its own mark, and the good text between is left alone" {
  expect proofread("x|see you soon", "see you soon.") == "[x]|see you soon(+.)"
}

test "following the marks always gives the target" (route: List<Keystroke>) {
  buffer = frames_of(buffer_of("see you\nvery |very soon"), route)[route.size]
  found = pieces(buffer, letters_of("see you\nvery soon"))
  expect found.map(piece => piece.text).join("") == text_of(buffer.text)
  expect found.count(piece => piece.has_caret) == 1
  mended =
    found.map(piece => "{piece.missing else ""}{if piece.is_wrong { "" } else { piece.text }}")
  expect mended.join("") == "see you\nvery soon"
}
