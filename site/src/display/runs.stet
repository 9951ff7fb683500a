// Folds a route into runs, so that a held arrow reads as "→ ×34" and typing reads as its text.
import ../rules/keys { Keyboard, Keystroke }
import ./chords { chord_for }

// `start` is how many keystrokes come before the run.
pub data Run { key start: Size, count: Size, caps: List<Text>, is_typing: Bool }

pub fn runs_of(route: [Keystroke], keyboard: Keyboard) -> List<Run> {
  var runs = List<Run>(), start: Size = 0
  for alike in route.chunks_by(key => if typed(key) is none { some(key) } else { none }) {
    text = alike.filter_map(typed).join("")
    is_typing = not text.is_empty()
    caps: List<Text> = if is_typing { [text] } else { chord_for(alike[0], keyboard).caps(keyboard) }
    runs.push(Run { start, count: alike.size, caps, is_typing })
    start += alike.size
  }

  runs
}

fn typed(key: Keystroke) -> Text? {
  match key {
    :letter(' ') => "␣"
    :letter(letter) if letter != '\n' => "{letter}"
    else => none
  }
}

test "repeats and typing are folded, and every keystroke is counted" {
  route: List<Keystroke> = [:move(:right), :move(:right), :move(:word_right)]
  runs = runs_of(route + keys.typing("a b\n"), :windows)
  expect runs.map(run => "{run.start} {run.caps.join("+")} {run.count}")
    == ["0 → 2", "2 Ctrl+→ 1", "3 a␣b 3", "6 Enter 1"]
}
