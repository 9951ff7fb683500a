// Tests write a buffer as text, with | for the caret and ^ for the other end of a selection.
import ./buffer { Buffer }
import ./job { Attempt, Job }
import ./keys { Keyboard, Keystroke }
import ./places { letters_of, text_of }

pub fn buffer_of(marked: Str, keyboard: Keyboard = :windows) -> Buffer {
  caret = letters_of(marked).find('|') else panic("the text has no caret")
  Buffer(letters_of(marked.replace("|", "")), caret, keyboard)
}

pub fn marked(buffer: Buffer) -> Text {
  (opening, closing) = if not buffer.has_selection() {
    ("|", "")
  } else if buffer.caret < buffer.anchor {
    ("|", "^")
  } else {
    ("^", "|")
  }

  before = text_of(buffer.text[..buffer.from()])
  selected = text_of(buffer.text[buffer.from()..buffer.to()])
  "{before}{opening}{selected}{closing}{text_of(buffer.text[buffer.to()..])}"
}

pub fn held(key: Keystroke, times: Size) -> List<Keystroke> { List.filled(times, key) }

pub fn job_of(start: Str, target: Str, keyboard: Keyboard = :windows) -> Job {
  Job {
    instruction: "",
    subject: "",
    start: buffer_of(start, keyboard),
    target: letters_of(target),
  }
}

pub fn attempted(job: Job, route: [Keystroke]) -> Attempt {
  var attempt = Attempt(job)
  for key in route { attempt.press(key) }
  attempt
}
