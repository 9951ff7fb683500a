// Tests write a buffer as text, with | for the caret and ^ for the other end of a selection.
import ./buffer { Buffer, max_letters }
import ./correction { Correction, lines_of }
import ./job { Attempt, Job }
import ./keys { Keyboard, Keystroke, typing }
import ./places { letters_of, text_of }
import ./review { Review }
import ./search { shortest_route }
import ./shortcut { Shortcut, plain_keys }

// The eight shortcuts that need Home or End on Windows keys.
pub const home_and_end: List<Shortcut> = [
  :line_start, :line_end, :top, :bottom, :select_line_start, :select_line_end, :select_top,
  :select_bottom,
]

pub fn buffer_of(marked: Str, keyboard: Keyboard = :windows) -> Buffer {
  caret = letters_of(marked).find('|') else panic("the text has no caret")
  Buffer(letters_of(marked.replace("|", "")), caret, keyboard)
}

pub fn marked(buffer: Buffer) -> Text {
  (opening, closing) = if not buffer.has_selection() {
    ("|", "")
  } else if buffer.caret < buffer.anchor {
    ("|", "^")
  } else {
    ("^", "|")
  }

  before = text_of(buffer.text[..buffer.from()])
  selected = text_of(buffer.text[buffer.from()..buffer.to()])
  "{before}{opening}{selected}{closing}{text_of(buffer.text[buffer.to()..])}"
}

pub fn held(key: Keystroke, times: Size) -> List<Keystroke> { List.filled(times, key) }

pub fn job_of(start: Str, target: Str, keyboard: Keyboard = :windows) -> Job {
  Job {
    instruction: "",
    subject: "",
    start: buffer_of(start, keyboard),
    target: letters_of(target),
  }
}

pub fn attempted(job: Job, route: [Keystroke]) -> Attempt {
  var attempt = Attempt(job)
  for key in route { attempt.press(key) }
  attempt
}

pub fn reviewed(job: Job, route: [Keystroke], set_aside: [Shortcut] = []) -> Review {
  Review.of(attempted(job, route), set_aside) else panic("those keys don't do the job")
}

// The shortest direct route that has no shortcut.
pub fn plain_route(job: Job) -> List<Keystroke> {
  shortest_route(job, plain_keys, max_letters) else panic("plain keys can do any job")
}

// It has a correction for each line that differs, and its caret begins at the top.
pub fn proofread_of(start: Str, target: Str, keyboard: Keyboard = :windows) -> Job {
  job = job_of("|{start}", target, keyboard)
  var corrections = List<Correction>()
  for row, line in lines_of(job.target) {
    if line != lines_of(job.start.text)[row] {
      corrections.push(Correction { row, right_line: line, instruction: "Mend line {row + 1}." })
    }
  }

  Job { ..job, corrections }
}

pub const printer_memo = """
  The upstairs printer is working again.
  Please avoid feeding it sticky labels.
  The engineer says it has suffered enough.
  Spare paper is stacked behind reception.
  """

pub fn printer_proofread() -> Job {
  proofread_of(
    """
      The upstairs printer is basically working again.
      Please avoid feeding it sticky labels.
      The engineer says it has suffered enough. I know, I know.
      Spare paper is stacked behind reception
      """,
    printer_memo,
  )
}

// Ways of doing the printer's proofread.
pub type Way = upward | good_habits | unbeatable | undone | spoiled | retyped

pub fn keys_for(way: Way) -> List<Keystroke> {
  basically = held(:move(:word_right), 5) + [Keystroke.erase(:word_left)]
  to_aside = held(:move(:down), 2)
  period: List<Keystroke> = [:move(:down), :letter('.')]
  downward = basically + to_aside + [Keystroke.move(:line_end)] + held(:erase(:left), 16) + period
  match way {
    :upward => held(:move(:down), 3)
      + [Keystroke.move(:line_end), :letter('.'), :move(:up), :move(:right)]
      + held(:erase(:right), 16)
      + held(:move(:up), 2)
      + held(:move(:left), 7)
      + held(:erase(:left), 10)
    :good_habits => basically
      + to_aside
      + held(:move(:word_right), 4)
      + [Keystroke.move(:left), :select(:line_end), :erase(:left)]
      + period
    :unbeatable => [
      :move(:bottom), :letter('.'), :move(:up), :select(:line_end), :letter('.'), :move(:up),
      :move(:up), :move(:word_left), :erase(:word_left),
    ]
    :undone => [Keystroke.move(:bottom), :letter('.'), :undo, :move(:top)] + downward
    :spoiled => [Keystroke.move(:down), :letter('x'), :move(:up), :move(:line_start)]
      + downward
      + [Keystroke.move(:up), :move(:up), :move(:line_start), :erase(:right)]
    :retyped => [Keystroke.select_all] + typing(text_of(printer_proofread().target))
  }
}
