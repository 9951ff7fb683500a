// A slow search that knows nothing about direct routes or blanks. It tries its keys in every order,
// anywhere in the text, and unlike the page's searches it has a clipboard.
import ./buffer { Buffer }
import ./helpers { job_of }
import ./job { Job }
import ./keys { Keystroke }

type State { buffer: Buffer, clipboard: List<Char> = [] }

fn State.after(self, key: Keystroke) -> State {
  if key == :paste and not @clipboard.is_empty() {
    return State { ..self, buffer: @buffer.replaced(@clipboard) }
  }

  is_copying = key is :cut_text | :copy_text and @buffer.has_selection()
  clipboard = if is_copying { @buffer.text[@buffer.from()..@buffer.to()] } else { @clipboard[..] }
  State { buffer: @buffer.after(key), clipboard }
}

// Besides `keys`, it may type whichever letter the target has at the caret.
pub fn brute_force_finds_route(job: Job, keys: [Keystroke], budget: Int) -> Bool {
  var seen = Set<State>(), layer: List<State> = [State { buffer: job.start }]
  for spent in 1..=budget {
    var next_layer = List<State>()
    for state in layer {
      var choices = keys.list()
      if job.target.get(state.buffer.from()) is some(letter) { choices.push(:letter(letter)) }
      for key in choices {
        next = state.after(key)
        if next.buffer.text == job.target { return true }
        if spent == budget or not seen.add(next) { continue }

        // Unless it's pasted, each missing letter takes a keystroke of its own.
        if keys.has(:paste) or spent + missing_letters(next.buffer.text, job.target) <= budget {
          next_layer.push(next)
        }
      }
    }

    layer = next_layer
  }

  false
}

// How many of the target's letters lie outside its longest common subsequence with the text.
fn missing_letters(text: [Char], target: [Char]) -> Int {
  head = text.common_prefix(target).size
  tail = text[head..].common_suffix(target[head..]).size
  wanted = target[head..target.size - tail]
  var lengths = List.filled(wanted.size + 1, 0)
  for letter in text[head..text.size - tail] {
    var diagonal = 0
    for at, other in wanted {
      longest = if letter == other { diagonal + 1 } else { max(lengths[at], lengths[at + 1]) }
      diagonal = replace(edit lengths[at + 1], longest)
    }
  }

  wanted.size - lengths[wanted.size]
}

test "it finds a route that pastes" {
  job = job_of("hear, |", "hear, hear, ")
  keys: List<Keystroke> = [:select_all, :copy_text, :paste]
  expect brute_force_finds_route(job, keys, 4) and not brute_force_finds_route(job, keys, 3)
}
