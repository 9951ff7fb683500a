// A slow search that knows nothing about direct routes. It tries its keys in every order, anywhere
// in the text, to see whether the real search's narrower view ever costs it a better route.
import ./buffer { Buffer }
import ./job { Job }
import ./keys { Keystroke }

// Besides `keys`, it may type whichever letter the target has at the caret.
pub fn can_be_done(job: Job, keys: [Keystroke], budget: Int) -> Bool {
  var seen = Set<Buffer>(), layer: List<Buffer> = [job.start]
  for spent in 1..=budget {
    var next_layer = List<Buffer>()
    for buffer in layer {
      var choices = keys.list()
      if job.target.get(buffer.from()) is some(letter) { choices.push(:letter(letter)) }
      for key in choices {
        next = buffer.after(key)
        if next.text == job.target { return true }

        // Each missing letter takes a keystroke of its own.
        if not seen.add(next) or spent + missing_letters(next.text, job.target) > budget {
          continue
        }

        next_layer.push(next)
      }
    }

    layer = next_layer
  }

  false
}

// How many of the target's letters lie outside its longest common subsequence with the text.
fn missing_letters(text: [Char], target: [Char]) -> Int {
  head = text.common_prefix(target).size
  tail = text[head..].common_suffix(target[head..]).size
  wanted = target[head..target.size - tail]
  var lengths = List.filled(wanted.size + 1, 0)
  for letter in text[head..text.size - tail] {
    var diagonal = 0
    for at, other in wanted {
      longest = if letter == other { diagonal + 1 } else { max(lengths[at], lengths[at + 1]) }
      diagonal = replace(edit lengths[at + 1], longest)
    }
  }

  wanted.size - lengths[wanted.size]
}
