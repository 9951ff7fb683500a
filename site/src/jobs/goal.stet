// What a single change is set for: one shortcut, and what she has to go with it.
import ../rules/keys { Keystroke }
import ../rules/shortcut { Shortcut, keystrokes_of }

pub type Goal {
  pub readonly shortcut: Shortcut,
  // The keys of the other shortcuts that she uses, which this one is measured against.
  pub readonly other_keys: List<Keystroke>,
  pub readonly set_aside: List<Shortcut>,
}

pub fn Goal.new(shortcut: Shortcut, known: [Shortcut], set_aside: [Shortcut]) -> Goal {
  // A shortcut that's set aside gets no job, and no other's is measured with it.
  proved require every other in set_aside { other != shortcut and not known.has(other) }
  claim result.shortcut == shortcut and result.set_aside == set_aside
  claim every key: Keystroke {
    result.other_keys.has(key)
      == any other in known { other != shortcut and other.keystroke == key }
  }

  Goal { shortcut, other_keys: keystrokes_of(known.filter(other => other != shortcut)), set_aside }
}
