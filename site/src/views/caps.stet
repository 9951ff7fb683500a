// Draws keys as the caps on a keyboard.
import ../display/chords { chord_for }
import ../display/runs { runs_of }
import ../rules/keys { Keyboard, Keystroke }
import ../rules/shortcut { Shortcut }

view Caps(caps: [Text]) {
  <span class="caps">
    for i, cap in caps key i { <kbd>{cap}</kbd>" " }
  </span>
}

pub view ShortcutCaps(shortcut: Shortcut, keyboard: Keyboard) {
  <Caps caps={chord_for(shortcut.keystroke, keyboard).caps(keyboard)}/>
}

// A whole route, of which the first `played` keystrokes are lit.
pub view Tape(route: [Keystroke], played: Int, keyboard: Keyboard) {
  <ol class="tape">
    for run in runs_of(route, keyboard) {
      <li class.waiting={played <= run.start} class.typing={run.is_typing}>
        <Caps caps={run.caps}/>
        if run.count > 1 and not run.is_typing { <b>"×{run.count}"</b> }
      </li>
    }
  </ol>
}
