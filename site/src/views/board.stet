// A keyboard on the screen. It shows where a shortcut's caps are, and can be tapped too.
import ../display/chords { Chord, cap_of, chord_for }
import ../display/layout { Cap, chord_of, is_modifier }
import ../rules/keys { Keyboard, Keystroke }

pub view Board(
  keyboard: Keyboard,
  hinted: Keystroke?,
  pressed: Keystroke? = none,
  on.press: Keystroke,
) {
  // A modifier that's tapped stays down for one keystroke, since a pointer can't hold two caps.
  var held = Set<Text>()

  fn tap(name: Str) {
    if is_modifier(name) {
      if not @held.swap_remove(name) { @held.add(name) }
      return
    }

    chord = chord_of(name, @held)
    @held.clear()
    if chord.meaning(keyboard) is some(key) { on.press(key) }
  }

  // Preventing the mousedown leaves the focus in the editor.
  <div class="board" role="group" aria-label="On-screen keyboard" on.mousedown.prevent={}>
    for i, block in [layout.main_block(keyboard), layout.side_block(keyboard)] key i {
      <div class="block">
        for j, cap in block.flatten() key j {
          if cap.name.is_empty() {
            <span style.--width={cap.width}></span>
            continue
          }
          <button
            class="plain"
            class.wordy={cap.name == "Backspace" and keyboard == :windows}
            class.hinted={is_part_of(cap, hinted, keyboard)}
            class.pressed={is_part_of(cap, pressed, keyboard)}
            style.--width={cap.width}
            tabindex="-1"
            aria-pressed={if is_modifier(cap.name) { @held.has(cap.name) } else { none }}
            on.click={tap(cap.name)}
          >
            {cap_of(chord_of(cap.name, @held).key, keyboard)}
          </button>
        }
      </div>
    }
  </div>
}

fn is_part_of(cap: Cap, keystroke: Keystroke?, keyboard: Keyboard) -> Bool {
  chord = chord_for(keystroke else return false, keyboard)
  if cap.name == "Shift" and keystroke is some(:letter('A'..='Z')) { return true }
  chord.key.equals_no_case_ascii(cap.name) or chord.modifiers().has(cap.name)
}
