// The practice editor, which is a buffer with a clipboard and Undo.
import ./buffer { Buffer }
import ./keys { Keystroke }

const max_undo_steps = 500

// An edit that can be undone or redone: the key that made it, and the buffer on its far side.
type Step { key: Keystroke, buffer: Buffer }

pub type Editor {
  pub readonly buffer: Buffer,
  clipboard: List<Char> = [],
  earlier: List<Step> = [],
  undone: List<Step> = [],
}
  claim @earlier.size + @undone.size <= max_undo_steps

pub fn Editor.new(take buffer: Buffer) -> Editor { Editor { buffer } }

pub spec fn Editor.remembers(self, buffer: Buffer) -> Bool {
  buffer == @buffer
    or (any step in @earlier { step.buffer == buffer })
    or any step in @undone { step.buffer == buffer }
}

// The key whose edit Undo would take back.
pub fn Editor.key_to_undo(self) -> Keystroke? { @earlier.last()?.key }

pub fn Editor.after(take self, key: Keystroke) -> Editor {
  claim never panics
  claim terminates
  claim if key is not :paste | :undo | :redo { result.buffer == (old @buffer).after(key) }

  // Undo and Redo only lead where it has already been.
  claim every buffer: Buffer {
    if key != :paste and result.remembers(buffer) {
      (old self).remembers(buffer) or buffer == (old @buffer).after(key)
    }
  }

  var editor = self
  match key {
    :copy_text => editor.copy_selection()
    :cut_text => {
      editor.copy_selection()
      editor.change_to(editor.buffer.after(key), key)
    }
    :paste => if not editor.clipboard.is_empty() {
      editor.change_to(editor.buffer.replaced(editor.clipboard), key)
    }
    :undo => if editor.earlier.pop() is some(step) {
      editor.undone.push(Step { key: step.key, buffer: replace(edit editor.buffer, step.buffer) })
    }
    :redo => if editor.undone.pop() is some(step) {
      editor.earlier.push(Step { key: step.key, buffer: replace(edit editor.buffer, step.buffer) })
    }
    else => editor.change_to(editor.buffer.after(key), key)
  }

  editor
}

fn Editor.copy_selection(edit self) {
  if @buffer.has_selection() {
    @clipboard = @buffer.text[@buffer.from()..@buffer.to()].list()
  }
}

fn Editor.change_to(edit self, take next: Buffer, key: Keystroke) {
  previous = replace(edit @buffer, next)
  if previous.text == @buffer.text { return }
  @undone.clear()
  if @earlier.size == max_undo_steps { _ = @earlier.remove(0) }
  @earlier.push(Step { key, buffer: previous })
}

// The editor as these keys leave it. Every claim about what a route produces rests on this.
pub spec fn played(start: Buffer, keys: [Keystroke]) -> Editor {
  last = keys.last() else return Editor(start)
  played(start, keys[..keys.size - 1]).after(last)
}

// The buffer at the start, and after each keystroke.
pub fn frames_of(start: Buffer, keys: [Keystroke]) -> List<Buffer> {
  claim result.size == keys.size + 1
  claim every count, frame in result { frame == played(start, keys[..count]).buffer }

  var editor = Editor(start), frames: List<Buffer> = [start]
  for at, key in keys {
    invariant editor == played(start, keys[..at]) and frames.size == at + 1

    editor = editor.after(key)
    frames.push(editor.buffer)
  }

  frames
}
