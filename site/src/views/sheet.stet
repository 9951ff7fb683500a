// Draws a buffer, with its caret, its selection and the proofreader's marks.
import ../display/marks { Piece }
import ../rules/buffer { Buffer }
import ../rules/job { Job }
import ../rules/places

// The children are laid over the text, whose characters are each 1ch wide and 1lh high.
pub view Sheet(job: Job, buffer: Buffer, children: view()) {
  // The size goes by the job, so that nothing shifts as she edits, unless she outgrows it.
  live widths = line_widths(job.start)

  columns = (@widths + line_widths(buffer)).max() else 0

  <div class="sheet">
    <div
      class="lines"
      style.min-height="{@widths.size}lh"
      style.--columns={columns}
      style.--caret-column={buffer.caret - places.line_start(buffer.text, buffer.caret)}
    >
      for i, piece in marks.pieces(buffer, job) key i { <Marked piece={piece}/> }
      children()
    </div>
  </div>
}

view Marked(piece: Piece) {
  if piece.missing is some(missing) {
    <ins data-missing={label_for(missing)}></ins>
  }
  if piece.has_caret { <span class="caret"></span> }
  <span
    class.selected={piece.is_selected}
    class.wrong={piece.is_wrong}
    class.break={piece.text == "\n"}
  >
    {piece.text}
  </span>
}

fn line_widths(buffer: Buffer) -> List<Int> {
  buffer.text.split_where(letter => letter == '\n').map(line => line.size)
}

fn label_for(missing: Str) -> Text {
  short = if missing.size > 16 { "{missing.first_bytes(15)}…" } else { "{missing}" }
  short.replace("\n", "↵").replace(" ", "␣")
}
