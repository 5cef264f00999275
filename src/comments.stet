// The comments that came with a lens from its file, and where each of them is saved: at the top,
// above a row, or at the end. No edit changes their order, so edits only move the cuts between
// them.

pub type Comments {
  // Each ends with a line feed. They're kept as bytes, since they may be in any encoding, and every
  // step of undo shares them.
  pub readonly text: Frozen<List<u8>>,
  // Where in the text each row's comments begin, and last, where those at the end do.
  cuts: List<Size>,
} where cuts.size >= 1

pub fn Comments.empty(rows: Size) -> Comments {
  claim result.rows() == rows

  Comments { text: Frozen.of([]), cuts: List.filled(rows + 1, 0) }
}

pub fn Comments.new(take top: List<u8>, above_rows: [List<u8>], end: [u8]) -> Comments {
  claim result.rows() == above_rows.size

  var text = top, cuts: List<Size> = [text.size]
  for lines in above_rows {
    text.extend(lines)
    cuts.push(text.size)
  }

  text.extend(end)
  Comments { text: Frozen.of(text), cuts }
}

pub fn Comments.rows(self) -> Size { @cuts.size - 1 }

pub fn Comments.top(self) -> [u8] { @text.value[..@cuts[0]] }

pub fn Comments.above(self, row: Size) -> [u8] { @text.value[@cuts[row]..@cuts[row + 1]] }

pub fn Comments.end(self) -> [u8] { @text.value[@cuts[@rows()]..] }

// The new row has none.
pub fn Comments.with_row_after(self, row: Size) -> Comments {
  require row < @rows()

  var cuts = copy @cuts
  cuts.insert(row + 1, @cuts[row + 1])
  Comments { ..self, cuts }
}

// The row's comments pass to the next row, ahead of its own, or else to the end.
pub fn Comments.without_row(self, row: Size) -> Comments {
  require row < @rows()

  var cuts = copy @cuts
  _ = cuts.remove(row + 1)
  Comments { ..self, cuts }
}
