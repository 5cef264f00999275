// The comments that came with a lens from its file.

// Each ends with a line feed. They're kept as bytes, since they may be in any encoding, and every
// step of undo shares them.
pub type Comments { pub readonly text: Frozen<List<u8>> }

pub fn Comments.new(take text: List<u8> = []) -> Comments { Comments { text: Frozen.of(text) } }
