// What the user is asked about a file. While there's a question, every key goes to its answer.
import ./file_io { Obstacle }

pub type Question =
  | file_name(Purpose, typed: Text)
  // A save would replace this file.
  | may_replace(name: Text, Obstacle)

pub type Purpose = to_open | to_save

pub fn Question.type_text(edit self, text: Str) {
  if edit self is :file_name(_, typed) { typed.add(text) }
}

pub fn Question.backspace(edit self) {
  if edit self is :file_name(_, typed) { _ = typed.pop() }
}
