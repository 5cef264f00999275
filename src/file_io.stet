// Opens and saves a lens's file. No other module touches the disk.
import file_changes { Snapshot }
import io
import system { FsError }
import ./design { Design }
import ./file_format { Fault }

// A file as it was when this program last opened or saved it.
pub type File { pub readonly name: Text, pub readonly design: Design, bytes: List<u8> }

pub type Failure = system(FsError) | text(Fault)

// Names come only from the user, who may keep a lens anywhere.
fn path_of(name: Str) -> Path { system.any_path(name) }

// Returns none if there's nothing there. A pipe or a device can't keep a lens, and may never end.
fn plain_file_at(path: Path) -> io.Stat? {
  found = try io.stat(path)
  if found.kind is :folder { fail io.error(path, :is_folder) }
  if found.kind is not :file { fail io.error(path, :not_file) }
  found
}

fn read(path: Path) -> List<u8> {
  if plain_file_at(path) is none { fail io.error(path, :missing) }
  io.read(path, max_bytes: file_format.max_bytes)
}

pub fn open(name: Str) -> File {
  claim never uses files except [files.read]

  bytes = read(path_of(name)) catch e {
    if e.reason is :too_large { fail Failure.text(Fault { problem: :too_large }) }
    fail Failure.system(e.reason)
  }

  File { name, design: file_format.read(bytes) catch fault { fail Failure.text(fault) }, bytes }
}

pub type Outcome =
  | saved(File)
  // The new file took the old one's place, and only then did the disk fail.
  | saved_unsafely(File, FsError)
  // Nothing was written, since it would have replaced a file that the user has to be asked about.
  | withheld(Obstacle)

pub type Obstacle = another_file | changed_outside

// A failure leaves every file as it was.
pub fn save(name: Str, lens: Design, current: Frozen<File>?, may_replace: Bool) -> Outcome {
  // All that's ever written is text that has been read back as this lens.
  claim never uses files except [files.read, put]
  claim before put(_, text, _, allowed) {
    allowed == may_replace and file_format.read(text) returns again and again == lens
  }

  bytes = file_format.write(lens) catch fault { fail Failure.text(fault) }
  path = path_of(name)
  before = plain_file_at(path) catch e { fail Failure.system(e.reason) }
  file = File { name, design: lens, bytes }
  obstacle = put(path, file.bytes, current, may_replace) catch e {
    if has_landed(path, before, file.bytes) { return :saved_unsafely(file, e.reason) }
    fail Failure.system(e.reason)
  }

  if obstacle is some(found) { :withheld(found) } else { :saved(file) }
}

// Returns none once the text is written.
fn put(path: Path, text: [u8], current: Frozen<File>?, may_replace: Bool) -> Obstacle? {
  // Unless `may_replace`, it only makes a new file, or replaces one with the current file's bytes.
  claim never uses files except [files.read, io.save, io.save_new, Snapshot.replace_if_unchanged]
  claim before io.save(_, bytes, _) { may_replace and bytes == text }
  claim before io.save_new(_, bytes, _) { bytes == text }
  claim before Snapshot.replace_if_unchanged(expected, _, bytes, _) {
    current is some(known) and expected.bytes == known.bytes and bytes == text
  }

  if may_replace {
    io.save(path, text)
  } else if not io.exists(path) {
    io.save_new(path, text) catch io.Error { reason: :exists, .. } { return :another_file }
  } else if current is some(known) and is_same_place(path_of(known.name), path) {
    expected = Snapshot { bytes: known.bytes }
    expected.replace_if_unchanged(path, text) catch io.Error { reason: :changed, .. } {
      return :changed_outside
    }
  } else {
    return :another_file
  }

  none
}

// If that can't be told, the user is asked.
fn is_same_place(first: Path, second: Path) -> Bool {
  (io.real_path(first) == io.real_path(second)) catch _ { false }
}

// A save ends by syncing the folder, so it can fail with the new file already in place.
fn has_landed(path: Path, before: io.Stat?, bytes: [u8]) -> Bool {
  (io.stat(path) != before and read(path) == bytes) catch _ { false }
}
