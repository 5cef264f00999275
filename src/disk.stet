// Opens a lens's file. No other module touches the disk.
import io
import system { FsError }
import ./lens_file { Contents, Fault }

// A file as it was when this program opened it.
pub type File { pub readonly name: Text, pub readonly contents: Contents }

pub type Failure = system(FsError) | text(Fault)

// Names come only from the user, who may keep a lens anywhere.
fn path_of(name: Str) -> Path { system.any_path(name) }

// Returns false if there's nothing there. Reading a pipe or a device might never end.
fn has_plain_file(path: Path) -> Bool {
  found = io.stat(path) else return false
  if found.kind is :folder { fail io.error(path, :is_folder) }
  if found.kind is not :file { fail io.error(path, :not_file) }
  true
}

fn read(path: Path) -> List<u8> {
  if not has_plain_file(path) { fail io.error(path, :missing) }
  io.read(path, max_bytes: lens_file.max_bytes)
}

pub fn open(name: Str) -> File {
  claim never uses files except [files.read]

  bytes = read(path_of(name)) catch e {
    if e.reason is :too_large { fail Failure.text(Fault { problem: :too_large }) }
    fail Failure.system(e.reason)
  }

  File { name, contents: lens_file.read(bytes) catch fault { fail Failure.text(fault) } }
}
