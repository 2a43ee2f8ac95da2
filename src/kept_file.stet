// A file that's open for a whole session, during which someone else may save it too.
import io
import unix { FileInfo }

// `contents` is what the file held when this program last read or wrote it, or none if it was
// missing.
pub type KeptFile { path: Path, pub readonly contents: Frozen<List<u8>>? }

pub data ChangedElsewhere {}
pub data MissingFolder {}

// The screen is frozen while a save waits for another to finish.
pub const longest_wait = 5s

// The file may be missing, but not its folder, since it could then never be saved.
pub fn KeptFile.open(take path: Path) -> KeptFile {
  contents = io.read(path) catch io.Error { reason: :missing, .. } {
    // A path that ends in a slash is itself the folder.
    if path.display().ends_with("/") or FileInfo.open_parent(path, :read) is :failed(:missing) {
      fail MissingFolder {}
    }

    return KeptFile { path, contents: none }
  }

  KeptFile { path, contents: Frozen.of(contents) }
}

pub fn KeptFile.name(self) -> Text { "{@path.display()}" }

// Replaces the file all at once. Unless `overrides` is set, this fails if that would lose something
// that was written there by someone else.
pub fn KeptFile.save(edit self, bytes: [u8], overrides: Bool = false) {
  claim never uses files except [io.update]
  claim before io.update(path) { path == old @path }
  claim if succeeds { io.update returned _ }
  claim @path == old @path

  io.update(@path, wait: longest_wait, found => {
    if found is some(current) and not overrides and not @is_expected(current) and current != bytes {
      fail ChangedElsewhere {}
    }

    copy bytes
  })

  @contents = Frozen.of(copy bytes)
}

// Whether the file still holds what this program last read or wrote.
pub fn KeptFile.is_unchanged(self) -> Bool { @is_expected(io.read(@path)) }

fn KeptFile.is_expected(self, bytes: [u8]) -> Bool {
  @contents is some(known) and known.value == bytes
}
