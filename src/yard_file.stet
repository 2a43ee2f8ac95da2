// Where the yard sheet is kept, and when that file may be replaced.
import io
import system
import ./kept_file { KeptFile, longest_wait }
import ./yard_sheet

pub table Refusal | reason: Str {
  other_file      | "holds something else, so it was left alone. Move it, and save again"
  other_lists     | "wouldn't match the lists, which someone else has just changed"
}

// The lists' name, with .txt in place of a final .csv or else added.
pub fn path_beside(lists: system.Setting) -> Path {
  name = lists.path_text().lower_ascii()
  if not name.ends_with(".csv") { return "{lists}.txt" }

  // `with_extension` takes this for a hidden file that has no extension.
  if name == ".csv" or name.ends_with("/.csv") { return "{lists.parent_folder()}/.txt" }
  "{lists.with_extension("txt") else panic("it ends in a name")}"
}

// Replaces the sheet all at once, for lists that have just been saved. The student never chose this
// file, so it may be something else of theirs, even the herd file.
pub fn save(path: Path, text: Str, lists: KeptFile) {
  claim never uses files except [io.update, io.read]
  claim before io.update(updated) { updated == path }
  claim if succeeds { io.update returned _ }

  io.update(path, wait: longest_wait, found => {
    if found is some(current) and not current.is_empty() and not yard_sheet.is_sheet(current) {
      fail Refusal.other_file
    }

    // This is asked during the sheet's turn, so that a slow save can't replace a later one's sheet.
    if not lists.is_unchanged() { fail Refusal.other_lists }
    copy text.bytes
  })
}
