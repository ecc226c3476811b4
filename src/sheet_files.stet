// Saves or prints a single sheet's worksheet and key, which must never go to one file.
import file_details { resolve_link }
import io
import unix { FileInfo }
import ./key
import ./page { Paper }
import ./refusal { Refusal }
import ./sheet { Sheet }
import ./worksheet

// The worksheet is printed if there's no `out`. The key goes first, so that a failed run doesn't
// leave a new worksheet without its key.
pub fn save(made: Sheet, paper: Paper, out: Path?, key_file: Path?) {
  if key_file is some(path) { save_key(made, paper, path, out) }
  io.save_or_print(out, add => add(worksheet.draw(made, paper)))
}

fn save_key(made: Sheet, paper: Paper, path: Path, out: Path?) {
  clash: Refusal = if out is none { :key_is_standard_output } else { :key_is_out_file }
  if is_worksheet_file(path, out) { fail clash }

  io.save_or_print(path, add => add(key.draw(made, paper)))

  // Some names only prove to be one new file once it's there, as on a disk that ignores case.
  if is_worksheet_file(path, out) {
    io.remove(resolve_link(path))
    fail clash
  }
}

fn is_worksheet_file(path: Path, out: Path?) -> Bool {
  // The shell may have sent a printed worksheet to a file.
  named = out else return io.is_same_file(path, "/dev/stdout")
  io.is_same_file(path, named) or is_same_new_file(path, named)
}

// Whether saving to either path would make the same file. A path that can't be followed would make
// none, and its save will say why.
fn is_same_new_file(first: Path, second: Path) -> Bool {
  {
    if io.stat(first) is not none { return false }
    (a, b) = (resolve_link(first), resolve_link(second))

    // `is_within` would match two names in a missing folder, where nothing can be saved. The limits
    // list only the file, so opening its parent is the way to see whether that's there.
    if FileInfo.open_parent(a, :read) is not :ok(_) { return false }

    // Paths have no `==`, but two are the same if each is within the other.
    io.is_within(a, b) and io.is_within(b, a)
  } catch _ {
    false
  }
}
