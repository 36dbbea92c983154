// Goes through a folder's entries, and reports what becomes of each.
import printf
import ./folder

// Returns whether every entry is fit to send.
pub fn check_all(path: Path, names: [Text]) -> Bool {
  var are_all_fit = true
  for name in names {
    _ = folder.read_entry(path, name) catch problem {
      Console.print(printf.replace_control_chars("{name}: not sent: {problem}"))
      are_all_fit = false
    }
  }

  are_all_fit
}
