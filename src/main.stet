// contest-submit FOLDER
import cli
import io
import ./batch
import ./folder

// Checks a folder of contest entries.
data Options { folder: cli.File }

Options is cli.Cli { folder as "FOLDER" }

fn main() -> u8 {
  options = cli.read<Options>("contest-submit") catch e { return cli.report(e) }
  path = options.folder.path()
  listing = io.list_names(path) catch e { return io.report(2, "contest-submit: {e}") }
  if batch.check_all(path, folder.names_to_submit(listing)) { 0 } else { 1 }
}
