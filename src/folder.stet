// The entrant's folder, in which the metadata of each file NAME is in NAME.json.
import io
import system
import ./entries { Entry, Metadata, MetadataError }

const metadata_suffix = ".json"

// Where the folder really is. A run finds this once, so "photos", "photos/", "." and a link to the
// folder are all the same place, and the run stays there even if that link is repointed.
pub type Location { pub readonly path: Path, pub readonly parent: Path, pub readonly name: Text }

pub fn locate(given: Path) -> Location {
  real_path = io.real_path(given)
  (above, some(name)) = real_path.cut_last('/') else panic("a real path is absolute")

  // These only respell the path that the user gave, and the limits still apply to them.
  parent = system.any_path(if above.is_empty() { "/" } else { above })
  Location { path: system.any_path(real_path), parent, name }
}

// Why a name in the folder isn't an entry that can be sent.
pub type Problem =
  | no_metadata(expected_name: Text)
  | no_entry
  | not_a_file(name: Text)
  | unreadable(io.Error)
  | bad_metadata(MetadataError)

pub Problem is Shown {
  fn text(self) -> Text {
    match self {
      :no_metadata(expected_name) => "there's no metadata file {expected_name}"
      :no_entry => "it's metadata that belongs to no entry"
      :not_a_file(name) => "{name} isn't a file"
      :unreadable(failure) => "can't read {failure.unquoted()}"
      :bad_metadata(failure) => failure.text()
    }
  }
}

// Returns the names that a run has to account for. Only hidden files and the entries' own metadata
// are left out, so that anything that was meant as an entry is either sent or reported.
pub fn names_to_submit(listing: [Text]) -> List<Text> {
  claim every name in result { listing.has(name) and not name.starts_with(".") }
  claim every name in listing {
    result.has(name) or name.starts_with(".") or name.ends_with(".json")
  }

  visible = listing.filter(name => not name.starts_with("."))
  files = visible.filter(name => not name.ends_with(metadata_suffix))
  their_metadata = Set.of(files.map(name => name + metadata_suffix))
  visible.filter(name => not their_metadata.has(name))
}

pub fn read_entry(folder: Path, name: Str) -> Entry {
  // An entry is made from the file of that name, and from that file's own metadata.
  claim if succeeds {
    result.name == name
      and (any read_regular_file(from, file) returned content {
        from == folder and file == name and content == result.content
      })
      and any read_regular_file(from, file) returned source {
        from == folder and file == name + ".json" and entries.states(source, result.metadata)
      }
  }

  // A file that can't be sent may be of any size, so none is read until its metadata is accepted.
  claim before io.read(path, _) {
    path == path_in(folder, name + ".json") or Metadata.parse returned _
  }

  if name.ends_with(metadata_suffix) { fail Problem.no_entry }

  refuse_non_file(folder, name)  // So that a subfolder isn't reported as lacking metadata.
  metadata_name = "{name}{metadata_suffix}"
  source = read_regular_file(folder, metadata_name) catch Problem.unreadable(io.Error {
    reason: :missing,
    ..,
  }) {
    fail Problem.no_metadata(metadata_name)
  }

  metadata = Metadata.parse(source) catch e { fail Problem.bad_metadata(e) }
  Entry(name, read_regular_file(folder, name), metadata)
}

// Since the name is data, the path can't be used if it's a link that leads out of the folder.
fn path_in(folder: Path, name: Str) -> Path { "{folder}/{name}" }

// It looks before it reads, since reading a named pipe would wait forever.
fn read_regular_file(folder: Path, name: Str) -> List<u8> {
  claim if succeeds {
    any io.read(from, _) returned content { from == path_in(folder, name) and content == result }
  }

  claim before io.read(from, _) { from == path_in(folder, name) }

  refuse_non_file(folder, name)
  io.read(path_in(folder, name)) catch e { fail Problem.unreadable(e) }
}

fn refuse_non_file(folder: Path, name: Str) {
  path = path_in(folder, name)
  stat = io.stat(path) catch e { fail Problem.unreadable(e) }
  found = stat else fail Problem.unreadable(io.error(path, :missing))
  if found.kind is not :file { fail Problem.not_a_file(name) }
}
