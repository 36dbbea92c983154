// The record of the entries that the contest has confirmed, kept beside their folder.
import io
import json { Json }
import system { Setting }
import ./entries { Entry, Key }

pub data Record { file: Text, key: Key, confirmed_at: Moment }

data ManifestFile { contest_id: Text, confirmed: List<Record> }
ManifestFile is Json { is_saved = true }

// While this exists, no other run can open the same folder's manifest.
pub type Manifest {
  path: Path,
  contest_id: Text,
  pub readonly records: List<Record>,
  lock: io.Lock,
}

pub type OpenError =
  | in_use
  | damaged(path: Text, reason: json.Error)
  | other_contest(path: Text, new_id: Text)

pub OpenError is Shown {
  fn text(self) -> LogLine {
    match self {
      :in_use => "another run is submitting this folder"
      :damaged(path, reason) => "the manifest {path} is damaged: {reason}"
      :other_contest(path, new_id) => {
        advice: LogLine =
          "For a new contest, move it away. Otherwise set its contest_id to {new_id}"
        "the manifest {path} is for another CONTEST_URL. {advice}"
      }
    }
  }
}

// The name comes from the folder's real path, so "photos", "photos/", "." and a link to the folder
// all find the same manifest.
fn path_beside(folder: Setting) -> Path {
  real_path = io.real_path("{folder}")
  name = real_path.cut_last('/').1 else panic("a real path is absolute")
  parent = folder.join_path("..")
  "{parent}/{name}.manifest.json"
}

// Only a missing manifest counts as empty. Starting afresh after any other failure would upload
// confirmed entries again.
pub fn Manifest.open(folder: Setting, contest_id: Str) -> Manifest {
  // The lock is on the folder, since each save replaces the manifest's file.
  lock = io.lock("{folder}", wait: 0s) catch io.Error { reason: :busy, .. } {
    fail OpenError.in_use
  }

  path = path_beside(folder)
  source = io.read(path) catch io.Error { reason: :missing, .. } {
    return Manifest { path, contest_id, records: [], lock }
  }

  saved = json.decode_saved<ManifestFile>(source) catch e {
    fail OpenError.damaged(path.display(), e)
  }

  // Otherwise one contest's confirmations would pass for another's, which would get no entries.
  if saved.contest_id != contest_id { fail OpenError.other_contest(path.display(), contest_id) }

  // The last run may have ended before its save was durable, and this one is about to rely on it.
  io.sync_parent(path)
  Manifest { path, contest_id, records: saved.confirmed, lock }
}

pub fn Manifest.find_by_key(self, key: Str) -> read Record? {
  @records.first_where(record => record.key == key)
}

pub fn Manifest.has_file(self, name: Str) -> Bool { @records.any(record => record.file == name) }

// The save is atomic and durable, so a crash leaves the manifest with or without this entry.
pub fn Manifest.add(edit self, entry: Entry) {
  claim @records.size == old @records.size + 1 and @records[..@records.size - 1] == old @records
  claim @records.last() is some(added) and added.key == entry.key and added.file == entry.name

  @records.push(Record { file: entry.name, key: entry.key, confirmed_at: Clock.now() })
  encoded = json.encode(ManifestFile { contest_id: @contest_id, confirmed: @records })
  io.save(@path, "{json.pretty(encoded)}\n")
}
