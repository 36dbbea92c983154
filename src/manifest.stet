// The record of the entries that the contest has confirmed, kept beside their folder.
import io
import json { Json }
import ./entries { Entry, Key }
import ./folder { Location }

pub data Record { file: Text, key: Key, confirmed_at: Moment }

data ManifestFile { contest_id: Text, confirmed: List<Record> }
ManifestFile is Json { is_saved = true }

// Whether a manifest file with these contents is for this contest, and has just these records.
spec fn lists(contents: [u8], contest_id: Str, records: List<Record>) -> Bool {
  text = json.unmarked(contents)
  is_utf8(text) and json.means_as_saved(text, ManifestFile { contest_id, confirmed: records })
}

// A file that has no records isn't tied to a contest yet, since its address may have been mistyped.
spec fn gives(contents: [u8], contest_id: Str, records: List<Record>) -> Bool {
  any id: Text {
    lists(contents, id, records) and (id == contest_id or records.is_empty())
  }
}

// While this exists, no other run can open the same folder's manifest.
pub type Manifest {
  path: Path,
  contest_id: Text,
  pub readonly records: List<Record>,
  locks: (io.Lock, io.Lock),
}

pub type OpenError =
  | in_use
  | damaged(path: Text, reason: json.Error)
  | other_contest(path: Text, new_id: Text)

pub OpenError is Shown {
  fn text(self) -> LogLine {
    match self {
      :in_use => "another run is submitting this folder"
      :damaged(path, reason) => "the manifest {path} is damaged: {reason}"
      :other_contest(path, new_id) => {
        advice: LogLine =
          "For a new contest, move it away. Otherwise set its contest_id to {new_id}"
        "the manifest {path} is for another CONTEST_URL. {advice}"
      }
    }
  }
}

// The manifest's lock needs a file of its own, since each save replaces the manifest's file, and
// the user may replace the folder.
fn lock_path(location: Location) -> Path { "{location.parent}/.{location.name}.submit.lock" }

fn lock_now(path: Path) -> io.Lock {
  claim if succeeds { io.lock(path, shared: false) returned _ }

  io.lock(path, wait: 0s) catch io.Error { reason: :busy, .. } { fail OpenError.in_use }
}

// Whether it has exactly the records that its file gave, or none if there was no file.
spec fn Manifest.is_as_read(self) -> Bool {
  (any io.read(path, _) returned contents {
    path == @path and gives(contents, @contest_id, @records)
  })
    or any io.read(path, _) failed io.Error { reason: :missing, .. } {
      path == @path and @records.is_empty()
    }
}

// Only a missing manifest counts as empty. Starting afresh after any other failure would upload
// confirmed entries again.
pub fn Manifest.open(location: Location, contest_id: Str) -> Manifest {
  claim if succeeds { result.contest_id == contest_id and result.is_as_read() }

  // Whatever was saved for this contest is read back as it was, unless the disk fails.
  claim every io.read(_, _) returned contents {
    every saved: List<Record> {
      if lists(contents, contest_id, saved) {
        fails io.Error or (succeeds and result.records == saved)
      }
    }
  }

  // It has been saved once, so no upload is made that there was no way to record.
  claim if succeeds {
    any io.save(path, _, _) returned _ { path == result.path }
  }

  claim before Manifest.save(saved) { saved.is_as_read() }
  claim never uses files except [files.read, io.lock, Manifest.save]

  // The file is only read under its lock, or another run could add to it afterward.
  claim before io.read(_, _) { io.lock(lock_path(location), shared: false) returned _ }

  // The folder is locked too, in case it's renamed and another run finds it by its new name.
  locks = (lock_now(location.path), lock_now(lock_path(location)))
  path: Path = "{location.parent}/{location.name}.manifest.json"
  records = parse_records(io.read(path), path, contest_id) catch io.Error { reason: :missing, .. } {
    []
  }

  // This also makes the records durable, in case the last run ended before its own save was.
  manifest = Manifest { path, contest_id, records, locks }
  manifest.save()
  manifest
}

fn parse_records(source: [u8], path: Path, contest_id: Str) -> List<Record> {
  claim if succeeds { gives(source, contest_id, result) }
  claim every saved: List<Record> {
    if lists(source, contest_id, saved) { succeeds and result == saved }
  }

  file = json.decode_saved<ManifestFile>(source) catch e {
    fail OpenError.damaged(path.display(), e)
  }

  // Otherwise one contest's confirmations would pass for another's, which would get no entries.
  if file.contest_id != contest_id and not file.confirmed.is_empty() {
    fail OpenError.other_contest(path.display(), contest_id)
  }

  file.confirmed
}

// Whether this entry was confirmed, under any name, or another version of its file was.
pub spec fn Manifest.covers(self, entry: Entry) -> Bool {
  any record in @records { record.key == entry.key or record.file == entry.name }
}

pub fn Manifest.find_by_key(self, key: Str) -> read Record? {
  @records.first_where(record => record.key == key)
}

pub fn Manifest.has_file(self, name: Str) -> Bool { @records.any(record => record.file == name) }

pub fn Manifest.add(edit self, entry: Entry) {
  claim @records.size == old @records.size + 1 and @records[..@records.size - 1] == old @records
  claim @records.last() is some(added) and added.key == entry.key and added.file == entry.name
  claim @path == old @path and @contest_id == old @contest_id

  // It saves the manifest as it leaves it, and fails if it can't.
  claim Manifest.save.calls.size == 1
  claim every Manifest.save(saved) returned _ { saved.is_same_as(self) }
  claim every Manifest.save(saved) failed _ { saved.is_same_as(self) and fails }
  claim never uses files except [Manifest.save]

  @records.push(Record { file: entry.name, key: entry.key, confirmed_at: Clock.now() })
  @save()
}

spec fn Manifest.is_same_as(self, other: Manifest) -> Bool {
  @path == other.path and @contest_id == other.contest_id and @records == other.records
}

// The save is atomic and durable, so a crash leaves either the old records or the new ones.
fn Manifest.save(self) {
  claim before io.save(path, contents, durable) {
    path == @path and durable and lists(contents, @contest_id, @records)
  }

  claim if succeeds {
    any io.save(path, _, _) returned _ { path == @path }
  }

  claim never uses files except [io.save]

  encoded = json.encode(ManifestFile { contest_id: @contest_id, confirmed: @records })
  io.save(@path, "{json.pretty(encoded)}\n")
}
