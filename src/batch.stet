// Submits a folder's entries one at a time, and reports what becomes of each.
import io
import printf
import ./contest { Contest }
import ./entries { Entry }
import ./folder
import ./manifest { Manifest }

pub table Outcome   | label: Str {
  confirmed         | "confirmed"
  already_confirmed | "already confirmed"
  not_sent          | "not sent"
  refused           | "refused"
  unconfirmed       | "not confirmed"
  not_tried         | "not tried"
}

data Report { outcome: Outcome, detail: Text? = none }

pub type Batch { path: Path, server: Contest, manifest: Manifest, is_server_available: Bool = true }

pub fn Batch.new(path: Path, take server: Contest, take manifest: Manifest) -> Batch {
  Batch { path, server, manifest }
}

// The run can't go on, since it couldn't record any other entry either.
pub data NotRecorded { name: Text, cause: io.Error }

// Whether the server has confirmed an upload with this entry's key or its name.
pub spec fn was_confirmed(entry: Entry) -> Bool {
  any Contest.upload(_, earlier) returned :confirmed {
    earlier.key == entry.key or earlier.name == entry.name
  }
}

spec fn has_every_confirmation(manifest: Manifest) -> Bool {
  every Contest.upload(_, entry) returned answer {
    if answer is :confirmed {
      any record in manifest.records { record.key == entry.key and record.file == entry.name }
    }
  }
}

// Prints a line for each name as soon as its outcome is known.
pub fn Batch.submit_all(edit self, names: [Text]) -> List<Outcome> {
  // Nothing is uploaded that was confirmed before this batch, or earlier in it.
  claim before Contest.upload(_, entry) {
    not (old @manifest).covers(entry) and not was_confirmed(entry)
  }

  // Each name has its turn, in order, and its outcome is passed on.
  claim before Batch.submit(_, name) { names.get(Batch.submit.calls.size) == name }
  claim if succeeds {
    result.size == names.size
      and Console.print.calls.size == names.size
      and every at, call in Batch.submit.calls { call.result?.outcome == result.get(at) }
  }

  var outcomes = List<Outcome>()
  for at, name in names {
    invariant outcomes.size == at
      and Batch.submit.calls.size == at
      and Console.print.calls.size == at

    // The manifest keeps the records that it began with, and gains each new confirmation.
    invariant (old @manifest.records).is_prefix_of(@manifest.records)
    invariant has_every_confirmation(@manifest)

    report = @submit(name)
    detail = if report.detail is some(text) { ": {text}" } else { "" }
    Console.print(printf.replace_control_chars("{name}: {report.outcome.label}{detail}"))
    outcomes.push(report.outcome)
  }

  outcomes
}

fn Batch.submit(edit self, name: Str) -> Report {
  // Nothing that's in the manifest is uploaded, even after an edit, and nothing leaves it.
  claim before Contest.upload(_, entry) {
    every record in old @manifest.records { record.key != entry.key and record.file != entry.name }
  }

  claim before Contest.upload(_, _) { Contest.upload never called }
  claim @manifest.records.first_items(old @manifest.records.size) == old @manifest.records

  // An entry is added to the manifest exactly when the server has confirmed it.
  claim before Manifest.add(_, entry) { Contest.upload(_, entry) returned :confirmed }
  claim after Contest.upload(_, entry) returned :confirmed { Manifest.add(_, entry) called }
  claim has_every_confirmation(@manifest)

  // What's uploaded is what was read from the folder.
  claim before Contest.upload(_, entry) { folder.read_entry(old @path, name) returned entry }

  // An entry that's fit and new is uploaded, as long as the server is taking any.
  claim folder.read_entry(old @path, name) called
  claim after folder.read_entry returned entry {
    (old @manifest).covers(entry) or not old @is_server_available or Contest.upload(_, entry) called
  }

  claim @is_server_available
    == (old @is_server_available and not Contest.upload returned :failed(:unavailable, _))

  // What isn't fit is reported, and only an entry that's in the manifest is reported as confirmed.
  claim if folder.read_entry failed {
    succeeds and result.outcome is :not_sent and result.detail is not none
  }

  claim if Manifest.add failed { fails }
  claim if succeeds and result.outcome is :confirmed | :already_confirmed {
    any folder.read_entry returned entry {
      any record in @manifest.records { record.key == entry.key }
    }
  }

  entry = folder.read_entry(@path, name) catch problem {
    return Report { outcome: :not_sent, detail: "{problem}" }
  }

  if @manifest.find_by_key(entry.key) is some(record) {
    return Report {
      outcome: :already_confirmed,
      detail: if record.file == name { none } else { "it's the same as {record.file}" },
    }
  }

  // An edit gives an entry a new key, so the server wouldn't know it for a repeat.
  if @manifest.has_file(entry.name) {
    return Report {
      outcome: :not_sent,
      detail: "it has changed since it was confirmed. To submit it as another entry, rename it",
    }
  }

  if not @is_server_available { return Report { outcome: :not_tried } }

  answer = @server.upload(entry) catch contest.UnsendableName {} {
    return Report { outcome: :not_sent, detail: "its name can't be put in an upload, so rename it" }
  }

  match answer {
    :confirmed => {
      @manifest.add(entry) catch cause { fail NotRecorded { name, cause } }
      Report { outcome: :confirmed }
    }
    :failed(:refused, reason) => Report { outcome: :refused, detail: reason }
    :failed(:unconfirmed, reason) => Report { outcome: :unconfirmed, detail: reason }
    :failed(:unavailable, reason) => {
      @is_server_available = false
      Report { outcome: :unconfirmed, detail: reason }
    }
  }
}
