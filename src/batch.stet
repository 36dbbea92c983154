// Submits a folder's entries one at a time, and reports what becomes of each.
import printf
import ./contest { Contest }
import ./folder

pub table Outcome | label: Str {
  confirmed       | "confirmed"
  not_sent        | "not sent"
  refused         | "refused"
  unconfirmed     | "not confirmed"
  not_tried       | "not tried"
}

data Report { outcome: Outcome, detail: Text? = none }

pub type Batch { path: Path, server: Contest, is_server_available: Bool = true }

pub fn Batch.new(path: Path, take server: Contest) -> Batch { Batch { path, server } }

// Prints a line for each name as soon as its outcome is known.
pub fn Batch.submit_all(edit self, names: [Text]) -> List<Outcome> {
  var outcomes = List<Outcome>()
  for name in names {
    report = @submit(name)
    detail = if report.detail is some(text) { ": {text}" } else { "" }
    Console.print(printf.replace_control_chars("{name}: {report.outcome.label}{detail}"))
    outcomes.push(report.outcome)
  }

  outcomes
}

fn Batch.submit(edit self, name: Str) -> Report {
  entry = folder.read_entry(@path, name) catch problem {
    return Report { outcome: :not_sent, detail: "{problem}" }
  }

  if not @is_server_available { return Report { outcome: :not_tried } }

  answer = @server.upload(entry) catch contest.UnsendableName {} {
    return Report { outcome: :not_sent, detail: "its name can't be put in an upload, so rename it" }
  }

  match answer {
    :confirmed => Report { outcome: :confirmed }
    :failed(:refused, reason) => Report { outcome: :refused, detail: reason }
    :failed(:unconfirmed, reason) => Report { outcome: :unconfirmed, detail: reason }
    :failed(:unavailable, reason) => {
      @is_server_available = false
      Report { outcome: :unconfirmed, detail: reason }
    }
  }
}
