// contest-submit FOLDER
//
// Submits a folder of entries to the contest at CONTEST_URL, with CONTEST_TOKEN if that's set.
import cli
import client
import io
import rate_limit { WindowLimit }
import web { Http }
import ./batch { Batch, Outcome }
import ./contest { Contest }
import ./folder
import ./manifest { Manifest }

// Nothing is uploaded if its key or its name was in the manifest when the run began, or has been
// confirmed since.
claim before Contest.upload(_, entry) {
  Manifest.open returned _
    and (every Manifest.open returned opened { not opened.covers(entry) })
    and not batch.was_confirmed(entry)
}

// Every request is made by a client that has the limit from the command line.
claim before web.Client.send(api, _, _) {
  any cli.read<Options> returned options {
    api.max_rate is some(rate) and rate.n == options.limit and rate.per == options.per
  }
}

// Batch.submit's claims cover the whole program, since there's no other way to upload or to record.
claim never uses network except [Contest.upload]
claim never uses files except [files.read, Manifest.open, Manifest.add]
claim never uses Contest.upload except [Batch.submit]
claim never uses Manifest.add except [Batch.submit]

// Submits each file in FOLDER, with its metadata from FILE.json, to the contest at CONTEST_URL.
data Options {
  folder: cli.File,
  limit: UploadCount = 10,  // the most uploads that the contest allows in each period
  per: Period = 1m,         // the length of that period
  timeout: Period = 5m,     // the time that one attempt at an upload may take
}

Options is cli.Cli { folder as "FOLDER" }

// These are the widest that a WindowLimit takes.
type UploadCount = Int where 1 <= it <= 0x7fff_ffff
type Period = Duration where 0s < it <= 8784h, "must be more than 0s, and at most a year"

table Exit        | code: u8 {
  all_confirmed   | 0
  needs_attention | 1
  cannot_start    | 2
  unfinished      | 3
}

// Prints the totals and what to do next.
fn conclude(outcomes: [Outcome]) -> Exit {
  claim (result.code == 0)
    == every outcome in outcomes { outcome is :confirmed | :already_confirmed }

  confirmed = outcomes.count(outcome => outcome is :confirmed | :already_confirmed)
  Console.print("Confirmed: {confirmed} of {outcomes.size}.")
  if outcomes.any(outcome => outcome is :unconfirmed | :not_tried) {
    Console.print(
      "Run this again to resume. An entry that's not confirmed may have arrived, so don't edit it."
    )
    return :unfinished
  }

  if confirmed == outcomes.size { :all_confirmed } else { :needs_attention }
}

fn give_up(exit: Exit, message: LogLine) -> u8 { io.report(exit.code, "contest-submit: {message}") }

fn main() -> u8 {
  claim before Batch.submit_all(_, names) {
    any io.list_names returned listing { names == folder.names_to_submit(listing) }
  }

  // Unless it only prints its help, a run exits with 0 only if every entry is confirmed.
  claim if result == 0 and cli.read never failed {
    any Batch.submit_all returned outcomes {
      every outcome in outcomes { outcome is :confirmed | :already_confirmed }
    }
  }

  options = cli.read<Options>("contest-submit") catch e { return cli.report(e) }
  max_rate = WindowLimit { n: options.limit, per: options.per }
  server = Contest.from_settings(max_rate, options.timeout) catch e {
    return give_up(:cannot_start, "{e}")
  }

  location = folder.locate(options.folder.path()) catch e { return give_up(:cannot_start, "{e}") }
  listing = io.list_names(location.path) catch e { return give_up(:cannot_start, "{e}") }
  manifest = Manifest.open(location, server.id) catch e { return give_up(:cannot_start, "{e}") }

  var submissions = Batch(location.path, server, manifest)

  // Each entry's line says what went wrong, so the client needn't log it too.
  with Http = client.new_pool(quiet: true) {
    outcomes = submissions.submit_all(folder.names_to_submit(listing)) catch e {
      return give_up(
        :unfinished,
        "{e.name} was confirmed, but the manifest can't be saved: {e.cause}",
      )
    }

    conclude(outcomes).code
  }
}
