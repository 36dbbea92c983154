// These tests look at the order of a batch's calls to the network and the disk.
import rate_limit { WindowLimit }
import system { FakeDisk, FakeEnv }
import web { Http }

const names: List<Text> = ["a.jpg", "b.jpg", "c.jpg"]

fn disk_with_entries() -> FakeDisk {
  var disk = FakeDisk.new()
  for name in names {
    disk.write_file("photos/{name}", "pixels of {name}")
    disk.write_file("photos/{name}.json", `{"title": "Dawn", "category": "nature"}`)
  }

  disk
}

with Fs, Disk, FileInfo, FileControl = disk_with_entries(),
  Http = web.FakeHttp {},
  Env = FakeEnv { vars: Map.of_pairs([("CONTEST_URL", "https://contest.example/entries")]) }

fn submit_photos() -> List<Outcome> {
  server = Contest.from_settings(WindowLimit { n: 10, per: 1m }, 1m)
  manifest = Manifest.open(folder.locate("photos"), server.id)
  var batch = Batch("photos", server, manifest)
  batch.submit_all(names)
}

table Reply | status: u16? {
  created   | 201
  rejected  | 422
  broken    | 500
  silent    | none
}

fn confirmations() -> Int {
  Http.send.calls.count(call => call.result is some(:ok(sent)) and sent.status() == 201)
}

// Disk.publish is the step of a save that puts the new manifest in place. The first save comes
// before any upload, and has no records.
test "the server's confirmation always comes before the manifest's record" (replies: List<Reply>) {
  Http.replies =
    replies.map(reply => if reply.status is some(status) { web.reply(status) } else { :timed_out })
  outcomes = submit_photos()

  expect before Disk.publish(_, _, _) {
    if Disk.publish called {
      last Http.send returned :ok(sent)
        and sent.status() == 201
        and confirmations() == Disk.publish.calls.size
    } else {
      Http.send never called
    }
  }

  // Each confirmation is saved before the next upload, so a crash can forget at most one.
  expect before Http.send(_, _, _) { Disk.publish.calls.size == 1 + confirmations() }
  expect Disk.publish.calls.size == 1 + confirmations()
  expect outcomes.count(outcome => outcome is :confirmed) == confirmations()
}

// The first release saved this. The id is the SHA-256 of the address, and the key is a.jpg's.
const first_release_manifest = """
  \{
    "contest_id": "dbce4a99c82095c9b974aa1060763765d60e8c5d284b87b5abeca972d742d790",
    "confirmed": [
      \{
        "file": "a.jpg",
        "key": "d0a3ea2e5e63186f310f9bf4e0fd715f8374860840ceb022faaaa07b38d9dddf",
        "confirmed_at": "2027-01-05T09:30:27.173519Z"
      \}
    ]
  \}
  """

test "a manifest from an earlier release is still obeyed" {
  Fs.write_file("photos.manifest.json", first_release_manifest)
  Http.replies = [web.reply(201), web.reply(201)]
  expect submit_photos() == [:already_confirmed, :confirmed, :confirmed]
  expect Http.sent.size == 2
}

test "a manifest that can't be read isn't taken for an empty one" {
  Fs.write_file("photos.manifest.json", first_release_manifest)
  Fs.denied = ["photos.manifest.json"]
  expect submit_photos() fails io.Error { reason: :denied, .. }
  expect Http.sent.is_empty()
}
