// These tests run the real main against a fake contest, on a simulated disk, network and clock.
import codec
import file_details
import io
import json
import multipart
import sha256
import tasks
import server/scenarios {
  CommandResult, FakeResponse, PeerRequest, Peers, main_host, peer_address, power_loss, read_file,
  remove_file, run_command, set_disk_fault, set_peer, start_command, wait, write_file,
}

with scenarios

// ## The fake contest

data Upload {
  title: Text,
  category: Text,
  statement: Text,
  file_name: Text,
  media_type: Text,
  content: List<u8>,
}

data Form { content_type: Text?, body: List<u8> }

fn form_in(request: PeerRequest) -> Form {
  body = request.binary_body else copy request.body.bytes
  Form { content_type: request.header("content-type"), body }
}

fn read_upload(sent: Form) -> Upload {
  form = multipart.read_with_files(sent.content_type, sent.body)
  file = form.file("file") else panic("an upload has no file")
  Upload {
    title: form.fields.get("title") else "",
    category: form.fields.get("category") else "",
    statement: form.fields.get("statement") else panic("an upload has no statement"),
    file_name: file.header.client_file_name,
    media_type: file.header.client_content_type,
    content: file.content,
  }
}

// The key as README.md describes it, worked out from what arrived.
fn Upload.key(self) -> Text {
  fields = [@title, @category, @statement].map(field => "{field.size}:{field}").join("")
  codec.hex(sha256.sha256(concat([fields, @content])))
}

shared type FakeContest {
  entered: Map<Text, Upload> = Map(),  // One for each key.
  received: List<Upload> = [],         // Including repeats.
  arrivals: List<Moment> = [],
  forms: Map<(Text, Text), Form> = Map(),  // The first that came with each key and file name.
  // These replace the next replies, though the entries are entered.
  mishaps: List<FakeResponse> = [],
}

FakeContest is Peers {
  fn respond(edit self, request: PeerRequest) -> FakeResponse {
    expect request.route == ["POST", "entries"]
    if request.header("authorization") != "Bearer placeholder-token" {
      return FakeResponse { status: 401, body: "" }
    }

    key = request.header("idempotency-key") else panic("an upload has no key")
    form = form_in(request)
    upload = read_upload(form) catch e { panic("an upload can't be read: {e}") }
    expect not upload.title.is_blank() and not upload.category.is_blank()
    expect key == upload.key()

    // A server may compare a repeat with the first request, whichever run it comes from.
    expect @forms.get_or_insert((key, upload.file_name), form) == form

    @received.push(upload)
    @arrivals.push(request.at)
    if upload.category == "cats" {
      return FakeResponse { status: 422, body: "no such\ncategory\n" }
    }

    status = if @entered.has(key) { 200 } else { 201 }
    @entered[key] = upload
    if @mishaps.is_empty() { FakeResponse { status } } else { @mishaps.remove(0) }
  }
}

with Peers = FakeContest {}

fn entered_titles() -> List<Text> { Peers.entered.values().map(upload => upload.title).sorted() }

// ## Running the tool

fn write_entry(name: Str, title: Str) {
  write_file("photos/{name}", "pixels of {name}")
  write_file(
    "photos/{name}.json",
    "\{\"title\": \"{title}\", \"category\": \"nature\", \"statement\": \"About {title}.\"\}",
  )
}

// The names of the files that the manifest has.
fn recorded_files(folder: Str = "photos") -> List<Text> {
  saved = json.parse(read_file("{folder}.manifest.json") else return [])
  saved.at("confirmed").items().map(record => record.at("file").text())
}

// Runs a story on a machine whose folder, photos, has two good entries.
fn with_two_entries(story: fn()) {
  variables: [Str] = [
    "CONTEST_URL={peer_address("contest")}/entries",
    "CONTEST_TOKEN=placeholder-token",
  ]
  scenarios.run(main, autostart: false, settings: variables, () => {
    write_entry("a.jpg", "Dawn")
    write_entry("b.png", "Dusk")
    story()
  })
}

// ## Uploading

test "each entry arrives whole, with its metadata" (content: List<u8>) {
  with_two_entries(() => {
    write_file("photos/a.jpg", content)
    expect run_command("photos")
      == CommandResult { stdout: "a.jpg: confirmed\nb.png: confirmed\nConfirmed: 2 of 2.\n" }
    expect Peers.received == [
      Upload {
        title: "Dawn",
        category: "nature",
        statement: "About Dawn.",
        file_name: "a.jpg",
        media_type: "image/jpeg",
        content,
      },
      Upload {
        title: "Dusk",
        category: "nature",
        statement: "About Dusk.",
        file_name: "b.png",
        media_type: "image/png",
        content: "pixels of b.png".bytes,
      },
    ]
  })
}

test "metadata arrives as it was written" (text: Text) {
  with_two_entries(() => {
    fields: List<Text> = ["{text}title", " category\r\n{text}", "{text}\n--\r{text}"]
    [title, category, statement] = fields.map(field => json.quote(field)) else panic("there are 3")
    write_file(
      "photos/a.jpg.json",
      "\{\"title\": {title}, \"category\": {category}, \"statement\": {statement}\}",
    )
    expect run_command("photos").exit_code == 0
    upload = Peers.received[0]
    expect [upload.title, upload.category, upload.statement] == fields
  })
}

test "whatever isn't a whole entry is reported, and never sent" {
  with_two_entries(() => {
    write_entry("c.jpg", "")
    write_file("photos/d.jpg", "pixels")
    write_file("photos/d.jpg.json", `{"title": "Noon"}`)
    write_file("photos/drafts/g.jpg", "pixels")
    write_file("photos/e\n.jpg", "pixels")
    write_file("photos/f.jpg.json", `{"title": "Night", "category": "city"}`)
    write_entry("g%22.jpg", "Fog")
    write_file("photos/.DS_Store", "")
    main_host().run_function(() => file_details.make_symlink("gone", "photos/h.jpg"))
    run = run_command("photos")
    expect run.exit_code == 1 and Peers.received.size == 2
    expect run.stdout.lines() == [
      "a.jpg: confirmed",
      "b.png: confirmed",
      "c.jpg: not sent: its metadata has no title",
      "d.jpg: not sent: its metadata has no category",
      "drafts: not sent: drafts isn't a file",
      "e\u{fffd}.jpg: not sent: there's no metadata file e\u{fffd}.jpg.json",
      "f.jpg.json: not sent: it's metadata that belongs to no entry",
      "g%22.jpg: not sent: its name can't be put in an upload, so rename it",
      "h.jpg: not sent: can't read /here/photos/h.jpg: no such file or folder",
      "Confirmed: 2 of 9.",
    ]
  })
}

test "an entry that the server refuses doesn't hold up the others" {
  with_two_entries(() => {
    write_file("photos/a.jpg.json", `{"title": "Tom", "category": "cats"}`)
    run = run_command("photos")
    expect run.exit_code == 1 and entered_titles() == ["Dusk"] and recorded_files() == ["b.png"]
    expect run.stdout.starts_with("a.jpg: refused: the server answered 422: no such category\n")
  })
}

test "once the server takes nothing, the rest are checked but not tried" {
  with_two_entries(() => {
    write_entry("c.jpg", "")
    run = run_command("CONTEST_TOKEN=wrong photos")
    expect run.exit_code == 3
    expect run.stdout.lines() == [
      "a.jpg: not confirmed: the server answered 401",
      "b.png: not tried",
      "c.jpg: not sent: its metadata has no title",
      "Confirmed: 0 of 3.",
      "Run this again to resume. An entry that's not confirmed may have arrived, so don't edit it.",
    ]
  })
}

test "a missing folder, or a bad option or setting, stops the run before any upload" {
  with_two_entries(() => {
    expect run_command("poems") == CommandResult {
      exit_code: 2,
      stderr: "contest-submit: \"poems\": no such file or folder\n",
    }

    for option in ["--timeout 0s", "--limit 0", "--limit 2147483648", "--per 0s", "--per 8785h"] {
      expect run_command("photos {option}").exit_code == 2
    }

    expect run_command("CONTEST_URL= photos")
      == CommandResult { exit_code: 2, stderr: "contest-submit: CONTEST_URL: isn't set\n" }
    expect Peers.received.is_empty()
  })
}

// ## What mustn't leave this machine

test "the token is never sent by plain http to another machine" {
  with_two_entries(() => {
    host = each(
      "contest.example",
      "192.0.2.1",
      "[2001:db8::1]",
      "localhost.example",
      "127.0.0.1.example",
    )
    run = run_command("CONTEST_URL=http://{host}/entries photos")
    expect run.exit_code == 2 and run.stdout.is_empty()
    expect run.stderr.contains("can only be sent to an https address or to this machine")
  })
}

test "a token is never saved or printed, even if it's in the address" {
  with_two_entries(() => {
    set_peer("contest", each(:ok, :down, :drop, :status(401)))
    run = run_command("CONTEST_URL={peer_address("contest")}/entries?k=placeholder-token photos")
    expect run.stdout.contains("Confirmed: ")
    saved = read_file("photos.manifest.json") else ""
    expect not (run.stdout + run.stderr + saved).contains("placeholder-token")
  })
}

// ## The manifest

test "a second run sends only what's new, however the folder is spelled" {
  with_two_entries(() => {
    expect run_command("photos").exit_code == 0
    write_entry("c.jpg", "Noon")
    run = run_command(each("photos", "photos/", "./photos/.", "/here/photos"))
    expect run.exit_code == 0 and Peers.received.size == 3
    expect run.stdout.lines() == [
      "a.jpg: already confirmed",
      "b.png: already confirmed",
      "c.jpg: confirmed",
      "Confirmed: 3 of 3.",
    ]
    expect recorded_files() == ["a.jpg", "b.png", "c.jpg"]
  })
}

test "a folder at the top of the disk has a manifest too" {
  with_two_entries(() => {
    write_album("/album", ["a"])
    expect run_command("/album").exit_code == 0 and recorded_files("/album") == ["a"]
  })
}

test "a long manifest keeps every record, whichever run added it" {
  with_two_entries(() => {
    var names: List<Text> = ["a.jpg", "b.png"]
    for round in 0..3 {
      for number in 0..6 {
        name = "été {round}-{number}.jpg"
        write_entry(name, name)
        names.push(name)
      }

      expect run_command("photos").exit_code == 0
      expect recorded_files() == names
      expect Peers.received.map(upload => upload.file_name) == names
    }
  })
}

test "a copy of an entry is sent once" {
  with_two_entries(() => {
    write_entry("c.jpg", "Dawn")
    write_file("photos/c.jpg", "pixels of a.jpg")
    expect run_command("photos").stdout
      .contains("c.jpg: already confirmed: it's the same as a.jpg\n")
    expect Peers.received.size == 2
  })
}

test "an entry that's edited after it was confirmed is held back until it's renamed" {
  with_two_entries(() => {
    expect run_command("photos").exit_code == 0
    write_entry("a.jpg", "Daybreak")
    write_file("photos/b.png", "retouched pixels")
    run = run_command("photos")
    expect run.exit_code == 1 and Peers.received.size == 2
    expect run.stdout.count("not sent: it has changed since it was confirmed") == 2

    for name in ["a.jpg", "a.jpg.json"] { remove_file("photos/{name}") }
    write_entry("c.jpg", "Daybreak")
    expect run_command("photos").stdout.contains("c.jpg: confirmed\n")
  })
}

test "if the manifest is lost, the keys still keep an entry from being entered twice" {
  with_two_entries(() => {
    expect run_command("photos").exit_code == 0
    remove_file("photos.manifest.json")
    expect run_command("photos").exit_code == 0
    expect Peers.received.size == 4 and entered_titles() == ["Dawn", "Dusk"]
  })
}

test "a damaged manifest stops the run, and is left as it is" {
  with_two_entries(() => {
    damaged = each("", `{}`, `{"confirmed": [{"file": "a.jpg", "ke`)
    write_file("photos.manifest.json", damaged)
    run = run_command("photos")
    expect run.exit_code == 2 and run.stderr.contains(" /here/photos.manifest.json is damaged")
    expect Peers.received.is_empty() and read_file("photos.manifest.json") == damaged
  })
}

test "one contest's manifest doesn't pass for another's" {
  with_two_entries(() => {
    expect run_command("photos").exit_code == 0
    elsewhere = "CONTEST_URL={peer_address("contest")}/entries?year=2028 photos"
    run = run_command(elsewhere)
    expect run.exit_code == 2 and run.stderr.contains("is for another CONTEST_URL")
    expect run.stdout.is_empty()

    // Following the message's advice for a contest that has only moved.
    saved = read_file("photos.manifest.json") else panic("there's no manifest")
    old_id = json.parse(saved).at("contest_id").text()
    new_id = run.stderr.cut_text("contest_id to ").1 else panic("there's no advice")
    write_file("photos.manifest.json", saved.replace(json.quote(old_id), new_id.trim()))
    expect run_command(elsewhere).exit_code == 0 and Peers.received.size == 2
  })
}

test "a mistyped address doesn't tie the folder to it" {
  with_two_entries(() => {
    Peers.mishaps = [FakeResponse { status: 404 }]
    expect run_command("CONTEST_URL={peer_address("contest")}/entries?yaer=2027 photos").exit_code
      == 3
    expect read_file("photos.manifest.json") is not none and recorded_files().is_empty()
    expect run_command("photos").exit_code == 0
  })
}

// ## Pacing and retries

const lost_reply = FakeResponse { status: 0 }

type SmallLimit = Int where 1 <= it <= 4
type Mishap = reply_lost | server_error | too_many
type FewMishaps = List<Mishap> where it.size <= 4

test "uploads and their retries stay under the limit" (limit: SmallLimit, mishaps: FewMishaps) {
  with_two_entries(() => {
    for name in ["c", "d", "e"] { write_entry(name, name) }
    Peers.mishaps = mishaps.map(mishap => match mishap {
      :reply_lost => lost_reply
      :server_error => FakeResponse { status: 500 }
      :too_many => FakeResponse { status: 429 }
    })

    expect run_command("photos --limit {limit} --per 10m").exit_code == 0

    arrivals = Peers.arrivals
    expect arrivals.size == 5 + mishaps.size and Peers.entered.size == 5
    for i in limit..arrivals.size { expect 10m <= arrivals[i] - arrivals[i - limit] < 11m }

    // An entry's retries come before any later entry.
    expect Peers.received.map(upload => upload.file_name).is_sorted()
  })
}

test "by default, there are at most 10 uploads in a minute" {
  with_two_entries(() => {
    for number in 0..19 { write_entry("c{number}", "c{number}") }
    (options, limit, per) = each(("", 10, 1m), ("--limit 7", 7, 1m), ("--per 1h", 10, 1h))
    expect run_command("photos {options}").exit_code == 0

    arrivals = Peers.arrivals
    expect arrivals.size == 21 and arrivals[limit - 1] - arrivals[0] < 5s
    for i in limit..arrivals.size { expect per <= arrivals[i] - arrivals[i - limit] < per + 5s }
  })
}

test "by default, an attempt may take 5 minutes" {
  with_two_entries(() => {
    (delay_ms, uploads) = each((299_000, 2), (301_000, 3))
    Peers.mishaps = [FakeResponse { delay_ms }]
    expect run_command("photos").exit_code == 0 and Peers.received.size == uploads
  })
}

test "the widest limits are accepted" {
  with_two_entries(() => {
    expect run_command("photos --limit 2147483647 --per 8784h --timeout 8784h").exit_code == 0
  })
}

test "it waits for as long as the server asks, up to a day" {
  with_two_entries(() => {
    status = each(429, 503)
    (asked, delay) = each((1h, 1h), (24h, 24h), (48h, 24h))
    Peers.mishaps = [FakeResponse { status, headers: [("retry-after", "{asked.seconds()}")] }]
    run = start_command("photos")
    expect run.wait_for_exit(delay + 1h) == 0 and run.stderr().is_empty()
    expect delay <= Peers.arrivals[1] - Peers.arrivals[0] < delay + 1m
  })
}

test "a retry sends the same entry, even if its file is saved again meanwhile" {
  with_two_entries(() => {
    Peers.mishaps = [FakeResponse { status: 503, headers: [("retry-after", "60")] }]
    run = start_command("photos")
    wait(30s)
    expect Peers.received.size == 1
    write_entry("a.jpg", "Daybreak")
    write_file("photos/a.jpg", "retouched pixels")
    expect run.wait_for_exit(2m) == 0
    expect Peers.received[1] == Peers.received[0] and entered_titles() == ["Dawn", "Dusk"]
  })
}

test "an entry whose replies are all lost isn't recorded, and the next run settles it" {
  with_two_entries(() => {
    Peers.mishaps = List.filled(5, each(lost_reply, FakeResponse { delay_ms: 31_000 }))
    run = run_command("photos --timeout 30s")
    expect run.exit_code == 3 and run.stdout.starts_with("a.jpg: not confirmed: ")
    expect recorded_files() == ["b.png"]

    expect run_command("photos").exit_code == 0
    expect recorded_files() == ["b.png", "a.jpg"] and entered_titles() == ["Dawn", "Dusk"]
  })
}

test "an entry that may have arrived isn't reported as refused" {
  with_two_entries(() => {
    Peers.mishaps = [lost_reply, FakeResponse { status: 403, body: "no entries left" }]
    run = run_command("photos")
    expect run.exit_code == 3
    expect run.stdout.starts_with(
      "a.jpg: not confirmed: the server answered 403: no entries left\n"
    )
  })
}

test "while the server is down or busy, only the first entry is tried" {
  with_two_entries(() => {
    set_peer("contest", each(:down, :status(429), :status(503)))
    run = run_command("photos")
    expect run.exit_code == 3 and run.stdout.contains("b.png: not tried\n")
    expect recorded_files().is_empty()

    set_peer("contest", :ok)
    expect run_command("photos").exit_code == 0 and entered_titles() == ["Dawn", "Dusk"]
  })
}

test "a redirect or a wrong address stops the uploads, and the redirect isn't followed" {
  with_two_entries(() => {
    status = each(301, 302, 303, 307, 308, 404, 405)
    location = "{peer_address(each("contest", "elsewhere"))}/entries"
    Peers.mishaps = [FakeResponse { status, headers: [("location", location)] }]
    run = run_command("photos")
    expect run.exit_code == 3 and run.stdout.contains("b.png: not tried\n")
    expect Peers.received.size == 1 and recorded_files().is_empty()
  })
}

test "after any other failure the run goes on, and the next run tries that entry again" {
  with_two_entries(() => {
    (status, attempts, exit_code) = each((403, 1, 1), (409, 1, 3), (408, 5, 3), (502, 5, 3))
    Peers.mishaps = List.filled(attempts, FakeResponse { status })
    expect run_command("photos").exit_code == exit_code
    expect Peers.received.size == attempts + 1 and recorded_files() == ["b.png"]

    expect run_command("photos").exit_code == 0
    expect Peers.received.size == attempts + 2 and recorded_files() == ["b.png", "a.jpg"]
  })
}

// ## Crashes and races

test "wherever a run is stopped, the next one finishes the job, and nothing is entered twice" {
  with_two_entries(() => {
    _ = simulate(() => run_command("photos"))
    wait(1m)  // The server may still be acting on a call that went wrong.

    recorded = recorded_files()
    for name in recorded {
      expect Peers.entered.values().any(upload => upload.file_name == name)
    }

    earlier_uploads = Peers.received.size
    expect run_command("photos").exit_code == 0
    expect Peers.received[earlier_uploads..].all(upload => not recorded.has(upload.file_name))
    expect entered_titles() == ["Dawn", "Dusk"] and recorded_files().sorted() == ["a.jpg", "b.png"]
  })
}

test "a rerun that's stopped forgets nothing that an earlier run recorded" {
  with_two_entries(() => {
    expect run_command("photos").exit_code == 0
    write_entry("c.jpg", "Noon")
    _ = simulate(() => run_command("photos"))
    wait(1m)
    power_loss()
    expect recorded_files().first_items(2) == ["a.jpg", "b.png"]

    expect run_command("photos").exit_code == 0
    expect Peers.received[2..].all(upload => upload.file_name == "c.jpg")
    expect entered_titles() == ["Dawn", "Dusk", "Noon"]
    expect recorded_files() == ["a.jpg", "b.png", "c.jpg"]
  })
}

test "what was reported as confirmed survives a power cut" {
  with_two_entries(() => {
    run = simulate(() => run_command("photos"))
    power_loss()
    for name in ["a.jpg", "b.png"] {
      if run.stdout.contains("{name}: confirmed") { expect recorded_files().has(name) }
    }
  })
}

type Obstacle = read_only_parent | dangling_link | full_disk

test "nothing is uploaded if it couldn't be recorded" {
  with_two_entries(() => {
    obstacle = each(Obstacle.all)
    main_host().run_function(() => match obstacle {
      :read_only_parent => file_details.chmod(".", 0b101_101_101)
      :dangling_link => file_details.make_symlink("gone", "photos.manifest.json")
      :full_disk => set_disk_fault(:full)
    })

    run = run_command("photos")
    expect Peers.received.is_empty()
    expect run.exit_code == 2 and run.stdout.is_empty()
  })
}

test "a disk that fills up during an upload stops the run after that upload" {
  with_two_entries(() => {
    Peers.mishaps = [FakeResponse { delay_ms: 10_000 }]
    run = start_command("photos")
    wait(5s)
    set_disk_fault(:full)
    expect run.wait_for_exit(1m) == 3 and Peers.received.size == 1
    expect run.stderr().contains(`"a.jpg" was confirmed, but the manifest can't be saved`)

    set_disk_fault(:ok)
    expect run_command("photos").exit_code == 0 and entered_titles() == ["Dawn", "Dusk"]
  })
}

test "a run keeps the folder to itself while it waits to upload" {
  with_two_entries(() => {
    first = start_command("photos --limit 1 --per 1h")
    wait(30m)
    expect recorded_files() == ["a.jpg"]
    expect run_command("photos").exit_code == 2
    expect first.wait_for_exit(1h) == 0 and Peers.received.size == 2
  })
}

type Upheaval = folder_replaced | folder_moved_aside | link_repointed

fn write_album(folder: Str, names: [Str]) {
  for name in names {
    write_file("{folder}/{name}", "pixels of {folder}/{name}")
    write_file("{folder}/{name}.json", `{"title": "Dawn", "category": "nature"}`)
  }
}

test "whatever becomes of the folder's name, each entry is uploaded once and stays recorded" {
  with_two_entries(() => {
    write_album("2026/album", ["b", "z"])
    write_album("2027/album", ["a", "b"])
    main_host().run_function(() => file_details.make_symlink("2027/album", "current"))
    expect run_command("2026/album").exit_code == 0

    // The change comes during the first upload, between the two, or during the second.
    Peers.mishaps = List.filled(2, FakeResponse { delay_ms: 20_000 })
    first = start_command("current --limit 1 --per 1m")
    wait(each(10s, 40s, 70s))
    upheaval = each(Upheaval.all)
    main_host().run_function(() => match upheaval {
      :folder_replaced | :folder_moved_aside => io.rename("2027/album", "2027/old")
      :link_repointed => {
        io.remove("current")
        file_details.make_symlink("2026/album", "current")
      }
    })

    if upheaval is :folder_replaced { write_album("2027/album", ["a", "b", "c"]) }
    if each(false, true) { _ = run_command(each("current", "2027/album")) }
    expect first.wait_for_exit(1h) is not none

    write_album("2027/album", ["a", "b", "c"])
    for folder in ["2026/album", "2027/album"] { expect run_command(folder).exit_code == 0 }
    expect Peers.received.size == 5 and Peers.entered.size == 5
    expect recorded_files("2026/album") == ["b", "z"]
    expect recorded_files("2027/album") == ["a", "b", "c"]
  })
}

test "a run keeps the folder to itself even if it's renamed, along with its manifest" {
  with_two_entries(() => {
    first = start_command("photos --limit 1 --per 1h")
    wait(30m)
    main_host().run_function(() => {
      io.rename("photos", "best")
      io.rename("photos.manifest.json", "best.manifest.json")
    })

    expect run_command("best").exit_code == 2
    expect first.wait_for_exit(1h) == 0 and Peers.received.size == 2
  })
}

test "of several runs at once, each entry is uploaded by only one" {
  with_two_entries(() => {
    runs = simulate(
      only: [],
      () => tasks.map(["photos", "photos/", "./photos"], name => run_command(name)),
    )
    expect runs.any(run => run.exit_code == 0) and Peers.received.size == 2
    for run in runs.filter(run => run.exit_code != 0) {
      expect run == CommandResult {
        exit_code: 2,
        stderr: "contest-submit: another run is submitting this folder\n",
      }
    }
  })
}
