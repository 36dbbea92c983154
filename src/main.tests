// These tests run the real main on a simulated machine.
import server/scenarios { CommandResult, remove_file, run_command, write_file }

with scenarios

fn write_entry(name: Str, title: Str) {
  write_file("photos/{name}", "pixels of {name}")
  write_file(
    "photos/{name}.json",
    "\{\"title\": \"{title}\", \"category\": \"nature\", \"statement\": \"About {title}.\"\}",
  )
}

// Runs a story on a machine whose folder, photos, has two good entries.
fn with_two_entries(story: fn()) {
  scenarios.run(main, autostart: false, () => {
    write_entry("a.jpg", "Dawn")
    write_entry("b.png", "Dusk")
    story()
  })
}

test "whatever isn't a whole entry is reported" {
  with_two_entries(() => {
    expect run_command("photos") == CommandResult {}

    write_entry("c.jpg", "")
    write_file("photos/d.jpg", "pixels")
    write_file("photos/d.jpg.json", `{"title": "Noon"}`)
    write_file("photos/drafts/g.jpg", "pixels")
    write_file("photos/e\n.jpg", "pixels")
    write_file("photos/f.jpg.json", `{"title": "Night", "category": "city"}`)
    write_file("photos/.DS_Store", "")
    run = run_command("photos")
    expect run.exit_code == 1
    expect run.stdout.lines() == [
      "c.jpg: not sent: its metadata has no title",
      "d.jpg: not sent: its metadata has no category",
      "drafts: not sent: drafts isn't a file",
      "e\u{fffd}.jpg: not sent: there's no metadata file e\u{fffd}.jpg.json",
      "f.jpg.json: not sent: it's metadata that belongs to no entry",
    ]
  })
}

test "a folder that isn't there stops the run" {
  with_two_entries(() => {
    expect run_command("poems") == CommandResult {
      exit_code: 2,
      stderr: "contest-submit: \"poems\": no such file or folder\n",
    }
  })
}
