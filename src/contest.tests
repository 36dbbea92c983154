import system { FakeEnv }
import ./entries { Metadata }

const address = "https://contest.example/entries"

fn dawn() -> Entry {
  Entry("a.jpg", "pixels".bytes, Metadata("Dawn", "nature", ""))
}

// Returns what's made of an upload that ends in this way, or none if it's a confirmation.
fn setback_after(reply: web.SendResult) -> Setback? {
  server = Contest { id: "", api: web.Client { site: web.site("https://contest.example/entries") } }
  with Http = web.FakeHttp { replies: [reply] } {
    match server.upload(dawn()) {
      :confirmed => none
      :failed(found, _) => found
    }
  }
}

test "only a 2xx confirms an entry" {
  for status in 200..600 {
    expect (setback_after(web.reply(u16(status))) is none) == (status < 300)
  }
}

test "a failure is blamed on the entry or on the server" {
  for status in 300..600 {
    expected: Setback = if status < 400 or [401, 404, 405, 429, 503].has(status) {
      :unavailable
    } else if status >= 500 or [408, 409, 425].has(status) {
      :unconfirmed
    } else {
      :refused
    }

    expect (status, setback_after(web.reply(u16(status)))) == (status, expected)
  }

  expect setback_after(:timed_out) == :unconfirmed
  expect setback_after(:not_sent(:timed_out)) == :unavailable
}

// Returns how often the real client tries an upload that always ends in this way.
fn attempts_after(reply: web.SendResult) -> Int {
  var http = web.FakeHttp { replies: List.filled(6, reply) }
  with Http = edit http, Env = FakeEnv { vars: Map.of_pairs([("CONTEST_URL", address)]) } {
    _ = Contest.from_settings(WindowLimit { n: 10, per: 1m }, 1m).upload(dawn())
  }

  http.sent.size
}

test "an upload gets five attempts after no reply or the listed statuses, and otherwise one" {
  for status in 200..600 {
    is_listed = [408, 429, 500, 502, 503, 504].has(status)
    expect (status, attempts_after(web.reply(u16(status))))
      == (status, if is_listed { 5 } else { 1 })
  }

  expect attempts_after(:timed_out) == 5
  expect attempts_after(:not_sent(:timed_out)) == 5
}

test "a file's type comes from its last extension, in any case" {
  expect media_type(extension("DSC.0042.JPG")) == "image/jpeg"
  expect media_type(extension("jpg")) == "application/octet-stream"
}
