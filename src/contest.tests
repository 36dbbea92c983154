import ./entries { Metadata }

// Returns what's made of an upload that ends in this way, or none if it's a confirmation.
fn setback_after(reply: web.SendResult) -> Setback? {
  server = Contest { id: "", api: web.Client { site: web.site("https://contest.example/entries") } }
  with Http = web.FakeHttp { replies: [reply] } {
    match server.upload(Entry("a.jpg", "pixels".bytes, Metadata("Dawn", "nature", ""))) {
      :confirmed => none
      :failed(found, _) => found
    }
  }
}

test "only a 2xx confirms an entry" {
  for status in 200..600 {
    expect (setback_after(web.reply(u16(status))) is none) == (status < 300)
  }
}

test "a failure is blamed on the entry or on the server" {
  for status in [400, 403, 413, 415, 422] {
    expect setback_after(web.reply(u16(status))) == :refused
  }

  for status in [408, 409, 500, 502, 504] {
    expect setback_after(web.reply(u16(status))) == :unconfirmed
  }

  for status in [302, 401, 404, 429, 503] {
    expect setback_after(web.reply(u16(status))) == :unavailable
  }

  expect setback_after(:timed_out) == :unconfirmed
  expect setback_after(:not_sent(:timed_out)) == :unavailable
}

test "a file's type comes from its last extension, in any case" {
  expect media_type(extension("DSC.0042.JPG")) == "image/jpeg"
  expect media_type(extension("jpg")) == "application/octet-stream"
}
