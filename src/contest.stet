// The contest's server, which takes one entry in each upload.
import codec
import multipart
import random
import rate_limit { WindowLimit }
import settings
import sha256
import web
import ./entries { Entry, Key }

// `id` is a hash of the address, which can be saved even if the address has a token in it.
pub type Contest { pub readonly id: Text, api: web.Client }

// Every attempt has the entry's key, so it's safe to repeat one that may have arrived.
const retry = web.Retry {
  max_attempts: 5,
  statuses: [408, 429, 500, 502, 503, 504],
  first_delay: 2s,
  max_delay: 30s,
  time_limit: forever,  // Without this, a Retry-After of an hour would end the run.
  keep_last_response: true,
}

// Each attempt at an upload counts toward `max_rate`, and may take as long as `timeout`.
pub fn Contest.from_settings(max_rate: WindowLimit, timeout: Duration) -> Contest {
  url = settings.url("CONTEST_URL") else fail settings.invalid("CONTEST_URL", "isn't set")
  auth = if settings.has("CONTEST_TOKEN") {
    web.bearer_from_env("CONTEST_TOKEN", url)
  } else {
    none
  }

  Contest {
    id: codec.hex(sha256.sha256(url)),
    api: web.Client { site: web.site(url), auth, timeout, retry, max_rate },
  }
}

pub type Answer = confirmed | failed(Setback, reason: Text)

pub type Setback =
  | refused      // The server won't take this entry as it is.
  | unconfirmed  // The entry may or may not have arrived.
  | unavailable  // The same, and no other entry would do better just now.

// The file's name has characters that a form can't carry.
pub data UnsendableName {}

// A server may only take a key for a repeat if the body is the same too, so a form's boundary comes
// from the key and not from chance. The key is a hash of the entry, which therefore won't contain
// it.
type BoundarySource { rng: random.Rng }

fn BoundarySource.new(key: Key) -> BoundarySource {
  seed = key.first_bytes(15).parse_digits(16) else panic("a key is in hex")
  BoundarySource { rng: random.new(seed) }
}

BoundarySource is Random {
  fn below(edit self, n: Int) -> Int { @rng.below(max(n, 1)) }
  fn bytes(edit self, n: Int) -> List<u8> { @rng.bytes(n) }
}

spec fn are_parts_of(parts: [multipart.Part], entry: Entry) -> Bool {
  parts is [
    :field("title", title),
    :field("category", category),
    :field("statement", statement),
    :file("file", name, _, content),
  ]
    and title == entry.metadata.title
    and category == entry.metadata.category
    and statement == entry.metadata.statement
    and name == entry.name
    and content == entry.content
}

pub fn Contest.upload(self, entry: Entry) -> Answer fails UnsendableName {
  claim before web.Client.send(_, _, call) { call.headers == [("idempotency-key", entry.key)] }

  // The form holds the bytes and the metadata that the key was made from, and nothing else.
  claim before multipart.encode(parts) { are_parts_of(parts, entry) }
  claim before web.Client.send(_, _, call) {
    call.method == "POST" and any multipart.encode(_) returned form {
      call.body is :bytes(content_type, body)
        and content_type == form.content_type
        and body == form.body
    }
  }

  claim never uses network except [web.Client.send]

  // It makes one call, which the client may retry, unless the form can't be encoded.
  claim web.Client.send.calls.size <= 1
  claim web.Client.send called or multipart.encode failed

  claim if succeeds and result is :confirmed {
    any web.Http.send(_, _, _) returned :ok(sent) {
      sent.status() is some(status) and 200 <= status < 300
    }
  }

  form = with Random = BoundarySource(entry.key) {
    multipart.encode([
      :field("title", entry.metadata.title),
      :field("category", entry.metadata.category),
      :field("statement", entry.metadata.statement),
      :file("file", entry.name, media_type(extension(entry.name)), entry.content),
    ]) catch _ {
      fail UnsendableName {}
    }
  }

  call = web.Request {
    method: "POST",
    headers: [("idempotency-key", entry.key)],
    body: :bytes(form.content_type, form.body),
    truncate_body: true,
  }

  sent = @api.send("/", call)
  if sent.status() is some(200..=299) { :confirmed } else { :failed(setback(sent), explain(sent)) }
}

// Only a failure that can't be the entry's fault is :unavailable. Otherwise one bad entry could
// stop every run before it reached the others.
fn setback(sent: web.SendResult) -> Setback {
  match sent {
    :not_sent(_) | :invalid(_) | :canceled(_) => :unavailable
    :lost(_) | :timed_out | :too_large(_, _) | :truncated(_, _) => :unconfirmed
    :response(response) => match response.status {
      300..=399 | 401 | 404 | 405 | 429 | 503 => :unavailable
      408 | 409 | 425 => :unconfirmed  // A 409 may mean that an earlier attempt is still under way.
      400..=499 if not response.maybe_duplicate => :refused
      else => :unconfirmed
    }
  }
}

const max_explanation_bytes = 200

// Includes the start of what the server said, which is how an entrant learns what to mend.
fn explain(sent: web.SendResult) -> Text {
  :response(response) = sent else return sent.describe()
  said = response.lossy_text().words().list().join(" ")
  status = "the server answered {response.status}"
  if said.is_empty() { status } else { "{status}: {said.first_bytes(max_explanation_bytes)}" }
}

fn extension(name: Str) -> Text { (name.cut_last('.').1 else "").lower_ascii() }

table media_type(extension: Str) -> Str {
  "jpg" or "jpeg" => "image/jpeg"
  "png"           => "image/png"
  "gif"           => "image/gif"
  "webp"          => "image/webp"
  "avif"          => "image/avif"
  "heic"          => "image/heic"
  "tif" or "tiff" => "image/tiff"
  "txt"           => "text/plain"
  "md"            => "text/markdown"
  "pdf"           => "application/pdf"
  "rtf"           => "application/rtf"
  "odt"           => "application/vnd.oasis.opendocument.text"
  "doc"           => "application/msword"
  "docx"          => "application/vnd.openxmlformats-officedocument.wordprocessingml.document"
  else            => "application/octet-stream"
}
