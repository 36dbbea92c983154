// An entry that's fit to send, and the key that the contest knows it by.
import codec
import json { Json }
import sha256 { Sha256 }

pub fn is_filled_in(text: Str) -> Bool {
  claim result == any char in text.char_list() { not char.is_space() }

  text.chars.any(char => not char.is_space())
}

pub type Metadata {
  pub readonly title: Text,
  pub readonly category: Text,
  pub readonly statement: Text,
}
  claim is_filled_in(@title) and is_filled_in(@category)

pub type MetadataError = malformed(Text) | no_title | no_category | no_title_or_category

pub MetadataError is Shown {
  fn text(self) -> Text {
    match self {
      :malformed(reason) => "its metadata can't be understood: {reason}"
      :no_title => "its metadata has no title"
      :no_category => "its metadata has no category"
      :no_title_or_category => "its metadata has no title and no category"
    }
  }
}

pub fn Metadata.new(title: Str, category: Str, statement: Str) -> Metadata {
  claim succeeds == (is_filled_in(title) and is_filled_in(category))
  claim if succeeds {
    result.title == title and result.category == category and result.statement == statement
  }

  match (is_filled_in(title), is_filled_in(category)) {
    (true, true) => Metadata { title, category, statement }
    (false, true) => fail MetadataError.no_title
    (true, false) => fail MetadataError.no_category
    (false, false) => fail MetadataError.no_title_or_category
  }
}

data MetadataFile is Json { title: Text?, category: Text?, statement: Text? }

// Whether a metadata file with these contents gives this title, category and statement.
pub spec fn states(source: [u8], metadata: Metadata) -> Bool {
  text = json.unmarked(source)
  is_utf8(text) and any file: MetadataFile {
    json.means_strictly(text, file)
      and file.title == metadata.title
      and file.category == metadata.category
      and (file.statement else "") == metadata.statement
  }
}

// An unknown name is refused, or a misspelled "statement" would be submitted as none at all.
pub fn Metadata.parse(source: [u8]) -> Metadata {
  claim if succeeds { states(source, result) }
  claim every metadata: Metadata {
    if states(source, metadata) { succeeds and result == metadata }
  }

  file = json.decode_strict<MetadataFile>(source) catch e { fail MetadataError.malformed("{e}") }
  Metadata(file.title else "", file.category else "", file.statement else "")
}

// A SHA-256 hash, in hex.
pub type Key = Text

// Each field follows its length, so text can't move from one to the next without changing the key.
spec fn framed(field: [u8]) -> [u8] { signed_decimal(field.size) + [':'] + field }

spec fn hashed_bytes(content: [u8], metadata: Metadata) -> [u8] {
  framed(metadata.title) + framed(metadata.category) + framed(metadata.statement) + content
}

// Manifests and servers remember keys, so any change here would submit old entries again.
pub fn key_of(content: [u8], metadata: Metadata) -> Key uses nothing {
  claim result == codec.hex_of(sha256.sha256_of(hashed_bytes(content, metadata)))

  var hash = Sha256.new()
  for field in [metadata.title, metadata.category, metadata.statement] {
    hash.add("{field.size}:{field}")
  }

  hash.add(content)
  codec.hex(hash.digest())
}

// So two different entries can only share a key if their hashes collide.
pub proof fn different_entries_hash_different_bytes(a: Entry, b: Entry) {
  require hashed_bytes(a.content, a.metadata) == hashed_bytes(b.content, b.metadata)
  claim a.content == b.content and a.metadata == b.metadata

  (x, y) = (a.metadata, b.metadata)
  (x3, y3) = (framed(x.statement) + a.content, framed(y.statement) + b.content)
  (x2, y2) = (framed(x.category) + x3, framed(y.category) + y3)
  frame_ends_in_one_place(x.title, x2, y.title, y2)
  frame_ends_in_one_place(x.category, x3, y.category, y3)
  frame_ends_in_one_place(x.statement, a.content, y.statement, b.content)
}

proof fn frame_ends_in_one_place(a: [u8], after_a: [u8], b: [u8], after_b: [u8]) {
  require framed(a) + after_a == framed(b) + after_b
  claim a == b and after_a == after_b
}

// This holds the file's bytes, so those that are sent are the ones that the key was made from, even
// if the file is saved again meanwhile.
pub type Entry {
  pub readonly name: Text,
  pub readonly content: List<u8>,
  pub readonly metadata: Metadata,
  pub readonly key: Key,
}
  claim @key == key_of(@content, @metadata)

pub fn Entry.new(name: Str, take content: List<u8>, take metadata: Metadata) -> Entry {
  claim result.name == name and result.content == old content and result.metadata == old metadata

  key = key_of(content, metadata)
  Entry { name, content, metadata, key }
}
