test "metadata is read as it's written, and the statement may be left out" {
  expect Metadata.parse(`{"title": " Dawn", "category": "nature", "statement": "Été\n"}`)
    == Metadata(" Dawn", "nature", "Été\n")
  expect Metadata.parse(`{"title": "Dawn", "category": "nature"}`) == Metadata("Dawn", "nature", "")
}

test "a title or a category that's absent, null or blank is missing" {
  blank = each("null", `""`, `" \t\n"`, `"\u00a0\u3000"`)
  expect Metadata.parse("\{\"title\": {blank}, \"category\": \"nature\"\}") fails :no_title
  expect Metadata.parse("\{\"title\": \"Dawn\", \"category\": {blank}\}") fails :no_category
  expect Metadata.parse(`{"category": "nature"}`) fails :no_title
  expect Metadata.parse(`{"title": "Dawn"}`) fails :no_category
  expect Metadata.parse(`{}`) fails :no_title_or_category
}

test "a title in any script is filled in" { expect is_filled_in(each("7", "?", "é", " 夜 ", "🌅")) }

test "metadata that might not say what was meant is refused" {
  source = each(
    "",
    "title: Dawn",
    `{"title": 7, "category": "nature"}`,
    `{"title": "Dawn", "title": "Dusk", "category": "nature"}`,
    `{"title": "Dawn", "category": "nature", "statment": "Early."}`,
  )
  expect Metadata.parse(source) fails :malformed(_)
}

// The expected key is from: printf '4:Dawn6:nature6:Early.pixels' | sha256sum
test "the key stays the same from one release to the next" {
  expect key_of("pixels", Metadata("Dawn", "nature", "Early."))
    == "a7388d2c885162830ff102817ec716cf671239b7ee349c6ca68e0029a124e114"
}

test "the key ignores the file's name and how the metadata is laid out" (content: List<u8>) {
  tidy = Metadata.parse(`{"title": "Dawn", "category": "nature", "statement": ""}`)
  untidy = Metadata.parse(`{ "category":"nature",   "title":"D\u0061wn" }`)
  expect Entry("a.jpg", content, tidy).key == Entry("b.png", content, untidy).key
}

// These run together in many ways, and some look like a length.
const pieces: List<Text> = ["1", "11", "1:", ":1", "1:1"]

test "entries that differ have different keys" {
  var keys = Set<Text>()
  for title in pieces {
    for category in pieces {
      for statement in pieces + [""] {
        for content in pieces + [""] {
          keys.add(key_of(content, Metadata(title, category, statement)))
        }
      }
    }
  }

  expect keys.size == 5 * 5 * 6 * 6
}
