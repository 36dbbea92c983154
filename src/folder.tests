test "every name is accounted for, but for hidden files and the entries' metadata" {
  expect names_to_submit([]).is_empty()
  expect names_to_submit([".DS_Store", "._a.jpg", "a.jpg", "a.jpg.json"]) == ["a.jpg"]
  expect names_to_submit(["a.jpg", "a.json", "b.jpg.json"]) == ["a.jpg", "a.json", "b.jpg.json"]
  expect names_to_submit(["a", "a.json", "a.json.json"]) == ["a", "a.json.json"]
}
