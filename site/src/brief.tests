test are_distinct {
  ["Maps", "Map", "M aps"]     => true
  ["Résumé", "Resume"]         => true
  ["A", "C", "D", "A"]         => false
  ["Zoo map", " ZOO \t map"]   => false
  ["Caf\u{e9}", "Cafe\u{301}"] => false
  ["A", ""]                    => false
  ["\u{a0} ", "A"]             => false
}

test "typed topics that differ only in spacing make one card" {
  expect read_topics("Zoo map\nZoo  map")
    == TopicList { topics: ["Zoo map"], repeats: ["Zoo  map"] }
}

test "a topic that's pasted from a web page is the same card as one that's typed" {
  expect read_topics("Zoo map\nZoo\u{a0}map\nZoo map\u{200b}\n\u{200b}").topics == ["Zoo map"]
}

fn chars_with(property: Str) -> List<Char> {
  ranges = unicode.property_ranges(property) else panic("Unicode has that property")
  var chars = List<Char>()
  for range in ranges.chunks(2) {
    for code in range[0]..=range[1] { chars.push(Char(code)) }
  }

  chars
}

test "any of Unicode's spaces reads as a space" {
  for space in chars_with("White_Space") {
    expect wording("{space}Zoo{space}{space}map{space}") == "zoo map"
  }
}

test "any of Unicode's invisible characters reads as nothing, by itself or in English" {
  for unseen in chars_with("Default_Ignorable_Code_Point") {
    expect wording("{unseen}Zo{unseen}o {unseen} map{unseen}") == "zoo map"
    expect wording("{unseen}\u{a0}{unseen}") == ""
  }
}

test "an invisible character that changes how its neighbors are drawn still counts" {
  england = "\u{1f3f4}\u{e0067}\u{e0062}\u{e0065}\u{e006e}\u{e0067}\u{e007f}"
  wales = "\u{1f3f4}\u{e0067}\u{e0062}\u{e0077}\u{e006c}\u{e0073}\u{e007f}"
  expect are_distinct([england, wales, "نامه\u{200c}ای", "نامهای"])
}

test "whatever is typed gives cards that can be told apart" (lines: List<Text>) {
  expect are_distinct(read_topics((lines + lines).join("\n")).topics)
}

test "numbering tells any topics apart" (first: Text, second: Text) {
  topics = List.filled_by(each(fewest_topics, most_topics), card => [first, second][card % 2])
  expect told_apart(topics)[..3] == ["1. {first}", "2. {second}", "3. {first}"]
}
