test are_distinct {
  ["Maps", "Map", "M aps"]     => true
  ["Résumé", "Resume"]         => true
  ["A", "C", "D", "A"]         => false
  ["Zoo map", " ZOO \t map"]   => false
  ["Caf\u{e9}", "Cafe\u{301}"] => false
  ["A", ""]                    => false
  ["\u{a0} ", "A"]             => false
}

test "typed topics that differ only in spacing make one card" {
  expect read_topics("Zoo map\nZoo  map")
    == TopicList { topics: ["Zoo map"], repeats: ["Zoo  map"] }
}

test "a topic that's pasted from a web page is the same card as one that's typed" {
  expect read_topics("Zoo map\nZoo\u{a0}map\nZoo map\u{200b}\n\u{200b}").topics == ["Zoo map"]
}

test "whatever is typed gives cards that can be told apart" (lines: List<Text>) {
  expect are_distinct(read_topics((lines + lines).join("\n")).topics)
}

test "numbering tells any topics apart" (first: Text, second: Text) {
  topics = List.filled_by(each(fewest_topics, most_topics), card => [first, second][card % 2])
  expect told_apart(topics)[..3] == ["1. {first}", "2. {second}", "3. {first}"]
}
