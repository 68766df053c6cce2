// What participants are told about a study, and how a designer's typing becomes that.
import json { Json }
import unicode

// It takes three topics to have a choice of groups. The time to build the tree grows with the cube
// of their number, and nobody would sort more than this in one sitting.
pub const fewest_topics = 3
pub const most_topics = 120

pub type Topics = List<Text> where fewest_topics <= it.size <= most_topics and are_distinct(it)

pub data Brief { title: Text, topics: Topics }

pub Brief is Json {
  version = 3
  fn upgrade(take old: BriefV2) -> Brief {
    Brief { title: old.title, topics: told_apart(old.topics) }
  }
}

// The second release told topics apart by a no-break space or an invisible character.
data BriefV2 { title: Text, topics: TopicsV1 }

pub BriefV2 is Json {
  version = 2
  fn upgrade(take old: BriefV1) -> BriefV2 { BriefV2 { title: old.title, topics: old.topics } }
}

// The first release would open and save a file whose topics were blank or repeated.
data BriefV1 { title: Text, topics: TopicsV1 }
pub BriefV1 is Json

// Numbering tells any topics apart. That's only tested, so it's stated here for the upgrade's
// proof.
type TopicsV1 = List<Text>
  where fewest_topics <= it.size <= most_topics and are_distinct(numbered(it))

// Such a study may have gone on to collect sorts, so its topics are numbered rather than refused.
fn told_apart(topics: TopicsV1) -> Topics {
  claim result.size == topics.size
  claim if are_distinct(topics) { result == topics }

  if are_distinct(topics) { topics } else { numbered(topics) }
}

fn numbered(topics: [Text]) -> List<Text> {
  List.filled_by(topics.size, card => "{card + 1}. {topics[card]}")
}

// Two topics or names read the same if they differ only in case, in spacing, in how an accent was
// typed or in characters that don't show.
pub fn wording(text: Str) -> Text {
  var shown = ""
  for grapheme in unicode.graphemes(text) { shown.add(as_shown(grapheme)) }
  unicode.words(unicode.name_key(shown)).join(" ")
}

// An invisible character can change how an emoji or an Arabic letter is drawn, so it's only left
// out where it's alone, or goes with a space or with ASCII.
fn as_shown(grapheme: Str) -> Text {
  var visible = ""
  for char in grapheme.chars {
    if unicode.is_default_ignorable(char) { continue }
    if char > '\u{7f}' and not char.is_space() { return grapheme }
    visible.push_char(char)
  }

  visible
}

pub fn looks_blank(text: Str) -> Bool { wording(text) == "" }

// Whether each card can be told from every other, and none is blank.
pub fn are_distinct(topics: [Text]) -> Bool {
  claim result == every later, topic in topics {
    wording(topic) != ""
      and every earlier in 0..later { wording(topics[earlier]) != wording(topic) }
  }

  var seen = Set<Text>()
  for topic in topics {
    words = wording(topic)
    if words == "" or not seen.add(words) { return false }
  }

  true
}

pub data TopicList { topics: List<Text> = [], repeats: List<Text> = [] }

// Reads a topic from each line. One that repeats another, in any case, is only used once.
pub fn read_topics(text: Str) -> TopicList {
  var list = TopicList {}, seen = Set<Text>()
  for line in text.lines() {
    topic = unicode.trim(line)
    if looks_blank(topic) { continue }
    if seen.add(wording(topic)) { list.topics.push(topic) } else { list.repeats.push(topic) }
  }

  list
}

expect read_topics(" Maps \r\n\nCafé\nCAFÉ\nmaps")
  == TopicList { topics: ["Maps", "Café"], repeats: ["CAFÉ", "maps"] }
