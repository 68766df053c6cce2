// What participants are told about a study, and how a designer's typing becomes that.
import json { Json }
import unicode

// It takes three topics to have a choice of groups. The time to build the tree grows with the cube
// of their number, and nobody would sort more than this in one sitting.
pub const fewest_topics = 3
pub const most_topics = 120

pub type Topics = List<Text> where fewest_topics <= it.size <= most_topics and are_distinct(it)

pub data Brief { title: Text, topics: Topics }

pub Brief is Json {
  version = 2
  fn upgrade(take old: BriefV1) -> Brief {
    Brief { title: old.title, topics: told_apart(old.topics) }
  }
}

// The first release would open and save a file whose topics were blank or repeated.
data BriefV1 { title: Text, topics: TopicsV1 }
pub BriefV1 is Json

// Numbering tells any topics apart. That's only tested, so it's stated here for the upgrade's
// proof.
type TopicsV1 = List<Text>
  where fewest_topics <= it.size <= most_topics and are_distinct(numbered(it))

// Such a study may have gone on to collect sorts, so its topics are numbered rather than refused.
fn told_apart(topics: TopicsV1) -> Topics {
  claim result.size == topics.size
  claim if are_distinct(topics) { result == topics }

  if are_distinct(topics) { topics } else { numbered(topics) }
}

fn numbered(topics: [Text]) -> List<Text> {
  List.filled_by(topics.size, card => "{card + 1}. {topics[card]}")
}

// Two topics read the same if they differ only in case, in spacing or in how an accent was typed.
pub fn wording(topic: Str) -> Text { unicode.name_key(topic).words().list().join(" ") }

// Whether each card can be told from every other, and none is blank.
pub fn are_distinct(topics: [Text]) -> Bool {
  claim result == every later, topic in topics {
    wording(topic) != ""
      and every earlier in 0..later { wording(topics[earlier]) != wording(topic) }
  }

  var seen = Set<Text>()
  for topic in topics {
    words = wording(topic)
    if words == "" or not seen.add(words) { return false }
  }

  true
}

pub data TopicList { topics: List<Text> = [], repeats: List<Text> = [] }

// Reads a topic from each line. One that repeats another, in any case, is only used once.
pub fn read_topics(text: Str) -> TopicList {
  var list = TopicList {}, seen = Set<Text>()
  for line in text.lines() {
    topic = unicode.trim(line)
    if topic.is_empty() { continue }
    if seen.add(wording(topic)) { list.topics.push(topic) } else { list.repeats.push(topic) }
  }

  list
}

expect read_topics(" Maps \r\n\nCafé\nCAFÉ\nmaps")
  == TopicList { topics: ["Maps", "Café"], repeats: ["CAFÉ", "maps"] }
