// What participants are told about a study, and how a designer's typing becomes that.
import json { Json }
import unicode

// It takes three topics to have a choice of groups. The time to build the tree grows with the cube
// of their number, and nobody would sort more than this in one sitting.
pub const fewest_topics = 3
pub const most_topics = 120

pub type Topics = List<Text> where fewest_topics <= it.size <= most_topics

pub data Brief is Json { title: Text, topics: Topics }

pub data TopicList { topics: List<Text> = [], repeats: List<Text> = [] }

// Reads a topic from each line. One that repeats another, in any case, is only used once.
pub fn read_topics(text: Str) -> TopicList {
  var list = TopicList {}, seen = Set<Text>()
  for line in text.lines() {
    topic = unicode.trim(line)
    if topic.is_empty() { continue }
    if seen.add(unicode.name_key(topic)) {
      list.topics.push(topic)
    } else {
      list.repeats.push(topic)
    }
  }

  list
}

expect read_topics(" Maps \r\n\nCafé\nCAFÉ\nmaps")
  == TopicList { topics: ["Maps", "Café"], repeats: ["CAFÉ", "maps"] }
