// A made-up study, so that there's something to explore before anyone has sorted.
import ./brief { Brief }
import ./sorting { Sort, Turn }
import ./study { Study }

table Topic    | label: Str {
  access       | "Accessibility"
  adopt        | "Adopt an animal"
  passes       | "Annual passes"
  conservation | "Conservation projects"
  tickets      | "Day tickets"
  parking      | "Directions and parking"
  donate       | "Donate"
  feeding      | "Feeding times"
  gifts        | "Gift cards"
  groups       | "Group rates"
  jobs         | "Jobs"
  keeper       | "Keeper for a day"
  webcams      | "Live webcams"
  animals      | "Meet the animals"
  arrivals     | "New arrivals"
  hours        | "Opening hours"
  schools      | "School trips"
  studbooks    | "Studbooks"
  camp         | "Summer camp"
  teachers     | "Teacher resources"
  volunteer    | "Volunteer"
  weddings     | "Weddings"
  map          | "Zoo map"
}

// Each paragraph has a participant's name, and then a line for each of their columns.
const written_sorts: Str = embed "example.txt"

pub fn example_brief() -> Brief {
  Brief { title: "Harbor Zoo website", topics: Topic.all.map(it => "{it.label}") }
}

pub fn example_study() -> Study {
  var study = Study(example_brief())
  for paragraph in written_sorts.split_text("\n\n") { study.add_sort(read_sort(paragraph)) }
  study
}

const example_sorts: List<Sort> = example_study().sorts

pub fn is_made_up(sort: Sort) -> Bool { example_sorts.has(sort) }

fn read_sort(paragraph: Str) -> Sort {
  lines = paragraph.lines()
  var turn = Turn(lines[0], Topic.all.size, 0)
  for line in lines[1..] {
    (name, some(words)) = line.cut(':') else panic("a column has a name and its cards")
    column = turn.piles.all.size
    turn.change(:add_column)
    turn.change(:rename(column, name))
    for word in words.words() {
      topic = Topic.from_name(word) else panic("each word is a topic")
      turn.change(:move(Int(topic), column, Topic.all.size))
    }
  }

  turn.to_sort()
}
