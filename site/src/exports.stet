// The results as text, to take to other tools.
import csv
import ./agreement { Tally }
import ./pair_list
import ./piles { Piles }
import ./proposal { first_menu, homeless, menu_name }
import ./study { Study }

pub fn outline(menus: Piles, topics: [Text]) -> Text {
  var sections = List<Text>()
  for menu in first_menu..menus.all.size { sections.push(section(menus, menu, topics)) }
  if not menus.all[homeless].cards.is_empty() { sections.push(section(menus, homeless, topics)) }
  sections.join("\n")
}

fn section(menus: Piles, menu: Size, topics: [Text]) -> Text {
  "{menu_name(menus, menu)}\n" + menus.all[menu].cards.map(card => "- {topics[card]}\n").join("")
}

pub fn pairs_csv(study: Study) -> Text {
  topics = study.brief.topics
  var sheet = csv.Writer.for_people(',')
  sheet.write_row(["First topic", "Second topic", "Put together", "Placed both"])
  for row in pair_list.pair_rows(Tally(study.sorts, topics.size), topics) {
    sheet.write_row([topics[row.a], topics[row.b], "{row.together}", "{row.placed}"])
  }

  // Excel needs this mark to read the file as UTF-8.
  "\u{feff}{sheet.take_text()}"
}
