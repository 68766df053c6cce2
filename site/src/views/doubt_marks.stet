// How a topic that's in doubt is marked and explained, on Groups and on Menus.
import ../doubts { Doubt }
import ./percents { percent_text }

pub view DoubtBadge(doubt: Doubt) {
  <span class="badge" class.warning={doubt.kind == :no_home}>{doubt.kind.label}</span>
}

pub view Explanation(doubt: Doubt, menu_names: [Text]) {
  if doubt.pulls.is_empty() { "Not drawn to any group" }
  for index, pull in doubt.pulls {
    if index == 0 { "Drawn to " } else { " and " }
    <bdi>{menu_names[pull.menu]}</bdi> " ({percent_text(pull.agreement.percent())})"
  }
  "."
  if doubt.set_aside.part > 0 {
    " Set aside by {doubt.set_aside.part} of {doubt.set_aside.whole}."
  }
}
