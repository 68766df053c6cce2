// Small pieces that several screens share.
import widgets/toasts
import ../agreement { Share }
import ../doubts { Doubt }
import ../proposal { homeless }

const tone_count = 8

// The number in the class that gives a menu its color. Tone 0 is gray.
pub fn tone(menu: Size) -> Int {
  if menu == homeless { 0 } else { (menu - 1) % tone_count + 1 }
}

pub fn percent_text(percent: Int?) -> Text { percent.map(it => "{it}%") else "–" }

pub view Explanation(doubt: Doubt, menu_names: [Text]) {
  if doubt.pulls.is_empty() { "Not drawn to any group" }
  for index, pull in doubt.pulls {
    if index == 0 { "Drawn to " } else { " and " }
    <bdi>{menu_names[pull.menu]}</bdi> " ({percent_text(pull.agreement.percent())})"
  }
  "."
  if doubt.set_aside.part > 0 {
    " Set aside by {doubt.set_aside.part} of {doubt.set_aside.whole}."
  }
}

// Tells someone that their step was taken back, and what that means for them.
pub fn report_unsaved(consequence: Str) {
  toasts.show(
    "{consequence} This browser's storage is full or turned off.",
    kind: :error,
    duration: 10s,
  )
}
