// Small pieces that several screens share.
import widgets/toasts
import ../agreement { Share }
import ../doubts { Doubt }
import ../proposal { homeless }

const tone_count = 8

// The number in the class that gives a menu its color. Tone 0 is gray.
pub fn tone(menu: Size) -> Int {
  if menu == homeless { 0 } else { (menu - 1) % tone_count + 1 }
}

pub fn percent_text(percent: Int?) -> Text { percent.map(it => "{it}%") else "–" }

pub fn explain(doubt: Doubt, menu_names: [Text]) -> Text {
  pulls = doubt.pulls.map(it => "{menu_names[it.menu]} ({percent_text(it.agreement.percent())})")
  drawn = if pulls.is_empty() {
    "Not drawn to any group."
  } else {
    "Drawn to {pulls.join(" and ")}."
  }

  if doubt.set_aside.part == 0 { return drawn }
  "{drawn} Set aside by {doubt.set_aside.part} of {doubt.set_aside.whole}."
}

// Tells someone that their step was taken back, and what that means for them.
pub fn report_unsaved(consequence: Str) {
  toasts.show(
    "{consequence} This browser's storage is full or turned off.",
    kind: :error,
    duration: 10s,
  )
}
