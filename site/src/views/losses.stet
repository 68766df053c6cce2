// The questions that come before a step that could lose someone's work. Each calls `go_on` after a
// yes, or at once if there's nothing to ask.
import ../brief { Brief }
import ../example
import ../state { Question }
import ../study { Study }
import ./typed { isolated }

// Only the example is replaced unasked, and only if nobody has added to it.
pub fn ask_to_replace(study: Study, go_on: fn()) {
  if study.brief == example.example_brief() and not has_own_results(study) { return go_on() }
  await state.ask(replacing(study), go_on)
}

// These two are for a form, and `opened_on` is the study's brief when that was opened. If another
// tab has changed it since, they always ask.
pub fn ask_to_create(study: Study, opened_on: Brief, go_on: fn()) {
  if study.brief != opened_on { return await state.ask(replacing(study), go_on) }
  await ask_to_replace(study, go_on)
}

pub fn ask_to_revise(study: Study, opened_on: Brief, new_brief: Brief, go_on: fn()) {
  if study.brief != opened_on { return await state.ask(saving_over(study, new_brief), go_on) }
  if new_brief.topics == study.brief.topics or not has_own_results(study) { return go_on() }
  await state.ask(erasing_sorts(), go_on)
}

// The example's made-up sorts are nobody's work, so they're no reason to ask.
fn has_own_results(study: Study) -> Bool {
  study.menus is not none or not study.sorts.all(example.is_made_up)
}

// But a question that's asked anyway tells of all that would go, and so counts them.
fn has_any_results(study: Study) -> Bool { study.menus is not none or not study.sorts.is_empty() }

fn replacing(study: Study) -> Question {
  Question {
    title: "Replace “{isolated(study.brief.title)}”?",
    detail: "Only one study can be open at a time, so its topics, sorts and menus will be erased. To keep a copy, download it from the More menu first.",
    accept: "Replace it",
    decline: "Keep it",
    is_destructive: true,
  }
}

fn erasing_sorts() -> Question {
  Question {
    title: "Erase the sorts, and the menus with them?",
    detail: "They were made with the old cards, so they can't count toward the new ones.",
    accept: "Erase the sorts",
    decline: "Keep them",
    is_destructive: true,
  }
}

fn saving_over(study: Study, new_brief: Brief) -> Question {
  var detail = "Another tab has changed the study since you opened this form. Each field that you've edited will replace what it has now."
  if has_any_results(study) and new_brief.topics != study.brief.topics {
    detail += " Its sorts will be erased, and the menus with them."
  }

  Question {
    title: "Save over “{isolated(study.brief.title)}”?",
    detail,
    accept: "Save over it",
    decline: "Keep it",
    is_destructive: true,
  }
}
