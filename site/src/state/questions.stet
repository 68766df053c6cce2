// Asks for a yes before a step that can't be taken back.
part of state

pub data Question {
  title: Text,
  detail: Text = "",
  accept: Text,
  decline: Text = "Cancel",
  is_destructive: Bool = false,
}

// Asks about the room as it's shown now. If another tab changes that, or the turn is covered, the
// question is withdrawn. Otherwise the next person could read it, and a yes could be taken for
// another study or another turn. There's no result, since a claim can't follow one out of `race`.
pub fn ask(question: Question, on_yes: fn()) {
  (shown, was_attended) = (copy @room.value, @is_attended)
  await race(
    () => if await confirm(question) { on_yes() },
    () => await until @room.value != shown or @is_attended != was_attended,
  )
}

fn confirm(question: Question) -> Bool {
  await dialog.confirm(
    question.title,
    detail: question.detail,
    accept: question.accept,
    decline: question.decline,
    is_destructive: question.is_destructive,
  )
}
