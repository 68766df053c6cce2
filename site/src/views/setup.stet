// The form for a study's title and topics.
import unicode
import widgets/dialog
import ../brief { Brief, TopicList, Topics, fewest_topics, looks_blank, most_topics, read_topics }
import ../example
import ../leaving { ask_before_leaving }
import ../state { Question }
import ../study { Study }
import ./typed { Joined, isolated }

pub table Purpose | heading: Str     | accept: Str {
  create          | "New study"      | "Create the study"
  revise          | "Edit the study" | "Save"
}

pub view SetupDialog(study: Study, purpose: Purpose, on.close) {
  // Another tab can change the study while the form is open.
  var opened_on = study.brief
  live is_outdated = study.brief != @opened_on

  var first_lines = if purpose == :revise { study.brief.topics.join("\n") } else { "" }
  var first_title: Text = if purpose == :revise { study.brief.title } else { "" }
  var title = @first_title
  var lines = @first_lines
  live list = read_topics(@lines)
  live drafted = draft(@title, @list.topics)
  live is_touched = @title != @first_title or @lines != @first_lines

  task guard_typing {
    run while @is_touched

    await ask_before_leaving()
  }

  action save() {
    skip if running

    var new_brief = copy @drafted else return
    if purpose == :create {
      await ask_to_replace(study, () => {
        if state.replace_study(Study(new_brief)) { _ = on.close() }
      }, is_outdated: @is_outdated)
    } else {
      // A field that wasn't edited may not read back as it was, or another tab may have changed it.
      if @title == @first_title { new_brief.title = study.brief.title }
      if @list.topics == read_topics(@first_lines).topics { new_brief.topics = study.brief.topics }
      await ask_to_revise(study, new_brief, () => {
        if state.revise(new_brief) { _ = on.close() }
      }, is_outdated: @is_outdated)
    }
  }

  action close() {
    skip if running

    if not @is_touched { return on.close() }
    question = Question {
      title: "Discard what you've typed?",
      accept: "Discard",
      decline: "Keep editing",
    }

    await state.ask(question, () => _ = on.close())
  }

  <dialog.Dialog aria-label={purpose.heading} on.close={close()}>
    <form class="stack" on.submit={save()}>
      <h2>{purpose.heading}</h2>
      <label>
        "What are you organizing?"
        <input autofocus placeholder="Our library's website" value={edit @title}/>
      </label>
      <label>
        "Topics, one on each line"
        <textarea
          rows="10"
          placeholder="Renew a book\nOpening hours\nStory time"
          value={edit @lines}
        ></textarea>
      </label>
      <p class="muted advice" role="status"><Advice title={@title} list={@list}/></p>
      <footer>
        <button type="button" on.click={close()}>"Cancel"</button>
        <button class="primary" disabled={@drafted is none}>{purpose.accept}</button>
      </footer>
    </form>
  </dialog.Dialog>
}

fn draft(title: Str, topics: List<Text>) -> Brief? {
  if looks_blank(title) { return none }
  Brief { title: unicode.trim(title), topics: try Topics.of(topics) }
}

view Advice(title: Str, list: TopicList) {
  "{list.topics.size.with_noun("card", "cards")}."
  if list.topics.size < fewest_topics { " It takes at least {fewest_topics}." }
  if list.topics.size > most_topics { " The most is {most_topics}." }
  if not list.repeats.is_empty() {
    " Repeats are left out: " <Joined texts={list.repeats} separator=", "/> "."
  }
  if list.topics.size >= fewest_topics and looks_blank(title) {
    " Say what you're organizing, too."
  }
}

// These two ask first, unless all that would be lost is the example. They always ask for a form
// that's outdated, which means that it was opened on another title or other topics.
pub fn ask_to_replace(study: Study, go_on: fn(), is_outdated: Bool = false) {
  is_just_the_example = study.brief == example.example_brief() and not has_own_results(study)
  if is_just_the_example and not is_outdated { return go_on() }
  question = Question {
    title: "Replace “{isolated(study.brief.title)}”?",
    detail: "Only one study can be open at a time, so its topics, sorts and menus will be erased. To keep a copy, download it from the More menu first.",
    accept: "Replace it",
    decline: "Keep it",
    is_destructive: true,
  }

  await state.ask(question, go_on)
}

fn ask_to_revise(study: Study, new_brief: Brief, go_on: fn(), is_outdated: Bool = false) {
  if is_outdated { return await state.ask(saving_over(study, new_brief), go_on) }
  if new_brief.topics == study.brief.topics or not has_own_results(study) { return go_on() }

  question = Question {
    title: "Erase the sorts, and the menus with them?",
    detail: "They were made with the old cards, so they can't count toward the new ones.",
    accept: "Erase the sorts",
    decline: "Keep them",
    is_destructive: true,
  }

  await state.ask(question, go_on)
}

fn saving_over(study: Study, new_brief: Brief) -> Question {
  var detail = "Another tab has changed the study since you opened this form. Each field that you've edited will replace what it has now."
  has_results = not study.sorts.is_empty() or study.menus is not none
  if has_results and new_brief.topics != study.brief.topics {
    detail += " Its sorts will be erased, and the menus with them."
  }

  Question {
    title: "Save over “{isolated(study.brief.title)}”?",
    detail,
    accept: "Save over it",
    decline: "Keep it",
    is_destructive: true,
  }
}

fn has_own_results(study: Study) -> Bool {
  study.menus is not none or not study.sorts.all(example.is_made_up)
}
