// The form for a study's title and topics.
import unicode
import widgets/dialog
import ../brief { Brief, TopicList, Topics, fewest_topics, looks_blank, most_topics, read_topics }
import ../leaving { ask_before_leaving }
import ../state { Question }
import ../study { Study }
import ./losses { ask_to_create, ask_to_revise }
import ./typed { Joined }

pub table Purpose | heading: Str     | accept: Str {
  create          | "New study"      | "Create the study"
  revise          | "Edit the study" | "Save"
}

pub view SetupDialog(study: Study, purpose: Purpose, on.close) {
  // Another tab can change the study while the form is open.
  var opened_on = study.brief
  live untouched = first_fields(purpose, @opened_on)

  var title = @untouched.title
  var lines = @untouched.lines
  live list = read_topics(@lines)
  live drafted = draft(@title, @list.topics)
  live is_touched = @title != @untouched.title or @lines != @untouched.lines

  task guard_typing {
    run while @is_touched

    await ask_before_leaving()
  }

  fn submit() {
    typed = copy @drafted else return
    match purpose {
      :create => create(typed)
      :revise => revise(edits_only(typed))
    }
  }

  // A field that wasn't edited keeps what the study has now. It may not read back as it was, or
  // another tab may have changed it.
  fn edits_only(typed: Brief) -> Brief {
    is_title_edited = @title != @untouched.title
    are_topics_edited = @list.topics != read_topics(@untouched.lines).topics
    Brief {
      title: if is_title_edited { typed.title } else { study.brief.title },
      topics: if are_topics_edited { typed.topics } else { study.brief.topics },
    }
  }

  action create(new_brief: Brief) {
    skip if running

    await ask_to_create(study, @opened_on, () => {
      if state.replace_study(Study(new_brief)) { _ = on.close() }
    })
  }

  action revise(new_brief: Brief) {
    skip if running

    await ask_to_revise(study, @opened_on, new_brief, () => {
      if state.revise(new_brief) { _ = on.close() }
    })
  }

  action close() {
    skip if running

    if not @is_touched { return on.close() }
    question = Question {
      title: "Discard what you've typed?",
      accept: "Discard",
      decline: "Keep editing",
    }

    await state.ask(question, () => _ = on.close())
  }

  <dialog.Dialog aria-label={purpose.heading} on.close={close()}>
    <form class="stack" on.submit={submit()}>
      <h2>{purpose.heading}</h2>
      <label>
        "What are you organizing?"
        <input autofocus placeholder="Our library's website" value={edit @title}/>
      </label>
      <label>
        "Topics, one on each line"
        <textarea
          rows="10"
          placeholder="Renew a book\nOpening hours\nStory time"
          value={edit @lines}
        ></textarea>
      </label>
      <p class="muted advice" role="status"><Advice title={@title} list={@list}/></p>
      <footer>
        <button type="button" on.click={close()}>"Cancel"</button>
        <button class="primary" disabled={@drafted is none}>{purpose.accept}</button>
      </footer>
    </form>
  </dialog.Dialog>
}

data Fields { title: Text, lines: Text }

fn first_fields(purpose: Purpose, opened_on: Brief) -> Fields {
  match purpose {
    :create => Fields { title: "", lines: "" }
    :revise => Fields { title: opened_on.title, lines: opened_on.topics.join("\n") }
  }
}

fn draft(title: Str, topics: List<Text>) -> Brief? {
  if looks_blank(title) { return none }
  Brief { title: unicode.trim(title), topics: try Topics.of(topics) }
}

view Advice(title: Str, list: TopicList) {
  "{list.topics.size.with_noun("card", "cards")}."
  if list.topics.size < fewest_topics { " It takes at least {fewest_topics}." }
  if list.topics.size > most_topics { " The most is {most_topics}." }
  if not list.repeats.is_empty() {
    " Repeats are left out: " <Joined texts={list.repeats} separator=", "/> "."
  }
  if list.topics.size >= fewest_topics and looks_blank(title) {
    " Say what you're organizing, too."
  }
}
