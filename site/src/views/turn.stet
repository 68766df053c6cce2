// A participant's turn at sorting.
import browser
import widgets/toasts
import ../brief { Brief }
import ../sorting { Turn }
import ../state { Question }
import ./board { Board, Tray }
import ./passcode { DesignerButton, PasscodeDialog }
import ./unsaved { report_unsaved }

const trays: List<Tray> = [
  Tray {
    pile: sorting.deck,
    title: "To sort",
    hint: "That's all of them. Check your names, and finish.",
  },
  Tray { pile: sorting.aside, title: "Set aside", hint: "For cards that you don't recognize" },
]

pub view Sorting(brief: Brief, turn: Turn) {
  var has_tried_to_finish = false
  live sorted_count = brief.topics.size - turn.cards_left()

  // These capture, since a tray's scroll doesn't bubble, and nor does a key in a dialog.
  task listen_for_activity {
    window.on_keydown(_ => state.notice_activity(), capture: true)
    window.on_pointerdown(_ => state.notice_activity(), capture: true)
    window.on_click(_ => state.notice_activity(), capture: true)
    window.on_pointermove(move => if move.buttons != 0 { state.notice_activity() }, capture: true)
    window.on_wheel(_ => state.notice_activity(), capture: true, passive: true)
    window.on_scroll(_ => state.notice_activity(), capture: true)
    await until false
  }

  fn try_to_finish() {
    @has_tried_to_finish = true
    match turn.obstacle() {
      none => finish(turn.cards_left())
      some(:unnamed(pile)) => board.focus_name(pile)
      some(:nothing_placed) => {}
    }
  }

  <main class="turn">
    <header>
      <hgroup>
        <h1>"Which belong together, " <bdi>{turn.participant}</bdi> "?"</h1>
        <p>"Drag each card, or tap its handle and then its new place."</p>
      </hgroup>
      <div class="row">
        <label class="progress">
          <span>"{@sorted_count} of {brief.topics.size} sorted"</span>
          <progress value={@sorted_count} max={brief.topics.size}></progress>
        </label>
        <button class="ghost" on.click={ask_to_quit()}>"Quit"</button>
        <button class="primary" on.click={try_to_finish()}>"Finish"</button>
      </div>
    </header>
    if @has_tried_to_finish and turn.obstacle() is some(obstacle) {
      <p class="alert warning" role="alert">
        match obstacle {
          :nothing_placed => "Put at least one card in a column before you finish."
          :unnamed(_) => "Give each of your columns a name before you finish."
        }
      </p>
    }
    <Board
      piles={turn.piles}
      topics={brief.topics}
      trays={trays}
      noun="column"
      on.change={state.change_turn(value)}
    />
    <footer><DesignerButton/></footer>
  </main>
}

// This covers a turn that has been left alone.
pub view Paused(participant: Str) {
  var is_carrying_on = false

  <main class="centered">
    <h1>"Still there, " <bdi>{participant}</bdi> "?"</h1>
    <p>"Your cards are covered, so that nobody else sees them. They're just as you left them."</p>
    <div class="row">
      <button class="primary" on.click={@is_carrying_on = true}>
        <span>"I'm " <bdi>{participant}</bdi> ", carry on"</span>
      </button>
      <button on.click={ask_to_quit()}>"I'm someone else"</button>
    </div>
    <DesignerButton/>
  </main>
  if @is_carrying_on {
    <PasscodeDialog request={:carry_on} on.close={@is_carrying_on = false}/>
  }
}

action finish(cards_left: Size) {
  skip if running

  if cards_left == 0 { return hand_in() }
  question = Question {
    title: "Finish with {cards_left.with_noun("card", "cards")} unsorted?",
    detail: "What's left will count as set aside.",
    accept: "Set aside and finish",
    decline: "Keep sorting",
  }

  await state.ask(question, () => hand_in())
}

fn hand_in() {
  match state.finish_turn() {
    :saved => say_thanks()
    :unsaved if state.is_turn_reopened =>
      report_unsaved("Your changes aren't in yet, so keep the device and tell the designer.")
    :unsaved => report_unsaved("Your sort isn't in yet, so keep the device and tell the designer.")
    :refused => {}
  }
}

fn say_thanks() {
  toasts.show("Thank you! Your sort is in. Please pass the device on.", kind: :success)
}

action ask_to_quit() {
  skip if running

  (title, detail, failure) = if state.is_turn_reopened {
    (
      "Discard these changes?",
      "The finished sort will stay in the study.",
      "The changes weren't discarded",
    )
  } else {
    ("Discard this sort?", "It won't count in the study.", "The sort wasn't discarded")
  }

  await state.ask(Question { title, detail, accept: "Discard", is_destructive: true }, () => {
    if state.abandon_turn() == :unsaved {
      report_unsaved("{failure}, so please tell the designer.")
    }
  })
}
