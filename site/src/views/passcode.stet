// The dialogs that lock the results away, and bring them back.
import icons { Icon }
import widgets/dialog
import ../state { Question, Request }
import ./losses { ask_to_replace }
import ./unsaved { report_unsaved }

pub view LockDialog(on.close) {
  var passcode = ""

  fn try_to_lock() {
    if state.lock(@passcode.trim()) == :unsaved {
      report_unsaved("The results aren't locked, so don't hand the device over.")
    }
  }

  <dialog.Dialog aria-label="Hand over to participants" on.close={on.close()}>
    <form class="stack" on.submit={try_to_lock()}>
      <h2>"Hand over to participants"</h2>
      <p>
        "They'll take turns on this device. So that nobody sees an earlier sort, the results stay locked until you come back with a passcode."
      </p>
      <label>
        "Choose a passcode"
        <input
          autofocus
          autocomplete="off"
          autocapitalize="off"
          spellcheck="false"
          value={edit @passcode}
        />
      </label>
      <p class="muted">"Write it down. There's no other way back to the results."</p>
      <footer>
        <button type="button" on.click={on.close()}>"Cancel"</button>
        <button class="primary" disabled={@passcode.is_blank()}>"Lock and hand over"</button>
      </footer>
    </form>
  </dialog.Dialog>
}

data Wording { heading: Text, accept: Text }

fn wording_for(request: Request) -> Wording {
  match request {
    :unlock => Wording { heading: "Back to the results", accept: "Unlock" }
    :carry_on => Wording { heading: "Ask the designer to uncover your cards", accept: "Carry on" }
    :reopen => Wording { heading: "Ask the designer to reopen your sort", accept: "Reopen it" }
    :bring_back => Wording { heading: "Bring back a locked study", accept: "Bring it back" }
  }
}

pub view PasscodeDialog(request: Request, on.close) {
  var guess = ""
  var has_missed = false
  live wording = wording_for(request)

  fn try_guess() {
    passcode: Text = @guess.trim()
    reply = state.give_passcode(request, passcode)
    match reply {
      :wrong_passcode => @has_missed = true
      :done | :overtaken => {}
      :not_reopened => report_unsaved("Your sort can't be reopened, but it still counts.")
      :would_discard_turn => ask_to_discard_turn(passcode)
      :would_replace_study => ask_to_bring_back(passcode)
    }

    @guess = ""
    if reply != :wrong_passcode { on.close() }
  }

  // One dialog shows at a time. This one makes way for that question, and comes back after a no.
  if ask_to_put_away.running { return }

  <dialog.Dialog aria-label={@wording.heading} on.close={on.close()}>
    <form class="stack" on.submit={try_guess()}>
      <h2>{@wording.heading}</h2>
      <label>
        "Passcode"
        <input type="password" autofocus autocomplete="one-time-code" value={edit @guess}/>
      </label>
      if @has_missed {
        <p class="row">
          <span class="danger" role="alert">"That isn't the passcode."</span>
          if request == :unlock and state.screen is :welcome(_, _) {
            <button type="button" class="link" on.click={ask_to_put_away()}>"I've lost it"</button>
          }
        </p>
      }
      <footer>
        <button type="button" on.click={on.close()}>"Cancel"</button>
        <button class="primary" disabled={@guess.is_blank()}>{@wording.accept}</button>
      </footer>
    </form>
  </dialog.Dialog>
}

pub view DesignerButton() {
  var is_unlocking = false

  <button class="ghost small" on.click={@is_unlocking = true}>
    <Icon name={icons.lock}/>"I'm the designer"
  </button>
  if @is_unlocking {
    <PasscodeDialog request={:unlock} on.close={@is_unlocking = false}/>
  }
}

action ask_to_discard_turn(passcode: Text) {
  skip if running

  consequence = if state.is_turn_reopened {
    "This one's changes won't count, but the finished sort will stay in the study."
  } else {
    "This one won't count in the study."
  }

  question = Question {
    title: "Discard the unfinished turn?",
    detail: "The results can't be opened during a turn. {consequence}",
    accept: "Discard and unlock",
    decline: "Keep the turn",
    is_destructive: true,
  }

  await state.ask(question, () => state.discard_and_unlock(passcode))
}

action ask_to_put_away() {
  skip if running

  question = Question {
    title: "Put this study away?",
    detail: "It will be kept whole, and its passcode can bring it back. The page will open on the same title and topics, with no sorts or menus.",
    accept: "Put it away",
  }

  await state.ask(question, () => {
    if state.put_study_away() == :unsaved {
      report_unsaved("That couldn't be saved, so the study wasn't put away, and is still locked.")
    }
  })
}

action ask_to_bring_back(passcode: Text) {
  skip if running

  :desk(current) = copy state.screen else return
  await ask_to_replace(current, () => state.bring_back(passcode))
}
