// What the page shows between turns.
import ../brief { Brief, looks_blank }
import ../state
import ./passcode { DesignerButton, PasscodeDialog }
import ./unsaved { report_unsaved }

pub view Welcome(brief: Brief, can_reopen: Bool) {
  var name = ""

  fn try_to_start() {
    if state.begin_turn(@name.trim()) == :unsaved {
      report_unsaved("Your turn can't start, so please tell the designer.")
    }
  }

  <main class="centered">
    <div class="fan" aria-hidden="true">
      <span class="index-card">"Where"</span>
      <span class="index-card">"would you"</span>
      <span class="index-card">"look?"</span>
    </div>
    <hgroup>
      <p>"Help us organize"</p>
      <h1>{brief.title}</h1>
    </hgroup>
    <ol>
      <li>"You'll get {brief.topics.size} cards. Drag those that belong together into columns."</li>
      <li>"Name each column in your own words."</li>
      <li>"Set aside any card that you don't recognize."</li>
    </ol>
    <form on.submit={try_to_start()}>
      <label>
        "Your name or initials" <input autofocus autocomplete="off" value={edit @name}/>
      </label>
      <button class="primary" disabled={looks_blank(@name)}>"Start sorting"</button>
    </form>
    <p class="muted">"There are no wrong answers, and other participants won't see yours."</p>
    <div class="row">
      if can_reopen { <ReopenButton/> }
      <DesignerButton/>
    </div>
  </main>
}

view ReopenButton() {
  var is_reopening = false

  <button class="small" on.click={@is_reopening = true}>"Reopen the last sort"</button>
  if @is_reopening {
    <PasscodeDialog request={:reopen} on.close={@is_reopening = false}/>
  }
}
