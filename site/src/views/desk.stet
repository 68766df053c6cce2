// The designer's side of the page.
import icons { Icon }
import uploads { FileButton }
import widgets/menus { Menu, MenuItem }
import ../example
import ../state
import ../study { Study }
import ./losses { ask_to_replace }
import ./passcode { LockDialog, PasscodeDialog }
import ./results { Results }
import ./setup { Purpose, SetupDialog }
import ./transfers

pub view Desk(study: Study) {
  var is_handing_over = false
  var is_bringing_back = false
  var setting_up: Purpose? = none

  <div class="desk">
    <header>
      <hgroup>
        <p class="brand"><Icon name={icons.layers}/>"Card Sorting Study"</p>
        <h1>{study.brief.title}</h1>
        <p class="summary">
          "{study.brief.topics.size} topics, sorted by {study.sorts.size.with_noun("person", "people")}"
        </p>
      </hgroup>
      <div class="row">
        <Menu class="ghost">
          view label() { "More" <Icon name={icons.chevron_down}/> }
          <MenuItem on.click={@setting_up = :revise}>"Edit the title and topics"</MenuItem>
          <MenuItem on.click={transfers.download_study(study)}>"Download the study"</MenuItem>
          <MenuItem on.click={transfers.download_pairs(study)}>
            "Download the pairs as CSV"
          </MenuItem>
          <MenuItem on.click={open_example(study)}>"Open the example"</MenuItem>
          if state.has_any_put_away {
            <MenuItem on.click={@is_bringing_back = true}>"Bring back a locked study"</MenuItem>
          }
        </Menu>
        <FileButton
          class="ghost"
          accept=".json"
          multiple={false}
          on.files={for file in value { transfers.open_file(file, study) }}
        >
          "Open"
        </FileButton>
        <button on.click={@setting_up = :create}>"New study"</button>
        <button class="primary" on.click={@is_handing_over = true}>
          <Icon name={icons.play}/>"Collect sorts"
        </button>
      </div>
    </header>
    if state.is_unreadable {
      <p class="alert warning" role="alert">
        "The study that was saved in this browser couldn't be read."
      </p>
    }
    if state.has_any_put_away and study.sorts.is_empty() {
      <p class="put-away row">
        "A study has been put away under its passcode."
        <button class="small" on.click={@is_bringing_back = true}>
          "Bring back a locked study"
        </button>
      </p>
    }
    if study.sorts.any(example.is_made_up) {
      <p class="example">
        <strong>"Learn how visitors would group your site's topics. "</strong>
        "This example has made-up people. Press Collect sorts to take a turn, or New study to use your own topics."
      </p>
    }
    <main>
      if study.sorts.is_empty() {
        <Unsorted topics={study.brief.topics}/>
      } else {
        <Results study={study}/>
      }
    </main>
    if @is_handing_over { <LockDialog on.close={@is_handing_over = false}/> }
    if @is_bringing_back {
      <PasscodeDialog request={:bring_back} on.close={@is_bringing_back = false}/>
    }
    if @setting_up is some(purpose) {
      <SetupDialog study={study} purpose={purpose} on.close={@setting_up = none}/>
    }
  </div>
}

view Unsorted(topics: [Text]) {
  <section class="unsorted">
    <h2>"The cards are ready"</h2>
    <p class="muted">
      "Press Collect sorts, and pass this device around. The results will be here after the first turn."
    </p>
    <ul>
      for index, topic in topics key index { <li class="index-card">{topic}</li> }
    </ul>
  </section>
}

action open_example(current: Study) {
  skip if running

  await ask_to_replace(current, () => state.replace_study(example.example_study()))
}
