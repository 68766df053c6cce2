// The designer's side of the page.
import icons { Icon }
import ../example
import ../study { Study }
import ./passcode { LockDialog }
import ./results { Results }

pub view Desk(study: Study) {
  var is_handing_over = false

  <div class="desk">
    <header>
      <hgroup>
        <p class="brand"><Icon name={icons.layers}/>"Card Sorting Study"</p>
        <h1>{study.brief.title}</h1>
        <p class="summary">
          "{study.brief.topics.size} topics, sorted by {study.sorts.size.with_noun("person", "people")}"
        </p>
      </hgroup>
      <div class="row">
        <button class="primary" on.click={@is_handing_over = true}>
          <Icon name={icons.play}/>"Collect sorts"
        </button>
      </div>
    </header>
    <main><Results study={study}/></main>
    if @is_handing_over { <LockDialog on.close={@is_handing_over = false}/> }
  </div>
}
