// The designer's side of the page.
import icons { Icon }
import ../agreement { Tally }
import ../example
import ../proposal
import ../study { Study }
import ../tree { Tree }
import ./groups { Groups }
import ./passcode { LockDialog }

pub view Desk(study: Study) {
  var is_handing_over = false

  <div class="desk">
    <header>
      <hgroup>
        <p class="brand"><Icon name={icons.layers}/>"Card Sorting Study"</p>
        <h1>{study.brief.title}</h1>
        <p class="summary">
          "{study.brief.topics.size} topics, sorted by {study.sorts.size.with_noun("person", "people")}"
        </p>
      </hgroup>
      <div class="row">
        <button class="primary" on.click={@is_handing_over = true}>
          <Icon name={icons.play}/>"Collect sorts"
        </button>
      </div>
    </header>
    <main><Results study={study}/></main>
    if @is_handing_over { <LockDialog on.close={@is_handing_over = false}/> }
  </div>
}

view Results(study: Study) {
  live sorts = study.sorts
  live card_count = study.brief.topics.size
  live tally = Tally(@sorts, @card_count)
  live tree = Tree(@tally)
  live proposed = proposal.propose(@tree, study.cut, @sorts)

  <Groups study={study} tally={@tally} tree={@tree} proposed={@proposed}/>
}
