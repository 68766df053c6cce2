// The designer's side of the page.
import icons { Icon }
import ../agreement { Tally }
import ../example
import ../proposal
import ../study { Study }
import ../tree { Tree }
import ./groups { Groups }

pub view Desk(study: Study) {
  <div class="desk">
    <header>
      <hgroup>
        <p class="brand"><Icon name={icons.layers}/>"Card Sorting Study"</p>
        <h1>{study.brief.title}</h1>
        <p class="summary">
          "{study.brief.topics.size} topics, sorted by {study.sorts.size.with_noun("person", "people")}"
        </p>
      </hgroup>
    </header>
    <main><Results study={study}/></main>
  </div>
}

view Results(study: Study) {
  live sorts = study.sorts
  live card_count = study.brief.topics.size
  live tally = Tally(@sorts, @card_count)
  live tree = Tree(@tally)
  live proposed = proposal.propose(@tree, study.cut, @sorts)

  <Groups study={study} tally={@tally} tree={@tree} proposed={@proposed}/>
}
