// How well the menus agree with each participant, beside how well the proposal did.
import ../agreement { Share }
import ../fit { Fit, average_percent }
import ../piles { Piles }
import ../sorting { Sort }
import ./percents { percent_text }

pub view FitPanel(sorts: [Sort], menus: Piles, proposed: Piles) {
  live fits = sorts.map(sort => Fit(menus, sort))
  live proposed_fits = sorts.map(sort => Fit(proposed, sort))
  live average = average_percent(@fits)

  <aside class="sheet" aria-label="Agreement with each participant">
    <p class="figure" role="status">
      <strong>{percent_text(@average)}</strong>
      <span>"average match " <Gain now={@average} before={average_percent(@proposed_fits)}/></span>
    </p>
    <ul>
      for index, sort in sorts key index {
        <FitRow
          name={sort.participant}
          share={@fits[index].share()}
          proposed={@proposed_fits[index].share().percent()}
        />
      }
    </ul>
    <p class="muted note">
      "Of the pairs that a person or the menus put together, a match is the share that both do. Cards that the person set aside don't count. The ticks mark the proposal."
    </p>
  </aside>
}

view FitRow(name: Str, share: Share, proposed: Int?) {
  <li class="fit">
    <span>
      <bdi>{name}</bdi> " "
      <small class="muted">"{share.part} of {share.whole.with_noun("pair", "pairs")} "</small>
    </span>
    <span>
      <Gain now={share.percent()} before={proposed}/> <b>" {percent_text(share.percent())}"</b>
    </span>
    <div class="track" aria-hidden="true">
      <div class="bar" style.width="{share.percent() else 0}%"></div>
      if proposed is some(percent) { <div class="tick" style.left="{percent}%"></div> }
    </div>
  </li>
}

view Gain(now: Int?, before: Int?) {
  points = (now else return) - (before else return)

  if points > 0 { <span class="gain success">"+{points}"</span> }
  if points < 0 { <span class="gain danger">"−{-points}"</span> }
}
