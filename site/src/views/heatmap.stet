// A staircase with a square for each pair, which is stronger the more people agree on it. It's
// for the pointer, and the table of pairs does the same job for the keys and for screen readers.
import ../agreement { Tally }
import ../piles { Card, Piles }
import ./tones { tone }
import ./typed { isolated }

pub view Heatmap(
  tally: Tally,
  order: [Card],
  topics: [Text],
  groups: Piles,
  picked: (Card, Card),
  on.pick: (Card, Card),
) {
  live in_tips = topics.map(topic => isolated(topic))

  <div class="heatmap" role="img" aria-label="A heat map of the pairs in the table below">
    for row, b in order key b {
      <div class="step">
        for a in order[..row] {
          share = tally.pairs[a][b]
          <span
            class="square"
            role="presentation"
            class.strong={share.reaches(60)}
            class.picked={picked == (a, b) or picked == (b, a)}
            style.--share="{share.percent() else 0}%"
            data-tip="{@in_tips[a]} + {@in_tips[b]}: {share.part} of {share.whole}"
            on.click={on.pick((a, b))}
          >
            {share.percent().map(it => "{it}") else "–"}
          </span>
        }
        <span
          class="name tone-{tone(groups.pile_of(b))}"
          class.picked={b == picked.0 or b == picked.1}
        >
          {topics[b]}
        </span>
      </div>
    }
  </div>
}
