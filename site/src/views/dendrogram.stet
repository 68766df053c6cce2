// The tree of clusters, with the slider that cuts it into groups.
import ../agreement { Share }
import ../branches { Branch }
import ../piles { Pile, Piles }
import ../proposal { homeless }
import ../study { Cut }
import ../tree { Tree }
import ./cut_slider { CutSlider }
import ./percents { percent_text }
import ./tones { tone }

// `groups` are what the first `join_count` joins make.
pub view Dendrogram(
  tree: Tree,
  topics: [Text],
  groups: Piles,
  join_count: Size,
  cut: Cut,
  is_cut_chosen: Bool,
) {
  live laid_out = branches.lay_out(tree)
  live last_join = @laid_out[..join_count].last()
  live line: F64? = if is_cut_chosen { F64(100 - cut) } else { @last_join?.x }

  <div class="dendrogram" class.uncut={not is_cut_chosen}>
    <label for="cut">
      if is_cut_chosen { "Cut at " } else { "Or cut at " }
      <strong>"{cut}%"</strong> " agreement"
    </label>
    <CutSlider id="cut" class="slider" cut={cut} is_idle={not is_cut_chosen}/>
    <ol class="leaves">
      for card in tree.leaves() {
        <li class="tone-{tone(groups.pile_of(card))}">
          <span data-tip="{topics[card]}">{topics[card]}</span>
        </li>
      }
    </ol>
    <svg
      viewBox="0 0 100 {topics.size}"
      preserveAspectRatio="none"
      role="img"
      aria-label="The tree of clusters"
    >
      for index, branch in @laid_out key index {
        menu = if index < join_count { groups.pile_of(branch.card) } else { homeless }
        <Bracket branch={branch} menu={menu}/>
      }
      if @line is some(x) {
        <line class="cut" x1={x} x2={x} y1="-0.4" y2={topics.size}/>
      }
    </svg>
    <div class="ticks">
      for percent in [100, 75, 50, 25, 0] {
        <span style.left="{100 - percent}%">"{percent}%"</span>
      }
    </div>
    <div class="axis"><span>"Always together"</span><span>"Never"</span></div>
  </div>
  if not is_cut_chosen and @last_join is some(join) {
    <p class="muted last-join">
      "The line marks the last join that was made, at {percent_text(join.agreement.percent())} agreement."
    </p>
  }
  <JoinList tree={tree} topics={topics}/>
}

// What the branches tell a mouse, for the keys and for touch screens.
view JoinList(tree: Tree, topics: [Text]) {
  <details>
    <summary>"Every join's counts"</summary>
    <ol>
      for index, level in tree.levels key index {
        <li>
          <ClusterName cluster={level.clusters.all[level.join.first]} topics={topics}/>
          " + "
          <ClusterName cluster={level.clusters.all[level.join.second]} topics={topics}/>
          <span class="muted">" · {counts_text(level.join.agreement)}"</span>
        </li>
      }
    </ol>
  </details>
}

view ClusterName(cluster: Pile, topics: [Text]) {
  <bdi>{topics[cluster.cards[0]]}</bdi>
  if cluster.cards.size > 1 { " and {cluster.cards.size - 1} more" }
}

fn counts_text(agreement: Share) -> Text {
  "{percent_text(agreement.percent())}: together {agreement.part.with_noun("time", "times")} out of {agreement.whole.with_commas()}"
}

view Bracket(branch: Branch, menu: Size) {
  Branch { top, bottom, x, agreement, .. } = branch

  <path class="branch tone-{tone(menu)}" d="M{top.x} {top.y} H{x} V{bottom.y} H{bottom.x}">
    <title>{counts_text(agreement)}</title>
  </path>
}
