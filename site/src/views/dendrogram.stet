// The tree of clusters, with the slider that cuts it into groups.
import ../branches { Branch }
import ../piles { Piles }
import ../proposal { homeless }
import ../study { Cut }
import ../tree { Tree }
import ./parts { percent_text, tone }

pub view Dendrogram(tree: Tree, topics: [Text], groups: Piles, cut: Cut, on.cut: Cut) {
  live laid_out = branches.lay_out(tree)

  <div class="dendrogram">
    <label for="cut">"Cut at " <strong>"{cut}%"</strong> " agreement"</label>
    <input
      id="cut"
      type="range"
      dir="rtl"
      min="5"
      max="100"
      step="5"
      aria-label="Cut"
      value={cut}
      on.input={on.cut(value)}
    />
    <ol class="leaves">
      for card in tree.leaves() {
        <li class="tone-{tone(groups.pile_of(card))}">
          <span data-tip="{topics[card]}">{topics[card]}</span>
        </li>
      }
    </ol>
    <svg
      viewBox="0 0 100 {topics.size}"
      preserveAspectRatio="none"
      role="img"
      aria-label="The tree of clusters"
    >
      for index, branch in @laid_out key index {
        menu = if branch.agreement.reaches(cut) { groups.pile_of(branch.card) } else { homeless }
        <Bracket branch={branch} menu={menu}/>
      }
      <line class="cut" x1={100 - cut} x2={100 - cut} y1="-0.4" y2={topics.size}/>
    </svg>
    <div class="axis"><span>"Always together"</span><span>"Never"</span></div>
  </div>
}

view Bracket(branch: Branch, menu: Size) {
  Branch { top, bottom, x, agreement, .. } = branch

  <path class="branch tone-{tone(menu)}" d="M{top.x} {top.y} H{x} V{bottom.y} H{bottom.x}">
    <title>
      "{percent_text(agreement.percent())}: together {agreement.part} times out of {agreement.whole}"
    </title>
  </path>
}
