// What the study found: the tree, the groups that people agree on, and the topics in doubt.
import ../agreement { Tally }
import ../doubts { Doubt }
import ../piles { Piles }
import ../proposal { first_menu, menu_names }
import ../stages { Stage }
import ../study { Study }
import ../tree { Tree }
import ./dendrogram { Dendrogram }
import ./doubt_marks { DoubtBadge, Explanation }
import ./percents { percent_text }
import ./tones { tone }
import ./typed { Joined }

pub view Groups(study: Study, tally: Tally, tree: Tree, stage: Stage, proposed: Piles) {
  live topics = study.brief.topics
  live names = menu_names(proposed)
  live in_doubt = doubts.find_doubts(proposed, tally, study.sorts.size)

  <div class="two-panes">
    <section class="sheet">
      <h2>"The tree of clusters"</h2>
      <p class="muted">
        "The sooner two branches meet, the more often people put their topics together. Slide the cut to ask for more agreement, or less."
      </p>
      <Dendrogram
        tree={tree}
        topics={@topics}
        groups={proposed}
        join_count={stage.join_count}
        cut={study.cut}
        is_cut_chosen={study.choice == :cut}
      />
    </section>
    <section class="findings">
      <p class="figure" role="status">
        <strong>{percent_text(stage.score.percent())}</strong>
        <span>"average match with the participants"</span>
      </p>
      <h2>
        "{(proposed.all.size - first_menu).with_noun("group", "groups")} that people agree on"
      </h2>
      if proposed.all.size == first_menu {
        <p class="muted">
          if study.choice == :cut {
            "No two topics reach this much agreement. Try sliding the cut to the right."
          } else {
            "These sorts don't give any groups."
          }
        </p>
      }
      <ul>
        for menu in first_menu..proposed.all.size {
          cards = proposed.all[menu].cards
          <li class="group tone-{tone(menu)}">
            <h3>{@names[menu]}</h3>
            <p class="agreement">
              "{percent_text(tally.between(cards, cards).percent())} agreement"
            </p>
            <p class="topics"><Joined texts={cards.map(card => @topics[card])} separator=" · "/></p>
          </li>
        }
      </ul>
      <h2>"{@in_doubt.size.with_noun("topic", "topics")} to think about"</h2>
      if @in_doubt.is_empty() { <p class="muted">"Every topic has a clear home."</p> }
      <ul>
        for doubt in @in_doubt {
          <DoubtRow doubt={doubt} topic={@topics[doubt.card]} names={@names}/>
        }
      </ul>
    </section>
  </div>
}

view DoubtRow(doubt: Doubt, topic: Str, names: [Text]) {
  <li class="doubt">
    <h3>{topic}</h3>
    <DoubtBadge doubt={doubt}/>
    <p class="topics"><Explanation doubt={doubt} menu_names={names}/></p>
  </li>
}
