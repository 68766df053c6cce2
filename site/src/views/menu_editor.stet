// The proposed menus, which the designer can rearrange while watching how well they fit.
import icons { Icon }
import ../agreement { Tally }
import ../doubts { Doubt }
import ../piles { Piles }
import ../proposal { homeless, menu_names }
import ../state { Question }
import ../study { Study }
import ./board { Board, Tray }
import ./doubt_marks { DoubtBadge, Explanation }
import ./fit_panel { FitPanel }
import ./menu_tools { MenuTools }
import ./transfers

const trays: List<Tray> = [
  Tray { pile: homeless, title: "No home", hint: "Every topic has a home." },
]

pub view MenuEditor(study: Study, tally: Tally, menus: Piles, proposed: Piles) {
  live names = menu_names(menus)

  // These two keep the marks and the matches from being worked out again as a name is typed.
  live arranged = menus.unnamed()
  live sorts = study.sorts

  live in_doubt = Map.of(doubts.find_doubts(@arranged, tally, @sorts.size), it => (it.card, it))

  <div class="editor">
    <header>
      <hgroup>
        if study.menus is none {
          <h2>"Proposed menus"</h2>
          <p>"{describe_proposal(study)} Drag topics and rename menus to make them yours."</p>
        } else {
          <h2>"Your menus"</h2>
          <p>
            "These stay as you've arranged them, even as more people sort or the proposal changes."
          </p>
        }
      </hgroup>
      <div class="row">
        <button class="ghost" disabled={not state.can_undo} on.click={state.undo_menus()}>
          <Icon name={icons.undo_2}/>"Undo"
        </button>
        <button class="ghost" disabled={not state.can_redo} on.click={state.redo_menus()}>
          <Icon name={icons.redo_2}/>"Redo"
        </button>
        <button class="ghost" disabled={study.menus is none} on.click={ask_to_reset()}>
          "Back to the proposal"
        </button>
        <button on.click={transfers.copy_menus(menus, study.brief.topics)}>"Copy as text"</button>
      </div>
    </header>
    <Board
      piles={menus}
      topics={study.brief.topics}
      trays={trays}
      noun="menu"
      on.change={state.change_menus(menus, value)}
    >
      view tools(menu) {
        <MenuTools menus={menus} menu={menu} sorts={@sorts}/>
      }
      view note(card) {
        if @in_doubt.get(card) is some(doubt) { <DoubtNote doubt={doubt} names={@names}/> }
      }
    </Board>
    <FitPanel sorts={@sorts} menus={@arranged} proposed={proposed}/>
  </div>
}

view DoubtNote(doubt: Doubt, names: [Text]) {
  <p class="doubt-note">
    <DoubtBadge doubt={doubt}/>
    " " <Explanation doubt={doubt} menu_names={names}/>
  </p>
}

action ask_to_reset() {
  skip if running

  question = Question {
    title: "Discard your own menus?",
    detail: "The proposal will take their place. Undo can bring them back, but not after a reload.",
    accept: "Discard them",
    decline: "Keep them",
    is_destructive: true,
  }

  await state.ask(question, () => state.reset_menus())
}

fn describe_proposal(study: Study) -> Text {
  match study.choice {
    :best_fit => "These are the groups that fit people best."
    :menu_count(_) => "These fit people best for their number."
    :cut => "These are the groups at {study.cut}% agreement."
  }
}
