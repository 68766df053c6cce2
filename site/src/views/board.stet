// Cards to drag between fixed trays and columns that can be made, named and removed. Participants
// sort on it, and the designer rearranges menus on it.
import icons { Icon }
import extra/sortable
import ../changes { Change }
import ../piles { Card, Piles }
import ./tones { tone }

// One of the piles that a board always has.
pub data Tray { key pile: Size, title: Text, hint: Text }

data Face { card: Card, topic: Text }

pub fn focus_name(pile: Size) { Window.focus("pile-name-{pile}") }

// `noun` is what a column is called, `tools` is drawn under each one's name, and `note` under each
// card's topic.
pub view Board(
  piles: Piles,
  topics: [Text],
  trays: [Tray],
  noun: Str,
  tools: view(Size),
  note: view(Card),
  on.change: Change,
) {
  // One more list follows the piles, and a card that's dropped in it starts a column.
  live spare = piles.all.size
  live lists = piles.all.map(pile => pile.cards.map(card => Face { card, topic: topics[card] }))
    + [List<Face>()]
  live board =
    sortable.board(@lists, face => face.card, face => face.topic, on.move: drop_card(value))

  fn drop_card(move: sortable.Move<Card>) {
    if move.to.list < @spare {
      return on.change(:move(move.id, move.to.list, move.to.index))
    }

    on.change(:start_column(move.id))
    focus_name(move.to.list)
  }

  fn add_column() {
    pile = @spare
    on.change(:add_column)
    focus_name(pile)
  }

  // The next column slides under the pointer, so a double click would remove that too.
  fn remove_column(pile: Size, click: PointerEvent) {
    if click.click_count <= 1 { on.change(:remove_column(pile)) }
  }

  <div class="board">
    <div class="trays">
      for tray in trays {
        <section class="pile tray">
          <header>
            <h3>{tray.title}</h3> <span class="count">"{piles.all[tray.pile].cards.size}"</span>
          </header>
          <Cards board={@board} pile={tray.pile} label={tray.title} hint={tray.hint} note={note}/>
        </section>
      }
    </div>
    <div class="made">
      for pile, column in piles.all key pile {
        if pile < trays.size { continue }
        number = pile - trays.size + 1
        <section class="pile column tone-{tone(number)}">
          <header>
            // With autocomplete on, the browser would offer the names that earlier people typed.
            <input
              id="pile-name-{pile}"
              aria-label="Name of {noun} {number}"
              placeholder="Name this {noun}"
              autocomplete="off"
              value={column.name}
              on.input={on.change(:rename(pile, value))}
            />
            <button
              class="ghost icon small"
              aria-label="Remove {noun} {number}"
              on.click={remove_column(pile, event)}
            >
              <Icon name={icons.x}/>
            </button>
          </header>
          tools(pile)
          <Cards
            board={@board}
            pile={pile}
            label={if column.name.is_blank() { "{noun} {number}" } else { column.name }}
            hint="Drop cards here"
            note={note}
          />
        </section>
      }
      <section class="pile spare">
        <header>
          <button class="ghost" on.click={add_column()}>
            <Icon name={icons.plus}/>"New {noun}"
          </button>
        </header>
        <Cards
          board={@board}
          pile={@spare}
          label="Start a {noun}"
          hint="or drop a card here to start one"
        />
      </section>
    </div>
  </div>
}

view Cards(board: sortable.board<Face, Card>, pile: Size, label: Str, hint: Str, note: view(Card)) {
  <div class="cards">
    <sortable.Column board={board} index={pile} label={label} class="pile-{pile}">
      view row(face) {
        <div>
          <span class="topic">{face.topic}</span>
          note(face.card)
        </div>
      }
    </sortable.Column>
    <p class="hint">{hint}</p>
  </div>
}
