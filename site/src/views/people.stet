// Each participant's sort, with its cards marked by the menus that they ended up in.
import avatar { Avatar }
import icons { Icon }
import ../fit { Fit }
import ../piles { Card, Piles }
import ../proposal { homeless, menu_names }
import ../sorting { Sort }
import ../state { Question }
import ../study { Study }
import ./percents { percent_text }
import ./tones { tone }
import ./typed { isolated }

pub view People(study: Study, menus: Piles) {
  live names = menu_names(menus)

  <hgroup>
    <h2>"Everyone's sorts"</h2>
    <p>
      "Each card has the color and number of its menu, so a mixed row is where that person disagrees."
    </p>
  </hgroup>
  <div class="tiles legend">
    for menu in 0..menus.all.size {
      <span class="tile tone-{tone(menu)}"><MenuNumber menu={menu}/>{@names[menu]}</span>
    }
  </div>
  <div class="people">
    for index, sort in study.sorts key index {
      <Person sort={sort} topics={study.brief.topics} menus={menus} names={@names}/>
    }
  </div>
}

view Person(sort: Sort, topics: [Text], menus: Piles, names: [Text]) {
  live fit = Fit(menus, sort)

  <article class="sheet">
    <header>
      <Avatar name={sort.participant}/>
      <div>
        <h3><bdi>{sort.participant}</bdi> " · {percent_text(@fit.share().percent())} match"</h3>
        <small class="muted">
          "The menus keep {@fit.kept} of their pairs, split {@fit.split} and add {@fit.added}."
        </small>
      </div>
      <button
        class="ghost icon"
        aria-label="Remove {sort.participant}'s sort"
        on.click={ask_to_remove(sort)}
      >
        <Icon name={icons.trash_2}/>
      </button>
    </header>
    <dl>
      for index, column in sort.columns() key index {
        <dt>{column.name}</dt>
        <Tiles cards={column.cards} topics={topics} menus={menus} names={names}/>
      }
      if not sort.set_aside().is_empty() {
        <dt class="aside">"Set aside"</dt>
        <Tiles cards={sort.set_aside().sorted()} topics={topics} menus={menus} names={names}/>
      }
    </dl>
  </article>
}

view Tiles(cards: [Card], topics: [Text], menus: Piles, names: [Text]) {
  <dd class="tiles">
    for card in cards {
      menu = menus.pile_of(card)
      <span class="tile tone-{tone(menu)}" data-tip="{names[menu]}">
        <MenuNumber menu={menu}/>{topics[card]}
      </span>
    }
  </dd>
}

// The colors repeat after eight menus, and not everyone can tell those eight apart.
view MenuNumber(menu: Size) {
  if menu != homeless { <b class="menu-number">"{menu}"</b> " " }
}

action ask_to_remove(sort: Sort) {
  skip if running

  question = Question {
    title: "Remove {isolated(sort.participant)}'s sort?",
    detail: "This can't be undone.",
    accept: "Remove",
    is_destructive: true,
  }

  await state.ask(question, () => state.remove_sort(sort))
}
