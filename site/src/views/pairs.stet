// How often each pair landed together, and who is behind each count.
import avatar { Avatar }
import extra/data_table { DataTable }
import ../agreement { Tally, verdict }
import ../pair_list
import ../piles { Card, Piles }
import ../sorting { Sort }
import ../study { Study }
import ./heatmap { Heatmap }
import ./percents { percent_text }

pub view Pairs(study: Study, tally: Tally, order: List<Card>, proposed: Piles) {
  var chosen: (Card, Card)? = none

  // The topics may have changed since the pair was chosen.
  live picked: (Card, Card) = match @chosen {
    some((a, b)) if max(a, b) < order.size => (a, b)
    else => (order[0], order[1])
  }

  // The focus only scrolls the page where the details are below the map, since beside it they're
  // always in view.
  fn show_pair(pair: (Card, Card)) {
    @chosen = pair
    Window.focus("pair")
  }

  <div class="two-panes pairs">
    <section class="sheet">
      <h2>"How often each pair landed together"</h2>
      <p class="muted">
        "Each square is a percent of the people who placed both cards. Pick one to see what they did."
      </p>
      <Heatmap
        tally={tally}
        order={order}
        topics={study.brief.topics}
        groups={proposed}
        picked={@picked}
        on.pick={show_pair(value)}
      />
    </section>
    <PairDetail study={study} tally={tally} a={@picked.0} b={@picked.1}/>
    <PairTable tally={tally} topics={study.brief.topics} on.pick={show_pair(value)}/>
  </div>
}

view PairDetail(study: Study, tally: Tally, a: Card, b: Card) {
  live topics = study.brief.topics
  live share = tally.pairs[a][b]

  <section class="sheet pair">
    <h2 id="pair" tabindex="-1"><PairName a={a} b={b} topics={@topics}/></h2>
    <p class="figure">
      <strong>{percent_text(@share.percent())}</strong>
      <span>
        if @share.whole == 0 {
          "Nobody placed both cards."
        } else {
          "{@share.part} of the {@share.whole} who placed both put them together."
        }
      </span>
    </p>
    <ul class="list" tabindex="0" aria-label="What each person did with the pair">
      for index, sort in study.sorts.sorted_by(it => Int(verdict(it, a, b))) key index {
        <li>
          <Avatar name={sort.participant}/>
          <div class="deed">
            {sort.participant}<small><Deed sort={sort} a={a} b={b} topics={@topics}/></small>
          </div>
          match verdict(sort, a, b) {
            :together => <span class="badge success">"Together"</span>
            :apart => <span class="badge warning">"Apart"</span>
            :uncounted => <span class="badge">"Not counted"</span>
          }
        </li>
      }
    </ul>
  </section>
}

view PairName(a: Card, b: Card, topics: [Text]) {
  <span><bdi>{topics[a]}</bdi> " + " <bdi>{topics[b]}</bdi></span>
}

view Deed(sort: Sort, a: Card, b: Card, topics: [Text]) {
  piles = sort.piles.all

  match (sort.column_of(a), sort.column_of(b)) {
    (some(first), some(second)) if first == second => {
      "Both in “" <bdi>{piles[first].name}</bdi> "”"
    }
    (some(first), some(second)) => {
      "In “" <bdi>{piles[first].name}</bdi> "” and “" <bdi>{piles[second].name}</bdi> "”"
    }
    (none, some(_)) => { "Set aside " <bdi>{topics[a]}</bdi> }
    (some(_), none) => { "Set aside " <bdi>{topics[b]}</bdi> }
    (none, none) => "Set both aside"
  }
}

view PairTable(tally: Tally, topics: [Text], on.pick: (Card, Card)) {
  live columns = [
    data_table.column("topics", "Pair"),
    data_table.column("together", "Put together", searchable: false),
    data_table.column("placed", "Placed both", searchable: false),
    data_table.column("percent", "Agreement", searchable: false),
  ]
  live rows = pair_list.pair_rows(tally, topics)
  live table =
    data_table.table(@rows, row => "{row.a}-{row.b}", @columns, default_sort: "-percent,-placed")

  <section class="sheet">
    <h2>"Every pair"</h2>
    <DataTable table={@table} label="Pairs">
      view cell(row, field) {
        match field {
          "topics" => <button class="link" on.click={on.pick((row.a, row.b))}>
            <PairName a={row.a} b={row.b} topics={topics}/>
          </button>
          "percent" => "{percent_text(row.percent)}"
          else => "{@table.cell_text(row, field)}"
        }
      }
    </DataTable>
  </section>
}
