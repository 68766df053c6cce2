// Works out the results once, for the tabs that show them.
import widgets/tabs
import widgets/tooltips
import ../agreement { Tally }
import ../proposal
import ../stages { Stages }
import ../study { Study }
import ../tree { Tree }
import ./chooser { Chooser }
import ./groups { Groups }
import ./menu_editor { MenuEditor }
import ./pairs { Pairs }
import ./people { People }

table Tab | label: Str {
  groups  | "Groups"
  pairs   | "Pairs"
  menus   | "Menus"
  people  | "People"
}

pub view Results(study: Study) {
  var tab = Tab.groups

  // These two keep the tally, the tree and its stages from being made again when only the choice or
  // a menu changes.
  live sorts = study.sorts
  live card_count = study.brief.topics.size

  live tally = Tally(@sorts, @card_count)
  live tree = Tree(@tally)
  live stages = Stages(@tree, @sorts)
  live stage = @stages.chosen(study.choice, @tree, study.cut)
  live proposed = proposal.propose(@tree, @stage.join_count, @sorts)
  live menus = study.menus else @proposed

  <tabs.Tabs
    id="results"
    aria-label="Results"
    items={Tab.all}
    selected={@tab}
    on.select={@tab = value}
  >
    view label(item) { {item.label} }
  </tabs.Tabs>
  <tabs.Panel id="results" class="results">
    if @tab is :groups | :menus {
      <Chooser
        stages={@stages}
        stage={@stage}
        choice={study.choice}
        cut={study.cut}
        has_slider={@tab == :menus}
      />
    }
    match @tab {
      :groups => <Groups
        study={study}
        tally={@tally}
        tree={@tree}
        stage={@stage}
        proposed={@proposed}
      />
      :pairs => <Pairs study={study} tally={@tally} order={@tree.leaves()} proposed={@proposed}/>
      :menus => <MenuEditor study={study} tally={@tally} menus={@menus} proposed={@proposed}/>
      :people => <People study={study} menus={@menus}/>
    }
  </tabs.Panel>
  <tooltips.Tooltips/>
}
