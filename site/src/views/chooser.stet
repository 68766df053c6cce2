// The three ways to choose the proposal.
import icons { Icon }
import widgets/menus { Option, Select }
import ../stages { Stage, Stages }
import ../state
import ../study { Choice, Cut }
import ./cut_slider { CutSlider }
import ./percents { percent_text }

// `stage` is the one that's proposed. Groups has its own slider, on the tree.
pub view Chooser(stages: Stages, stage: Stage, choice: Choice, cut: Cut, has_slider: Bool) {
  live offers = stages.offers()
  live best = stages.best_fit()
  live wanted: Int? = if choice is :menu_count(count) { count } else { none }

  <div class="chooser row" role="group" aria-label="How to choose the proposal">
    <span class="muted">"Propose by"</span>
    <button aria-pressed={choice == :best_fit} on.click={state.choose(:best_fit)}>
      "Best fit"
    </button>
    <Select
      aria-label="A number of menus"
      class="numbers"
      class.chosen={@wanted is not none}
      disabled={@offers.is_empty()}
    >
      view label() {
        {@wanted.map(menus_text) else "A number of menus"} <Icon name={icons.chevron_down}/>
      }
      for offer in @offers key offer.menu_count {
        <Option
          selected={@wanted == offer.menu_count}
          on.click={state.choose(:menu_count(offer.menu_count))}
        >
          <span class="offer">
            <b>"{menus_text(offer.menu_count)}"</b>
            " · {percent_text(offer.score.percent())} match · {offer.homeless_count} with no home"
            if offer == @best { " " <span class="badge success">"Best fit"</span> }
          </span>
        </Option>
      }
    </Select>
    <button class="cut" aria-pressed={choice == :cut} on.click={state.choose(:cut)}>
      "A cut at {cut}%"
    </button>
    if has_slider {
      <CutSlider class="slider" cut={cut} is_idle={choice != :cut}/>
    }
    <p class="notice" role="status">
      if @wanted is some(count) and count != stage.menu_count {
        "These sorts don't give {menus_text(count)}"
        if @offers.is_empty() {
          ", or any other number."
        } else {
          ", so the proposal has the nearest number, {stage.menu_count}."
        }
      }
    </p>
  </div>
}

fn menus_text(count: Int) -> Text { count.with_noun("menu", "menus") }
