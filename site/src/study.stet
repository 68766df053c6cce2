// All that the designer has: the topics, everyone's sorts, and their own work on the menus.
import json { Json }
import ./brief { Brief }
import ./piles { Piles }
import ./proposal { first_menu }
import ./sorting { Sort }

// How much agreement it takes to make a group, in percent.
pub type Cut = Int where lowest_cut <= it <= highest_cut
pub const lowest_cut = 5
pub const highest_cut = 100

// Which stage of the tree is proposed. `cut` goes by the study's cut, which outlasts other choices.
pub type Choice = best_fit | menu_count(MenuCount) | cut
pub type MenuCount = Int where it >= 1

pub Choice is Json

pub type Study {
  pub readonly brief: Brief,
  pub readonly sorts: List<Sort> = [],
  pub readonly cut: Cut = 60,
  // This default is for a study that was saved or downloaded before there was a choice.
  pub readonly choice: Choice = :cut,
  // This is none until the designer rearranges the proposal.
  pub readonly menus: Piles? = none,
}
  claim every sort in @sorts { sort.piles.card_count == @brief.topics.size }
  claim if @menus is some(menus) {
    menus.card_count == @brief.topics.size and menus.all.size >= first_menu
  }
  // No other method touches these, including any that's added later.
  claim every method except [revise, add_sort, replace_last_sort, remove_sort] {
    @sorts == old @sorts
  }
  claim every method except [revise] { @brief == old @brief }
  claim every method except [revise, set_cut] { @cut == old @cut }
  claim every method except [revise, set_cut, choose] { @choice == old @choice }
  claim every method except [revise, set_menus] { @menus == old @menus }

pub Study is Json

pub fn Study.new(take brief: Brief) -> Study {
  claim result.brief == brief and result.sorts.is_empty() and result.menus is none
  claim result.choice == :best_fit

  Study { brief, choice: :best_fit }
}

// Sorts and menus are only kept if the topics are the same, since they're about those cards.
pub fn Study.revise(edit self, brief: Brief) {
  claim @brief == brief
  claim if brief.topics == old @brief.topics {
    @sorts == old @sorts and @menus == old @menus and @cut == old @cut and @choice == old @choice
  } else {
    @sorts.is_empty() and @menus is none and @choice == :best_fit
  }

  if brief.topics == @brief.topics { @brief = brief } else { self = Study(brief) }
}

pub fn Study.add_sort(edit self, sort: Sort) {
  require sort.piles.card_count == @brief.topics.size
  claim @brief == old @brief and @sorts == old @sorts + [sort]

  @sorts.push(sort)
}

pub fn Study.replace_last_sort(edit self, sort: Sort) {
  require sort.piles.card_count == @brief.topics.size and not @sorts.is_empty()
  claim @sorts == old @sorts[..@sorts.size - 1] + [sort]

  @sorts[@sorts.size - 1] = sort
}

pub fn Study.remove_sort(edit self, sort: Sort) {
  // Just one goes, even if two people of the same name sorted alike.
  claim if (old @sorts).has(sort) {
    any index, removed in old @sorts { removed == sort and @sorts == (old @sorts).without(index) }
  } else {
    @sorts == old @sorts
  }

  if @sorts.find(sort) is some(index) { _ = @sorts.remove(index) }
}

pub fn Study.set_cut(edit self, cut: Cut) {
  claim @cut == cut and @choice == :cut

  (@cut, @choice) = (cut, :cut)
}

pub fn Study.choose(edit self, choice: Choice) {
  claim @choice == choice

  @choice = choice
}

// With none, the menus go back to following the proposal.
pub fn Study.set_menus(edit self, menus: Piles?) {
  claim if menus is some(piles) {
    if piles.card_count == @brief.topics.size { @menus == menus }
  } else {
    @menus is none
  }

  if menus is some(piles) and (piles.card_count != @brief.topics.size or piles.all.is_empty()) {
    return
  }

  @menus = menus
}
