// What helps the designer to finish one menu. Participants' columns have none of it.
import widgets/menus { Menu, MenuItem }
import ../naming
import ../piles { Piles, index_without }
import ../proposal { first_menu, menu_name }
import ../sorting { Sort }
import ../state

pub view MenuTools(menus: Piles, menu: Size, sorts: [Sort]) {
  live names = naming.used_names(menus.all[menu].cards, sorts)

  // This button goes, or becomes the next menu's, so the focus follows the topics.
  fn merge_into(kept: Size) {
    merged = index_without(kept, menu)
    state.merge_menus(menus, kept, menu)
    Window.focus("merge-{merged}")
  }

  <div class="tools">
    <Menu class="ghost small" aria-label="What people called menu {menu}">
      view label() { "What people called it" }
      for used in @names {
        <MenuItem on.click={state.pick_name(menus, menu, used.name)}>
          {used.name} <span class="muted people">
            " {used.people.with_noun("person", "people")}"
          </span>
        </MenuItem>
      }
      if @names.is_empty() {
        <MenuItem disabled>"Nobody named a column like this menu."</MenuItem>
      }
    </Menu>
    <Menu id="merge-{menu}" class="ghost small" aria-label="Merge menu {menu}">
      view label() { "Merge" }
      for other in first_menu..menus.all.size {
        if other == menu { continue }
        <MenuItem on.click={merge_into(other)}>
          <span>"Into " <bdi>{menu_name(menus, other)}</bdi></span>
        </MenuItem>
      }
      if menus.all.size == first_menu + 1 { <MenuItem disabled>"There's no other menu."</MenuItem> }
    </Menu>
  </div>
}
