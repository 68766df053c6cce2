// What helps the designer to finish one menu. Participants' columns have none of it.
import icons { Icon }
import widgets/menus { Menu, MenuItem }
import ../piles { Piles, index_without }
import ../proposal { first_menu, menu_name }
import ../state

pub view MenuTools(menus: Piles, menu: Size) {
  // This button goes, or becomes the next menu's, so the focus follows the topics.
  fn merge_into(kept: Size) {
    merged = index_without(kept, menu)
    state.merge_menus(menus, kept, menu)
    Window.focus("merge-{merged}")
  }

  <div class="tools">
    <Menu id="merge-{menu}" class="ghost small" aria-label="Merge menu {menu}">
      view label() { "Merge" <Icon name={icons.chevron_down}/> }
      for other in first_menu..menus.all.size {
        if other == menu { continue }
        <MenuItem on.click={merge_into(other)}>"Into {menu_name(menus, other)}"</MenuItem>
      }
      if menus.all.size == first_menu + 1 { <MenuItem disabled>"There's no other menu."</MenuItem> }
    </Menu>
  </div>
}
