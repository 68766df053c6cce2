// The slider that sets the cut. It runs from the most agreement to the least, as the tree does.
import ../state
import ../study { Cut, highest_cut, lowest_cut }

// It's idle while the proposal is chosen in another way.
pub view CutSlider(cut: Cut, is_idle: Bool, ...input) {
  <input
    type="range"
    dir="rtl"
    min={lowest_cut}
    max={highest_cut}
    step="5"
    aria-label="Cut"
    class.idle={is_idle}
    value={cut}
    on.input={state.set_cut(value)}
    ...
  />
}
