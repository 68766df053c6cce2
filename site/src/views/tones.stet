// A menu has one color on every screen. The colors themselves are in style.css.
import ../proposal { homeless }

const tone_count = 8

// The number in the class that gives a menu its color. Tone 0 is gray.
pub fn tone(menu: Size) -> Int {
  if menu == homeless { 0 } else { (menu - 1) % tone_count + 1 }
}
