// Shows what someone typed among the page's own words and figures. Arabic or Hebrew would reorder
// those, so markup puts each title, topic or name in a <bdi>, which keeps its direction to itself.

pub view Joined(texts: [Text], separator: Str) {
  for index, text in texts key index {
    if index > 0 { {separator} }
    <bdi>{text}</bdi>
  }
}

// This does the same in a tip or a question, which can't have markup. It may add two invisible
// characters, so it's not for anything that's saved, downloaded or copied.
pub fn isolated(text: Str) -> Text {
  for char in text.chars {
    if can_reorder(char) { return "\u{2068}{text}\u{2069}" }
  }

  text
}

// Unicode's blocks for right-to-left scripts, and its controls of direction.
fn can_reorder(char: Char) -> Bool {
  char is '\u{590}'..='\u{8ff}' | '\u{fb1d}'..='\u{fdff}' | '\u{fe70}'..='\u{fefc}'
    | '\u{10800}'..='\u{10fff}' | '\u{1e800}'..='\u{1efff}' | '\u{200f}' | '\u{202a}'..='\u{202e}'
    | '\u{2066}'..='\u{2069}'
}
