// For a generic claim, `stet prove --list-claims` shows only the verdict of the first program that
// uses it, in order of path. This one sorts before the demo, and uses every claim with both types
// of name, so the list shows both.

must terminate
must be proved

import /proved

fn main() {
  proved.use_text_names([], [], []) catch problem { panic("{problem}") }
  proved.use_int_names([], [], []) catch problem { panic("{problem}") }
}
