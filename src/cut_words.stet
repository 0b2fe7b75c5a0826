// Finds the words that a tag or a comment cuts, as in `<emphasis>m</emphasis>inutes`.
import ./characters { char_at }
import ./script { Passage }
import ./tokens

// Characters that no space parts, with the position in the script that each byte came from.
data Stretch { text: Text = "", origins: List<Size> = [], is_cut: Bool = false }

// Adds the positions inside the stretch's words if it's cut, and empties it. A number that's cut
// has its own rule, which is `tokens.is_part_of_number`.
fn Stretch.finish(edit self, edit inside: Set<Size>) {
  if @is_cut {
    for word in tokens.split_plain(@text) {
      if word.kind == :number { continue }
      inside.extend(@origins[word.start..word.end].filter(at => at > @origins[word.start]))
    }
  }

  @text.clear()
  @origins.clear()
  @is_cut = false
}

// Returns where the characters of each such word start, apart from its first.
pub fn inner_positions(text: Str, passages: [Passage]) -> Set<Size> {
  var inside = Set<Size>(), stretch = Stretch {}
  for passage in passages {
    if passage.boundary != :nothing { stretch.finish(edit inside) }
    stretch.is_cut = not stretch.text.is_empty()

    // Nothing between a passage's first space and its last can be cut.
    last_space = passage.start + (text[passage.start..passage.end].find_last(' ') else 0)
    var at = passage.start
    while char_at(text.bytes[..passage.end], at) is some((c, size)) {
      // No word has an &, and it mustn't start an escape when the stretch is read again.
      if c.is_space() or c == '&' {
        stretch.finish(edit inside)
        at = max(at + size, last_space)
      } else {
        stretch.text.push_char(c)
        stretch.origins.grow_to(stretch.text.size, at)
        at += size
      }
    }
  }

  stretch.finish(edit inside)
  inside
}
