// Decides which bare ampersands of a script are saved as &amp;.
import ./characters
import ./script { Script }

// Returns their positions in the script's text. One that an earlier run escaped stays so, or a
// person would make it invalid by putting a hint around it.
pub fn to_escape(source: Script, earlier: Set<Size>) -> Set<Size> {
  var escapes = Set<Size>()
  for passage in source.passages {
    for at in passage.start..passage.end {
      is_bare = source.text[at] == '&' and characters.reference_at(source.text, at) is none
      if not is_bare { continue }

      is_left = passage.is_hinted or characters.looks_like_reference(source.text, at)
      if earlier.has(at) or not is_left { escapes.add(at) }
    }
  }

  escapes
}
