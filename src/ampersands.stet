// Decides which bare ampersands of a script are saved as &amp;.
import ./characters
import ./script { Script }

// Returns their positions in the script's text.
pub fn to_escape(source: Script) -> Set<Size> {
  var escapes = Set<Size>()
  for passage in source.passages {
    for at in passage.start..passage.end {
      if source.text[at] != '&' or passage.is_hinted { continue }
      if not characters.looks_like_reference(source.text, at) { escapes.add(at) }
    }
  }

  escapes
}
