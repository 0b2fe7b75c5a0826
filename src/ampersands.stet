// Decides which bare ampersands of a script are saved as &amp;.
import ./characters
import ./script { Passage, Script }

// Two or more ASCII letters, digits or #s follow this byte, and then a semicolon.
spec fn looks_like_escape(text: [u8], at: Int) -> Bool {
  0 <= at and any end in at + 3..text.size {
    text[end] == ';'
      and every inner in at + 1..end { text[inner] is 'a'..='z' | 'A'..='Z' | '0'..='9' | '#' }
  }
}

spec fn should_escape(text: [u8], passage: Passage, earlier: Set<Size>, at: Size) -> Bool {
  passage.start <= at < passage.end
    and characters.is_bare_ampersand(text, at)
    and (earlier.has(at) or not (passage.is_hinted or looks_like_escape(text, at)))
}

// Returns their positions in the script's text. One that an earlier run escaped stays so, or a
// person would make it invalid by putting a hint around it.
pub fn to_escape(source: Script, earlier: Set<Size>) -> Set<Size> {
  claim every at: Size {
    result.has(at)
      == any passage in source.passages { should_escape(source.text, passage, earlier, at) }
  }

  var escapes = Set<Size>()
  for passage in source.passages {
    for at in passage.start..passage.end {
      is_bare = source.text[at] == '&' and characters.reference_at(source.text, at) is none
      if not is_bare { continue }

      is_left = passage.is_hinted or characters.looks_like_reference(source.text, at)
      if earlier.has(at) or not is_left { escapes.add(at) }
    }
  }

  escapes
}
