import html

fn texts(text: Str) -> Text { split_plain(text).map(token => token.text).join("|") }
fn kinds(text: Str) -> Text { split_plain(text).map(token => token.kind.name).join(" ") }

expect texts("Bairnsdale-Dargo Rd, 'Moe'.") == "Bairnsdale|-|Dargo|Rd|,|'|Moe|'|."
expect texts("O’Connor O&apos;Connor A&E Moe's") == "O'Connor|O'Connor|A|&|E|Moe's"
expect texts("Ulur\u{331}u Malla\u{ad}coota") == "Ulu\u{1e5f}u|Mallacoota"
expect texts("5km on the M1, 90km/h") == "5|km|on|the|M1|,|90|km|/|h"

expect texts("10 000 homes") == "10 000|homes"
expect texts("1800\u{a0}226  226.") == "1800 226 226|."
expect texts("10\r\n000\r\n\r\n2") == "10 000|2"
expect texts(".5 or -3 or 5-10 or 1,500.5, 3:30") == ".5|or|-3|or|5-10|or|1,500.5|,|3:30"
expect texts("+61 or $5 or 1/2 or 5–10") == "+61|or|$5|or|1/2|or|5-10"
expect texts("Ph.132 500") == "Ph|.|132 500"

expect kinds("Leave Moe. Moe is 5") == "word name symbol name word number"
expect kinds("LEAVE MOE NOW") == "word name word"
expect kinds("High St or 3rd St") == "possible_name name word possible_name name"
expect kinds("1st 2ND 4th") == "possible_name possible_name possible_name"
expect kinds("in Émeo or d'Entrecasteaux") == "word name word name"
expect kinds("on High") == "word name"
expect kinds("go\n- Leave: Do") == "word symbol word symbol word"

fn is_blank(text: Str) -> Bool {
  html.unescape(text).chars
    .all(c => c.is_space() or unicode.is_default_ignorable(c) or unicode.category(c) == :format)
}

test "the tokens hold everything but spaces and invisible characters, in order" (text: Text) {
  var at = 0
  for token in split_plain(text) {
    expect at <= token.start < token.end and is_blank(text[at..token.start])
    at = token.end
  }

  expect is_blank(text[at..])
}

table Piece | text: Str {
  digit     | "1"
  letter    | "a"
  space     | " "
  stop      | "."
  comma     | ","
  hyphen    | "-"
  dollar    | "$"
}

test "a number has parts if a tag cuts it, and none if there's no tag" {
  text = List.filled_by(4, _ => each(Piece.all).text).join("")
  whole = split_plain(text)
  for cut in 0..=text.size {
    passages = [
      Passage { start: 0, end: cut, is_hinted: false },
      Passage { start: cut + 3, end: text.size + 3, is_hinted: true },
    ]

    message = split("{text[..cut]}<w>{text[cut..]}", passages)
    has_part = any at in 0..message.size { is_in_cut_number(message, at) }
    cut_token = whole.first_where(token => token.start < cut < token.end)
    if cut_token?.kind == :number { expect has_part }
    if cut == 0 { expect not has_part }
  }
}
