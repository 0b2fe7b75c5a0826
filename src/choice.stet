// Chooses how a term is read, from the rows of the approved list, or says why it can't.
import unicode
import ./approved { ApprovedList, Cue, Row }
import ./context { Context, Neighbour }
import ./spellings { Spelling }
import ./tags { Tag }

// A district isn't listed if no row names it, so it may be a misspelling of one that is.
pub data District { key: Text, is_listed: Bool }

// One use of a term in a script.
pub data Mention { spelling: Spelling, district: District, context: Context }

pub type Doubt = capitals | unlisted_district | other_district | context | conflict

// A term that's settled with no tag is approved to be read as it's written. The line is that of the
// first row that won.
pub type Choice = settled(Tag?, list_line: Int) | doubtful(Doubt)

fn is_met(cues: [Cue], neighbour: Neighbour) -> Bool {
  cues.any(cue => match cue {
    :class(class) => class == neighbour.class
    :text(text) => text == neighbour.text
  })
}

fn fits_context(row: Row, around: Context) -> Bool {
  (row.previous.is_empty() or is_met(row.previous, around.previous))
    and (row.next.is_empty() or is_met(row.next, around.next))
    and (row.nearby.is_empty() or around.nearby.any(word => is_met(row.nearby, word)))
}

pub fn is_local(row: Row) -> Bool { not row.districts.is_empty() }

fn has_cues(row: Row) -> Bool {
  not (row.previous.is_empty() and row.next.is_empty() and row.nearby.is_empty())
}

fn covers(row: Row, district: District) -> Bool {
  not is_local(row) or row.districts.has(district.key)
}

// A row for a district and a row for a context can't be ranked, so neither overrides the other.
fn overrides(row: Row, other: Row) -> Bool {
  claim result == (conditions(row) > conditions(other))

  (is_local(row) > is_local(other) and has_cues(row) >= has_cues(other))
    or (is_local(row) >= is_local(other) and has_cues(row) > has_cues(other))
}

fn most_specific(rows: [Row]) -> List<Row> {
  claim result.is_empty() == rows.is_empty()
  claim every row in result {
    rows.has(row) and every other in rows { conditions(other) <= conditions(row) }
  }

  claim every row in rows {
    result.has(row) or any other in rows { conditions(other) > conditions(row) }
  }

  rows.filter(row => not rows.any(other => overrides(other, row)))
}

// The claims use these in place of the functions above, so that a slip there can't hide itself.
spec fn satisfies(neighbour: Neighbour, cues: [Cue]) -> Bool {
  any cue in cues {
    (cue is :class(class) and class == neighbour.class)
      or (cue is :text(text) and text == neighbour.text)
  }
}

pub spec fn is_for_district(row: Row, key: Text) -> Bool {
  row.districts.size == 0 or row.districts.has(key)
}

spec fn is_for_context(row: Row, around: Context) -> Bool {
  (row.previous.size == 0 or satisfies(around.previous, row.previous))
    and (row.next.size == 0 or satisfies(around.next, row.next))
    and (row.nearby.size == 0 or any word in around.nearby { satisfies(word, row.nearby) })
}

spec fn applies(row: Row, mention: Mention) -> Bool {
  row.is_spelled(mention.spelling)
    and is_for_district(row, mention.district.key)
    and is_for_context(row, mention.context)
}

spec fn conditions(row: Row) -> Int {
  min(row.districts.size, 1) + min(row.previous.size + row.next.size + row.nearby.size, 1)
}

spec fn wins(row: Row, rows: [Row], mention: Mention) -> Bool {
  applies(row, mention) and every other in rows {
    if applies(other, mention) { conditions(other) <= conditions(row) }
  }
}

// The most specific rows that apply all give this reading, and a misspelled district can't matter.
pub spec fn settles(rows: [Row], mention: Mention, reading: Tag?) -> Bool {
  opaque

  (any row in rows { wins(row, rows, mention) })
    and (every row in rows {
      if wins(row, rows, mention) { row.tag == reading }
    })
    and (mention.district.is_listed or every row in rows {
      if row.is_spelled(mention.spelling) { row.districts.size == 0 }
    })
}

fn winners(rows: [Row], mention: Mention) -> List<Row> {
  claim every row in result { rows.has(row) and wins(row, rows, mention) }
  claim every row in rows {
    if wins(row, rows, mention) { result.has(row) }
  }

  claim result.is_empty() == every row in rows { not applies(row, mention) }

  fitting = rows.filter(row => {
    covers(row, mention.district)
      and fits_context(row, mention.context)
      and row.is_spelled(mention.spelling)
  })

  prove every row in fitting { rows.has(row) and applies(row, mention) }

  if fitting.size == 1 { fitting } else { most_specific(fitting) }
}

pub fn choose(rows: [Row], mention: Mention) -> Choice {
  // A term is doubtful just if the rows don't settle it.
  claim if result is :settled(reading, _) { settles(rows, mention, reading) }
  claim every reading: Tag? {
    if settles(rows, mention, reading) { result is :settled(tag, _) and tag == reading }
  }

  // The line is that of the first row that wins.
  claim if result is :settled(_, line) {
    (any row in rows { wins(row, rows, mention) and row.line == line }) and every row in rows {
      if wins(row, rows, mention) { line <= row.line }
    }
  }

  spelling = mention.spelling
  if not rows.any(row => row.is_spelled(spelling)) { return :doubtful(:capitals) }
  if not mention.district.is_listed
      and rows.any(row => is_local(row) and row.is_spelled(spelling)) {
    return :doubtful(:unlisted_district)
  }

  if not rows.any(row => covers(row, mention.district) and row.is_spelled(spelling)) {
    return :doubtful(:other_district)
  }

  best = winners(rows, mention)
  first = best.min_by(row => row.line) else return :doubtful(:context)
  if best.all(row => row.tag == first.tag) {
    :settled(first.tag, first.line)
  } else {
    :doubtful(:conflict)
  }
}

// A general row mustn't settle a term whose local row was only passed over for its capitals.
pub fn misses_local_row(list: ApprovedList, rows: [Row], mention: Mention) -> Bool {
  proved require rows == list.rows_like(mention.spelling)
  claim result == is_local_but_for_capitals(list, mention)

  spelling = mention.spelling
  if not spelling.has_capital() { return false }
  if rows.any(row => fits_locally(row, mention) and row.is_spelled(spelling)) { return false }

  // A row in capitals can have other letters, as when ß becomes SS.
  has_local_row(rows, mention) or has_local_row(list.rows_like(spelling.upper()), mention)
}

fn has_local_row(rows: [Row], mention: Mention) -> Bool {
  rows.any(row => fits_locally(row, mention))
}

// A district that no row names may be a misspelling of any that a row does.
fn fits_locally(row: Row, mention: Mention) -> Bool {
  if not mention.district.is_listed { return is_local(row) }
  row.districts.has(mention.district.key) and fits_context(row, mention.context)
}

// The term has a capital, and no local row counts for it, but one would if capitals didn't matter.
pub spec fn is_local_but_for_capitals(list: ApprovedList, mention: Mention) -> Bool {
  opaque

  spelling = mention.spelling
  spelling.text.chars.any(unicode.is_upper)
    and (every row in list.rows_like(spelling) {
      if row.is_spelled(spelling) { not counts_as_local(row, mention) }
    })
    and (is_listed_locally(list, spelling, mention)
      or is_listed_locally(list, spelling.upper(), mention))
}

spec fn is_listed_locally(list: ApprovedList, spelling: Spelling, mention: Mention) -> Bool {
  any row in list.rows_like(spelling) { counts_as_local(row, mention) }
}

// The row is for this district and context, or for any district if no row names this one.
spec fn counts_as_local(row: Row, mention: Mention) -> Bool {
  if mention.district.is_listed {
    row.districts.has(mention.district.key) and is_for_context(row, mention.context)
  } else {
    row.districts.size > 0
  }
}

// Such rows may be for an abbreviation, as ACT is, and not for a word that's typed in capitals.
pub fn rests_on_capitals(rows: [Row], mention: Mention) -> Bool {
  claim result == is_won_by_capitals(rows, mention)

  mention.spelling.is_in_capitals()
    and winners(rows, mention).all(row => row.spelling.is_in_capitals() and not has_cues(row))
}

// The term and every winning row are all in capitals, and none of those rows asks for a context.
pub spec fn is_won_by_capitals(rows: [Row], mention: Mention) -> Bool {
  opaque

  not mention.spelling.text.chars.any(unicode.is_lower) and every row in rows {
    if wins(row, rows, mention) {
      not row.spelling.text.chars.any(unicode.is_lower)
        and row.previous.size + row.next.size + row.nearby.size == 0
    }
  }
}
