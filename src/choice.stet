// Chooses how a term is read, from the rows of the approved list, or says why it can't.
import ./approved { Cue, Row }
import ./context { Context, Neighbour }
import ./tags { Tag }

// A district isn't listed if no row names it, so it may be a misspelling of one that is.
pub data District { key: Text, is_listed: Bool }

// One use of a term in a script.
pub data Mention { spelling: Text, district: District, context: Context }

pub type Doubt = capitals | unlisted_district | other_district | context | conflict

// A term that's settled with no tag is approved to be read as it's written.
pub type Choice = settled(Tag?) | doubtful(Doubt)

fn is_met(cues: [Cue], neighbour: Neighbour) -> Bool {
  cues.any(cue => match cue {
    :class(class) => class == neighbour.class
    :text(text) => text == neighbour.text
  })
}

fn fits_context(row: Row, around: Context) -> Bool {
  (row.previous.is_empty() or is_met(row.previous, around.previous))
    and (row.next.is_empty() or is_met(row.next, around.next))
    and (row.nearby.is_empty() or around.nearby.any(word => is_met(row.nearby, word)))
}

fn is_local(row: Row) -> Bool { not row.districts.is_empty() }

fn has_cues(row: Row) -> Bool {
  not (row.previous.is_empty() and row.next.is_empty() and row.nearby.is_empty())
}

fn covers(row: Row, district: District) -> Bool {
  not is_local(row) or row.districts.has(district.key)
}

// A row for a district and a row for a context can't be ranked, so neither overrides the other.
fn overrides(row: Row, other: Row) -> Bool {
  (is_local(row) > is_local(other) and has_cues(row) >= has_cues(other))
    or (is_local(row) >= is_local(other) and has_cues(row) > has_cues(other))
}

pub fn choose(rows: [Row], mention: Mention) -> Choice {
  spelled = rows.filter(row => row.is_spelled(mention.spelling))
  if spelled.is_empty() { return :doubtful(:capitals) }
  if not mention.district.is_listed and spelled.any(is_local) {
    return :doubtful(:unlisted_district)
  }

  in_district = spelled.filter(row => covers(row, mention.district))
  if in_district.is_empty() { return :doubtful(:other_district) }

  fitting = in_district.filter(row => fits_context(row, mention.context))
  best = fitting.filter(row => not fitting.any(other => overrides(other, row)))
  first = best.first() else return :doubtful(:context)
  if best.all(row => row.tag == first.tag) { :settled(first.tag) } else { :doubtful(:conflict) }
}
