// Marks one script, from the bytes of its file to the bytes that replace them.
import scan
import unicode
import ./approved { ApprovedList }
import ./planner { Reason, Unresolved }
import ./script
import ./tags

pub data Finding { line: Int, words: Text, reason: Reason }
pub data Marked { contents: List<u8>, findings: List<Finding> }

fn describe(reason: Reason) -> (Str, Str) {
  match reason {
    :unknown_name => ("unknown", "isn't in the approved list")
    :unknown_number => ("unknown", "fits no number in the approved list")
    :doubtful(:capitals) => ("unknown", "is only listed with other capitals")
    :doubtful(:other_district) => ("unknown", "is only listed for other districts")
    :doubtful(:unlisted_district) =>
      ("ambiguous", "depends on the district, and no row names this one")
    :doubtful(:context) => ("ambiguous", "isn't settled by the words around it")
    :doubtful(:conflict) => ("ambiguous", "fits rows that disagree")
    :overlap => ("ambiguous", "can be divided into listed terms in more than one way")
    :split => ("ambiguous", "is split by a tag or a line break")
    :local_capitals => ("ambiguous", "has a row for this district with other capitals")
    :everyday_word => ("ambiguous", "may be an everyday word")
    :part_of_number => ("ambiguous", "may be part of the number before it")
    :reserved_symbol => ("invalid", "isn't allowed in SSML, so write it as a word")
  }
}

pub fn Finding.message(self) -> Text {
  (label, explanation) = describe(@reason)
  "{label}: \"{@words}\" {explanation}"
}

fn findings_of(text: Str, unresolved: [Unresolved]) -> List<Finding> {
  lines = scan.LineIndex.new(text)
  unresolved.map(each => {
    words = unicode.words(text[each.start..each.end]).join(" ")
    Finding { line: lines.line_at(each.start), words, reason: each.reason }
  })
}

// Each unresolved term has a finding with its reason, in the same order.
spec fn are_listed(unresolved: [Unresolved], findings: [Finding]) -> Bool {
  findings.size == unresolved.size
    and every at, each in unresolved { findings[at].reason == each.reason }
}

// An earlier run's tags are removed first, since the list or the district may have changed.
pub fn mark(contents: [u8], list: ApprovedList) -> Marked {
  // Removing the inserted tags gives back the original message exactly.
  claim if succeeds { tags.stripped(result.contents) == tags.stripped(contents) }
  claim if succeeds and not contents.contains("<!--auto:") {
    tags.stripped(result.contents) == contents
  }

  // What's written and listed is just what was planned for the original message.
  claim if succeeds {
    message = tags.remove_inserted(contents)
    planned = planner.plan(script.parse(message), list)
    tags.is_tagged(result.contents, message, planned.hints)
      and are_listed(planned.unresolved, result.findings)
  }

  original = tags.remove_inserted(contents)

  // One is only left if somebody pasted another inside it.
  if tags.find_inserted(original) is some(at) { fail script.malformed(original, at, :tag_in_hint) }

  source = script.parse(original)
  plan = planner.plan(source, list)
  Marked {
    contents: tags.insert(original, plan.hints),
    findings: findings_of(source.text, plan.unresolved),
  }
}
