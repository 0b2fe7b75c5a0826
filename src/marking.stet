// Marks one script, from the bytes of its file to the bytes that replace them.
import scan
import unicode
import ./approved { ApprovedList }
import ./characters
import ./planner { Reason, Unresolved }
import ./script
import ./tags { Insertion, Tag }

// What happened to some words: they were listed for staff, or were given a tag.
pub type Outcome = finding(Unresolved) | reading(Insertion)

pub data Entry { line: Int, words: Text, outcome: Outcome }
pub data Marked { contents: List<u8>, report: List<Entry> }

fn describe(reason: Reason) -> (Str, Str) {
  match reason {
    :unknown_name => ("unknown", "isn't in the approved list")
    :unknown_number => ("unknown", "fits no number in the approved list")
    :doubtful(:capitals) => ("unknown", "is only listed with other capitals")
    :doubtful(:other_district) => ("unknown", "is only listed for other districts")
    :doubtful(:unlisted_district) =>
      ("ambiguous", "depends on the district, and no row names this one")
    :doubtful(:context) => ("ambiguous", "isn't settled by the words around it")
    :doubtful(:conflict) => ("ambiguous", "fits rows that disagree")
    :overlap => ("ambiguous", "can be divided into listed terms in more than one way")
    :split => ("ambiguous", "is split by a tag or a line break")
    :local_capitals => ("ambiguous", "has a row for this district with other capitals")
    :everyday_word => ("ambiguous", "may be an everyday word")
    :part_of_number => ("ambiguous", "may be part of the number before it")
    :invalid_symbol => ("invalid", "isn't allowed in SSML, so write it as a word")
  }
}

fn describe_tag(tag: Tag) -> Text {
  ending = if tag.format is some(format) { " format \"{format}\"" } else { "" }
  "{tag.element.label} \"{tag.value}\"{ending}"
}

pub fn Entry.message(self, list_name: Str) -> Text {
  match @outcome {
    :finding(unresolved) => {
      (label, explanation) = describe(unresolved.reason)
      "{label}: \"{@words}\" {explanation}"
    }
    :reading(insertion) =>
      "reading: \"{@words}\" {describe_tag(insertion.tag)} ({list_name}:{insertion.list_line})"
  }
}

fn entry_of(text: Str, lines: scan.LineIndex, take outcome: Outcome) -> Entry {
  (start, end) = match outcome {
    :finding(unresolved) => (unresolved.start, unresolved.end)
    :reading(insertion) => (insertion.start, insertion.end)
  }

  Entry { line: lines.line_at(start), words: unicode.words(text[start..end]).join(" "), outcome }
}

// Merges the two lists, which are each in the order of the script.
fn report_of(text: Str, unresolved: [Unresolved], insertions: [Insertion]) -> List<Entry> {
  claim are_reported(unresolved, insertions, result)

  lines = scan.LineIndex.new(text)
  var report = List<Entry>(), findings = 0, readings = 0
  while findings < unresolved.size or readings < insertions.size {
    invariant 0 <= findings <= unresolved.size and 0 <= readings <= insertions.size
    invariant are_reported(unresolved[..findings], insertions[..readings], report)

    is_finding_next = readings == insertions.size
      or (findings < unresolved.size and unresolved[findings].start < insertions[readings].start)
    if is_finding_next {
      report.push(entry_of(text, lines, :finding(unresolved[findings])))
      findings += 1
    } else {
      report.push(entry_of(text, lines, :reading(insertions[readings])))
      readings += 1
    }
  }

  report
}

// The report's findings are just these terms, and its readings just these insertions, each in
// order.
spec fn are_reported(unresolved: [Unresolved], insertions: [Insertion], report: [Entry]) -> Bool {
  outcomes = report.map(entry => entry.outcome)
  outcomes.filter(each => each is :finding(_)) == unresolved.map(each => Outcome.finding(each))
    and outcomes.filter(each => each is :reading(_))
      == insertions.map(each => Outcome.reading(each))
}

// An earlier run's tags are removed first, since the list or the district may have changed.
pub fn mark(contents: [u8], list: ApprovedList, with_readings: Bool = false) -> Marked {
  // Removing the inserted tags gives back the original message exactly.
  claim if succeeds { tags.stripped(result.contents) == tags.stripped(contents) }
  claim if succeeds and not contents.contains("<!--auto:") {
    tags.stripped(result.contents) == contents
  }

  // What's written and reported is just what was planned for the original message.
  claim if succeeds {
    message = tags.original_of(contents)
    planned = planner.plan(script.parse(message.text), list, message.escapes)
    tags.is_tagged(result.contents, message.text, planned.insertions, planned.escapes)
      and are_reported(
        planned.unresolved,
        if with_readings { planned.insertions } else { [] },
        result.report,
      )
  }

  // If nothing is listed, every bare & in the message's words is one of those that were escaped.
  claim if succeeds and every entry in result.report { entry.outcome is :reading(_) } {
    message = tags.original_of(contents)
    parsed = script.parse(message.text)
    escapes = planner.plan(parsed, list, message.escapes).escapes
    every passage in parsed.passages {
      every at in passage.start..passage.end {
        if characters.is_bare_ampersand(parsed.text, at) { escapes.has(at) }
      }
    }
  }

  original = tags.original_of(contents)

  // One is only left if somebody pasted another inside it.
  if tags.find_inserted(original.text) is some(at) {
    fail script.malformed(original.text, at, :tag_in_hint)
  }

  source = script.parse(original.text)
  plan = planner.plan(source, list, original.escapes)
  Marked {
    contents: tags.insert(original.text, plan.insertions, plan.escapes),
    report: report_of(
      source.text,
      plan.unresolved,
      if with_readings { plan.insertions } else { [] },
    ),
  }
}
