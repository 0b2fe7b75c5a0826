fn reading(written: Str, value: Str, term: Str) -> Text? {
  (outline, slots) = parse_written(written)
  fill(parse_value(value, pieces_of(outline, slots)), runs_of(term))
}

fn refusal(written: Str, value: Str = `{n}`) -> Text {
  _ = reading(written, value, "") catch e { return e.message }
  "accepted"
}

expect runs_of("") == [""]
expect runs_of("80-1#0") == ["", "80", "-", "1#0", ""]
expect runs_of("É1 ２") == ["É", "1", " ２"]

test "a value gets each slot's own digits, in any order and any number of times" {
  expect reading(`{low}-{high}`, `{low} to {high}`, "080-100") == "080 to 100"
  expect reading(`{a}/{ab}`, `{ab}, {a}{a}000`, "1/2") == "2, 11000"
  expect reading(`M1 {a}.##.{b}`, `{a} {b}`, "M1 22.33.444") == "22 444"
}

test "a slot goes back where it was in the spelling" {
  (outline, slots) = parse_written(`1#/{n}m`)
  expect outline == "1#/#m"
  expect fill(pieces_of("1#/# m", slots), runs_of("15/120 m")) == "1#/120 m"
}

test "bounds are inclusive, however many zeros lead the number" {
  number = each(0..=14)
  digits = "{"0".repeat(each(0, 1, 9, 40))}{number}"
  expect reading(`{n:01-12}`, `{n}`, digits) == if 1 <= number <= 12 { digits } else { none }
}

// These are 5 more than a power of two or of ten, so they would fit if they were cut short.
test "a long number only fits a slot with no bounds" {
  digits = each("1000000005", "4294967301", "18446744073709551621")
  expect reading(`{n}`, `{n}`, digits) == digits
  expect reading(`{n:0-999999999}`, `{n}`, digits) is none
}

test "a slot only takes the digits 0 to 9" {
  expect reading(`{n}`, `{n}`, each("", "#", "#5", "5#", "５")) is none
}

test "a brace that isn't part of a slot is refused" {
  text = each(`{`, `}`, `{n`, `n}`, `}n{`, `{{n}}`, `{n}}`, `{n}{`)
  message = "\"{text}\" has a brace that isn't part of a slot"
  expect refusal(text) == message and refusal(`{n}`, text) == message
}

test "a slot's name is just small letters" {
  expect refusal(each(`{}`, `{N}`, `{n1}`, `{a_b}`, `{ n}`, `{é}`, `{:1-2}`))
    == "a slot's name has to be letters from a to z"
}

test "bounds are two numbers of one to nine digits" {
  bounds = each("", "1", "1-", "-2", "1-2-3", "+1-2", "1 -2", "#-9", "1-2:3", "0-0000000001")
  expect refusal("\{n:{bounds}}")
    == "a slot's bounds have to be like 1-12, with one to nine digits each"
}

expect refusal(`{n:10-9}`) == "a slot's lower bound can't be above its upper one"
expect refusal(`{n:9-9}`) == "accepted"

test "a slot can't share a run of digits" {
  form = each(`1{n}`, `{n}1`, `#{n}`, `{n}#`, `{n}{m}`)
  expect refusal("{each("", "#-")}{form}{each("", "-#")}")
    == "a slot can't be directly beside a digit, a # or another slot"
}

expect refusal(`{n}-{n:1-2}`) == `"{n}-{n:1-2}" has two slots called n`
expect refusal(`{n}-{m}`) == `the value leaves out {m}`
expect refusal(`{m}`) == `{n} has to name a slot of every written form`
expect refusal(`{n:1-2}`, `{n:1-2}`) == `{n:1-2} has to name a slot of every written form`
