import ./helpers { heading }
import ./list_csv { parse }

fn ApprovedList.has_in_any_case(self, term: Str) -> Bool {
  not @rows_like(Spelling.of_plain(term)).is_empty()
}

test "a row matches its own capitals, or all capitals" {
  list = parse(heading + "Sale,,,,,plain,\n")
  row = list.rows_like(Spelling.of_plain("sale"))[0]
  expect ["Sale", "SALE", "sale"].map(term => row.is_spelled(Spelling.of_plain(term)))
    == [true, true, false]
  expect list.has_in_any_case("sale") and not list.has_in_any_case("Salem")
}

test "districts are the same only if they differ just in capitals and spacing" {
  key = district_key("North East Tasmania")
  expect district_key(" NORTH\u{a0}east  Tasmania") == key
  expect district_key(each("North East", "North East Victoria", "East Tasmania")) != key
}

test "# stands for one digit" {
  list = parse(heading + "1800 ### ###,,,,,say-as,telephone\n")
  expect list.has_in_any_case("1800 226 226")
  expect not list.has_in_any_case(each("1300 226 226", "1800 226 22", "1800 ### ###"))
}

test "a row with slots gives the row that would be written for the term's own digits" {
  cells = ",East,@word,km,wind,sub,"
  list = parse(heading + `{a}-{b:1-200}|{b} from {a}` + cells + `{a} to {b}`)
  term = each("080-100", "100 from 080")
  spelling = Spelling.of_plain(term)
  expect list.rows_like(spelling) == parse("{heading}{term}{cells}080 to 100").rows_like(spelling)
  expect list.has_in_any_case(term) and not list.has_in_any_case("80-201")
  expect list.districts.has("east")
}

test "digits and # keep their lengths in a row with slots" {
  list = parse(heading + `{d}/1/####,,,,,plain,`)
  expect list.has_in_any_case("17/1/2027")
  expect not list.has_in_any_case(each("17/1/27", "17/2/2027", "17/01/2027", "#/1/2027"))
}
