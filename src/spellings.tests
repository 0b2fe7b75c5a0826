test "a row matches any gap, except a space where it has none" {
  gaps = ["", " ", "\t", "\n", "\n\n"]
  (listed, found) = (each(gaps), each(gaps))
  (row, words) = (Spelling.of_plain("#{listed}in"), Spelling.of_plain("1{found}in"))
  expect row.matches(words) == not (listed == "" and found is " " | "\t")
  expect row.key() == words.key()
}
