#!/bin/sh
# Tests the output and exit codes of the built program, $PROGRAM. It runs in an empty folder.
set -eu

# Runs a command, saves what it prints in the files out and err, and checks its exit code.
expect_exit() {
  expected_code=$1
  shift
  code=0
  "$@" > out 2> err || code=$?
  if [ "$code" != "$expected_code" ]; then
    echo "$*: expected exit code $expected_code, but got $code: $(cat err)"
    exit 1
  fi
}

expect_text() {
  grep -qF -- "$2" "$1" || { echo "expected '$2' in $1, but got: $(cat "$1")"; exit 1; }
}

# These are the examples in README.md.
cp -R "$(dirname "$0")/../example" .
cp example/flood.txt .
expect_exit 1 "$PROGRAM" mark --list example/list.csv flood.txt
diff - out <<'END'
flood.txt:6: ambiguous: "St" isn't settled by the words around it
flood.txt:6: unknown: "Branxholm" isn't in the approved list
END

expect_text flood.txt '<phoneme alphabet="ipa" ph="ˈdɑːbi">Derby</phoneme>'
expect_text flood.txt '<sub alias="Street">St</sub> is closed'
expect_text flood.txt '<sub alias="Saint">St</sub> Helens or <sub alias="Lonnie">Launceston</sub>'
expect_text flood.txt '<say-as interpret-as="cardinal">112</say-as> '
expect_text flood.txt '<say-as interpret-as="telephone">112</say-as>.'
expect_text flood.txt 'Avoid High St Branxholm.'
expect_text flood.txt '<sub alias="80 to 100">80-100</sub>'
expect_text flood.txt '<say-as interpret-as="time" format="hms24">14:30</say-as>'
expect_text flood.txt '<say-as interpret-as="date" format="dmy">7/1/2027</say-as>'

expect_exit 1 "$PROGRAM" mark --list example/list.csv --readings --dry-run flood.txt
diff - out <<'END'
flood.txt:3: reading: "Ringarooma" phoneme "ˌɹɪŋəˈɹuːmə" (example/list.csv:5)
flood.txt:3: reading: "Derby" phoneme "ˈdɑːbi" (example/list.csv:3)
flood.txt:4: reading: "St" sub "Street" (example/list.csv:10)
flood.txt:4: reading: "112" say-as "cardinal" (example/list.csv:23)
flood.txt:4: reading: "m" sub "metres" (example/list.csv:20)
flood.txt:5: reading: "St" sub "Saint" (example/list.csv:11)
flood.txt:6: ambiguous: "St" isn't settled by the words around it
flood.txt:6: unknown: "Branxholm" isn't in the approved list
flood.txt:7: reading: "SES" say-as "characters" (example/list.csv:17)
flood.txt:7: reading: "132 500" say-as "telephone" (example/list.csv:22)
flood.txt:7: reading: "000" sub "triple zero" (example/list.csv:21)
flood.txt:7: reading: "112" say-as "telephone" (example/list.csv:22)
flood.txt:8: reading: "80-100" sub "80 to 100" (example/list.csv:25)
flood.txt:8: reading: "km/h" sub "kilometres per hour" (example/list.csv:19)
flood.txt:8: reading: "14:30" say-as "time" format "hms24" (example/list.csv:26)
flood.txt:8: reading: "7/1/2027" say-as "date" format "dmy" (example/list.csv:27)
END

expect_exit 0 "$PROGRAM" strip flood.txt
cmp example/flood.txt flood.txt

# A finding stays on one line, whatever its script is called.
odd_name=$(printf 'two\nlines')
cp flood.txt "$odd_name"
expect_exit 1 "$PROGRAM" mark --list example/list.csv "$odd_name"
[ "$(wc -l < out)" -eq 2 ]

# Findings that can't be printed are an error.
if [ -w /dev/full ]; then
  expect_exit 2 sh -c '"$@" > /dev/full' sh "$PROGRAM" mark --list example/list.csv flood.txt
  expect_text err 'output was lost'
fi

# Every finding of every script is printed, however many there are and however alike.
{ echo 'District: Gippsland'; seq 50000 | sed 's/.*/Omeo/'; } > unknown
seq 2 50001 | sed "s/.*/unknown:&: unknown: \"Omeo\" isn't in the approved list/" > expected
for n in $(seq 100 399); do
  printf 'District: Gippsland\nOmeo, Omeo\n' > "short$n"
  finding="short$n:2: unknown: \"Omeo\" isn't in the approved list"
  printf '%s\n' "$finding" "$finding" >> expected
done

for dry_run in --dry-run ''; do
  expect_exit 1 "$PROGRAM" mark --list example/list.csv $dry_run unknown short*
  cmp expected out
done

# A reader that stops early doesn't hold up the next script. These findings overfill a pipe.
cp example/flood.txt next
{ "$PROGRAM" mark --list example/list.csv unknown next 2> err || echo $? > code; } | head -1 > out
cmp flood.txt next
[ "$(cat code)" -eq 2 ]
expect_text err 'output was lost'

expect_exit 2 "$PROGRAM" strip missing
expect_text err 'no such file or folder'

expect_exit 0 "$PROGRAM" --help
expect_text out usage
