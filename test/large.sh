#!/bin/sh
# Marks a script of 50,000 lines, with a list of 400,000 names, the size of a national gazetteer.
set -eu

# Each number becomes a name of its own, made of letters.
name='function name(n,  s) { for (; n > 0; n = int(n / 26)) s = s sprintf("%c", 97 + n % 26); return "Wy" s }'

cp "$(dirname "$0")/../example/list.csv" list.csv
seq 400000 | awk "$name"' { print name($1) ",Gippsland,,,,sub,town,," }' >> list.csv
echo 'District: Gippsland' > original
seq 50000 | awk "$name"' { print "Main St is closed 5 km from " name($1) ". Call 000." }' >> original

cp original script
"$PROGRAM" mark --list list.csv script
[ "$(grep -o '<!--auto:' script | wc -l)" -eq 250000 ]
"$PROGRAM" strip script
cmp original script

# Each range gets its own digits and its own reading, even if a number has a million digits.
{ seq 50000; printf '%01000000d\n' 7; } > numbers
{ echo 'District: Gippsland'; sed 's/.*/Expect &-0& mm./' numbers; } > original
cp original script
"$PROGRAM" mark --list list.csv --readings script > out
awk '{ print "script:" NR + 1 ": reading: \"" $1 "-0" $1 "\" sub \"" $1 " to 0" $1 "\" (list.csv:25)" }' \
  numbers | cmp - out
sed 's|.*|Expect <sub alias="& to 0&">&-0&</sub> mm.|' numbers > expected
sed '1d; s/<!--auto:........-->//' script | cmp expected -
"$PROGRAM" strip script
cmp original script

# Each bare & is escaped and restored, even if a line has 200,000 of them.
echo 'A&E,,,,,sub,A and E,,' >> list.csv
{
  echo 'District: Gippsland'
  seq 50000 | sed 's/.*/Take food \& water to A\&E or A\&amp;E./'
  seq 200000 | awk '{ printf "&a" }'
} > original
cp original script
sed 's/&amp;/\&/g; s/&/\&amp;/g' original > typed
"$PROGRAM" mark --list list.csv script typed
sed 's/<!--[^>]*>//g' typed > expected
sed 's/<!--[^>]*>//g' script | cmp expected -
"$PROGRAM" strip script
cmp original script

# One word can have 200,000 tags in it, and one paragraph as many lines that aren't spoken.
{
  echo 'District: Gippsland'
  printf 'Leave Moe'
  seq 200000 | awk '{ printf "<!-- x -->a" }'
  echo '. Avoid High'
  seq 200000 | sed 's|.*|<desc>phone ringing</desc>|'
  echo 'St Helens.'
} > original
cp original script
"$PROGRAM" mark --list list.csv script > out || [ $? -eq 1 ]
diff - out <<'END'
script:2: ambiguous: "Moe" is split by a tag or a line break
script:200003: ambiguous: "St" isn't settled by the words around it
END
cmp original script
