#!/bin/sh
# Marks a script of 50,000 lines, with a list of 400,000 names, the size of a national gazetteer.
set -eu

# Each number becomes a name of its own, made of letters.
name='function name(n,  s) { for (; n > 0; n = int(n / 26)) s = s sprintf("%c", 97 + n % 26); return "Wy" s }'

cp "$(dirname "$0")/../example/list.csv" list.csv
seq 400000 | awk "$name"' { print name($1) ",Gippsland,,,,sub,town," }' >> list.csv
echo 'District: Gippsland' > original
seq 50000 | awk "$name"' { print "Main St is closed 5 km from " name($1) ". Call 000." }' >> original

cp original script
"$PROGRAM" mark --list list.csv script
[ "$(grep -o '<!--auto:' script | wc -l)" -eq 250000 ]
"$PROGRAM" strip script
cmp original script
