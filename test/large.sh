#!/bin/sh
# Runs the built program, $PROGRAM, on far more than a dancer would give it.
set -eu

# Sixty steps, for a whole chorus of 32 bars.
for length in 1/4 1/3 1/2 2/3 3/4 1 3/2 2/5 2 5/4; do
  for sounds in 'tap' 'tap tap' 'tap (brush) tap'; do
    for weight in shift stay; do
      echo "$sounds $weight $length | $length | $sounds | $weight"
    done
  done
done > steps.txt

chorus() { "$PROGRAM" "$@" --bars 32 --accents '1,2&,4'; }

chorus deal > dealt
number=$(awk 'NR == 1 { print $2 }' dealt)
[ "${#number}" -gt 400 ]
chorus show "$number" > shown
sed '/^$/,$d' dealt | diff - shown
[ "$(chorus depends | wc -l)" -eq 62 ]

# All 65,536 phrases of a bar are dealt, each once, before any comes around again.
printf 'step | 1/4 | step | shift\ndig | 1/4 | dig | stay\n' > steps.txt
"$PROGRAM" deal -n 65535 > dealt
"$PROGRAM" deal >> dealt
[ "$(grep '^Phrase' dealt | sort -u | wc -l)" -eq 65536 ]
"$PROGRAM" deal > dealt
grep -q '^No fresh phrases are left' dealt

# A number is taken back however long it is. This one has over 5,000 digits.
mkdir longest
{ cat steps.txt; echo 'toe | 1/4 | toe | stay'; } > longest/steps.txt
"$PROGRAM" deal --bars 1000 --folder longest > dealt
number=$(awk 'NR == 1 { print $2 }' dealt)
[ "${#number}" -gt 5000 ]
"$PROGRAM" unmark "$number" --bars 1000 --folder longest > unmarked
grep -qF "Phrase $number is fresh" unmarked

# Eight deals at once share out the 256 phrases of two beats, and none is dealt twice.
for dancer in 1 2 3 4 5 6 7 8; do "$PROGRAM" deal -n 32 --beats 2 > "hand$dancer" & done
wait
[ "$(cat hand? | grep '^Phrase' | sort -u | wc -l)" -eq 256 ]

# So do eight that name one folder, each from a folder of its own.
rm practiced.json
for dancer in 1 2 3 4 5 6 7 8; do
  mkdir "from$dancer"
  (cd "from$dancer" && "$PROGRAM" deal -n 32 --beats 2 --folder ..) > "hand$dancer" &
done
wait
[ "$(cat hand? | grep '^Phrase' | sort -u | wc -l)" -eq 256 ]
