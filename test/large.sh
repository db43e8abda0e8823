#!/bin/sh
# Runs the built program, $PROGRAM, on far more than a dancer would give it.
set -eu

# Sixty steps, for a whole chorus of 32 bars.
for length in 1/4 1/3 1/2 2/3 3/4 1 3/2 2/5 2 5/4; do
  for sounds in 'tap' 'tap tap' 'tap (brush) tap'; do
    for weight in shift stay; do
      echo "$sounds $weight $length | $length | $sounds | $weight"
    done
  done
done > steps.txt

chorus() { "$PROGRAM" "$@" --bars 32 --accents '1,2&,4'; }

chorus deal > dealt
number=$(awk 'NR == 1 { print $2 }' dealt)
[ "${#number}" -gt 400 ]
chorus show "$number" > shown
sed '/^$/,$d' dealt | diff - shown
[ "$(chorus depends | wc -l)" -eq 62 ]

# All 65,536 phrases of a bar are dealt, each once, before any comes around again.
printf 'step | 1/4 | step | shift\ndig | 1/4 | dig | stay\n' > steps.txt
"$PROGRAM" deal -n 65535 > dealt
"$PROGRAM" deal >> dealt
[ "$(grep '^Phrase' dealt | sort -u | wc -l)" -eq 65536 ]
"$PROGRAM" deal > dealt
grep -q '^No fresh phrases are left' dealt

# Taking back a deal of half of them, all repeats, puts each where it was.
"$PROGRAM" undo > /dev/null
cp practiced.json before
"$PROGRAM" deal -n 65536 --ending loops > /dev/null
[ "$("$PROGRAM" undo)" = 'Took back the last deal. Phrases made fresh: 0' ]
cmp before practiced.json

# Taking back a deal of them all, when all were fresh, leaves nothing practiced.
rm practiced.json
"$PROGRAM" deal -n 65536 > /dev/null
[ "$("$PROGRAM" undo)" = 'Took back the last deal. Phrases made fresh: 65,536' ]
[ "$(cat practiced.json)" = '{"phrases":[]}' ]
mv before practiced.json

# A number is taken back however long it is. This one has over 5,000 digits.
mkdir longest
{ cat steps.txt; echo 'toe | 1/4 | toe | stay'; } > longest/steps.txt
"$PROGRAM" deal --bars 1000 --folder longest > dealt
number=$(awk 'NR == 1 { print $2 }' dealt)
[ "${#number}" -gt 5000 ]
"$PROGRAM" unmark "$number" --bars 1000 --folder longest > unmarked
grep -qF "Phrase $number is fresh" unmarked

# Eight deals at once share out the 256 phrases of two beats, and none is dealt twice.
for dancer in 1 2 3 4 5 6 7 8; do "$PROGRAM" deal -n 32 --beats 2 > "hand$dancer" & done
wait
[ "$(cat hand? | grep '^Phrase' | sort -u | wc -l)" -eq 256 ]

# So do eight that name one folder, each from a folder of its own.
rm practiced.json
for dancer in 1 2 3 4 5 6 7 8; do
  mkdir "from$dancer"
  (cd "from$dancer" && "$PROGRAM" deal -n 32 --beats 2 --folder ..) > "hand$dancer" &
done
wait
[ "$(cat hand? | grep '^Phrase' | sort -u | wc -l)" -eq 256 ]

# A dozen rules of the costliest kind, where no two begin or end with the same two steps.
"$PROGRAM" init --folder ruled > /dev/null
cat > ruled/rules.txt <<RULES
never | step | stamp | flap
never | stamp | shuffle | ball change
never | shuffle | flap | paradiddle
never | flap | ball change | toe
never | ball change | paradiddle | hop
never | paradiddle | toe | heel drop
never | toe | hop | step
never | hop | heel drop | stamp
never | heel drop | step | shuffle
never | step | shuffle | paradiddle
never | stamp | flap | toe
never | shuffle | ball change | hop
RULES
timeout 2 "$PROGRAM" count --bars 8 --folder ruled > /dev/null
timeout 2 "$PROGRAM" deal --bars 8 --folder ruled > /dev/null
timeout 10 "$PROGRAM" depends --bars 8 --folder ruled > /dev/null

# They hold through a whole chorus, danced twice so that its end meets its beginning.
"$PROGRAM" deal -n 200 --bars 32 --folder ruled > dealt
number=$(awk 'NR == 1 { print $2 }' dealt)
"$PROGRAM" list --from "$number" -n 200 --bars 32 --folder ruled > listed
sed -n 2p listed | grep -q "^$number .* no "
sed 's/^never | //; s/ | /","/g; s/.*/"&"/' ruled/rules.txt > banned
sed 's/,"last_deal".*//' ruled/practiced.json > phrases
sed 's/\],\[/\n/g' phrases | sed 's/.*\[//; s/\].*//; s/.*/&,&/' > twice
[ "$(grep -c . twice)" -eq 201 ]
[ "$(grep -cFf banned twice)" -eq 0 ]
