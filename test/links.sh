#!/bin/sh
# Runs the built program, $PROGRAM, among real links, where its limits apply.
set -eu

# Eight deals at once share out the 256 phrases of two beats, by eight paths to one record.
mkdir -p shared/A/below shared/B shared/elsewhere
cd shared
for folder in . A A/below B; do
  printf 'step | 1/4 | step | shift\ndig | 1/4 | dig | stay\n' > "$folder/steps.txt"
done
echo '{"phrases":[]}' > A/below/record.json
ln -s record.json A/below/practiced.json
ln -s below/record.json A/practiced.json
ln -s ../A/practiced.json B/practiced.json
ln -s "$PWD/B/practiced.json" practiced.json
ln -s A shortcut

deal_from() { (cd "$1" && "$PROGRAM" deal -n 32 --beats 2 --folder "$2") >> hands & }
for folder in . A B shortcut; do deal_from . "$folder"; done
deal_from A .
deal_from A below
deal_from A/below .
deal_from elsewhere ../A
wait
[ "$(grep '^Phrase' hands | sort -u | wc -l)" -eq 256 ]
"$PROGRAM" count --beats 2 | grep -q '^in all  *256  *0$'
cd ..
