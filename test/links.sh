#!/bin/sh
# Runs the built program, $PROGRAM, among real links, where its limits apply.
set -eu

# Runs the program from a folder, and checks that it's refused with these words. They're left in err.
expect_refusal() {
  words=$1 from=$2 code=0
  shift 2
  (cd "$from" && "$PROGRAM" "$@") > out 2> err || code=$?
  if [ "$code" != 1 ] || [ -s out ] || ! grep -qF -- "$words" err; then
    echo "$* from $from: expected a refusal with '$words', but got $code: $(cat out err)"
    exit 1
  fi
}

# Eight deals at once share out the 256 phrases of two beats, by eight paths to one record.
mkdir -p shared/A/below shared/B shared/elsewhere
cd shared
for folder in . A A/below B; do
  printf 'step | 1/4 | step | shift\ndig | 1/4 | dig | stay\n' > "$folder/steps.txt"
done
echo '{"phrases":[]}' > A/below/record.json
ln -s record.json A/below/practiced.json
ln -s below/record.json A/practiced.json
ln -s ../A/practiced.json B/practiced.json
ln -s "$PWD/B/practiced.json" practiced.json
ln -s A shortcut

deal_from() { (cd "$1" && "$PROGRAM" deal -n 32 --beats 2 --folder "$2") >> hands & }
for folder in . A B shortcut; do deal_from . "$folder"; done
deal_from A .
deal_from A below
deal_from A/below .
deal_from elsewhere ../A
wait
[ "$(grep '^Phrase' hands | sort -u | wc -l)" -eq 256 ]
"$PROGRAM" count --beats 2 | grep -q '^in all  *256  *0$'
cd ..

# A record that's there but can't be read stops each command that needs it, and changes no file.
"$PROGRAM" init --folder broken > /dev/null
ln -s gone.json broken/second.json
for target in kept.json gone/kept.json steps.txt/kept.json second.json practiced.json . \
    ../kept.json /nowhere/kept.json; do
  ln -sfn "$target" broken/practiced.json
  before=$(ls -AR broken; cksum broken/steps.txt)
  for command in count list deal undo 'mark 1' 'unmark 1'; do
    expect_refusal practiced.json . $command --folder broken
    expect_refusal practiced.json broken $command
  done
  [ "$(ls -AR broken; cksum broken/steps.txt)" = "$before" ]
  [ "$(readlink broken/practiced.json)" = "$target" ]
  [ ! -e kept.json ]
  "$PROGRAM" show 1 --folder broken > /dev/null
done

# Her folder is on another disk, with a link to it at home. From there, she's told to give its path.
"$PROGRAM" init --folder usb/tap > /dev/null
mkdir -p home/Music
ln -s ../usb/tap home/tap
(cd home/Music && "$PROGRAM" deal --folder ../tap > /dev/null)
expect_refusal 'real path' home undo --folder tap
[ "$(grep -c package.stet err)" -eq 0 ]
(cd home && "$PROGRAM" undo --folder ../usb/tap > /dev/null)
