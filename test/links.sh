#!/bin/sh
# Runs the built program, $PROGRAM, among real links, where its limits apply.
set -eu
. "$(dirname "$0")/helpers.sh"

# Eight deals at once share out the 256 phrases of two beats, by eight paths to one record.
mkdir -p shared/A/below shared/B shared/elsewhere
cd shared
for folder in . A A/below B; do
  printf 'step | 1/4 | step | shift\ndig | 1/4 | dig | stay\n' > "$folder/steps.txt"
done
echo '{"phrases":[]}' > A/below/record.json
ln -s record.json A/below/practiced.json
ln -s below/record.json A/practiced.json
ln -s ../A/practiced.json B/practiced.json
ln -s "$PWD/B/practiced.json" practiced.json
ln -s A shortcut

deal_from() { (cd "$1" && "$PROGRAM" deal -n 32 --beats 2 --folder "$2") >> hands & }
for folder in . A B shortcut; do deal_from . "$folder"; done
deal_from A .
deal_from A below
deal_from A/below .
deal_from elsewhere ../A
wait
[ "$(grep '^Phrase' hands | sort -u | wc -l)" -eq 256 ]
"$PROGRAM" count --beats 2 | grep -q '^in all  *256  *0$'
cd ..

# A record that's there but can't be read stops each command that needs it, and changes no file.
"$PROGRAM" init --folder broken > /dev/null
ln -s gone.json broken/second.json
for target in kept.json gone/kept.json steps.txt/kept.json second.json practiced.json . \
    ../kept.json /nowhere/kept.json; do
  ln -sfn "$target" broken/practiced.json
  before=$(ls -AR broken; cksum broken/steps.txt)
  for command in count list deal undo 'mark 1' 'unmark 1'; do
    expect_refusal practiced.json . $command --folder broken
    expect_refusal practiced.json broken $command
  done
  [ "$(ls -AR broken; cksum broken/steps.txt)" = "$before" ]
  [ "$(readlink broken/practiced.json)" = "$target" ]
  [ ! -e kept.json ]
  "$PROGRAM" show 1 --folder broken > /dev/null
done

# A rules.txt may be a link within its folder, but not out of it, or to nothing.
"$PROGRAM" init --folder studio > /dev/null
echo 'starts | 1/7' | tee outside.txt > studio/inside.txt
ln -s inside.txt studio/rules.txt
expect_refusal 'fewer rules in rules.txt' studio deal

for target in ../outside.txt missing.txt rules.txt; do
  ln -sfn "$target" studio/rules.txt
  expect_refusal "rules.txt can't be read" studio deal
  [ ! -e studio/practiced.json ]
  expect_answer 'in all' studio count --no-rules
done

# Her folder is on another disk, with a link to it at home. From there, she's told to give its path.
"$PROGRAM" init --folder usb/tap > /dev/null
mkdir -p home/Music
ln -s ../usb/tap home/tap
(cd home/Music && "$PROGRAM" deal --folder ../tap > /dev/null)
expect_refusal 'real path' home undo --folder tap
[ "$(grep -c package.stet err)" -eq 0 ]
(cd home && "$PROGRAM" undo --folder ../usb/tap > /dev/null)

# However the path is spelled, and whatever the command, the path that she's given is one that works.
top=$(pwd -P)
"$PROGRAM" init --folder usb/tap/waltz > /dev/null
ln -s "$top/usb/tap" home/absolute
ln -s ../../usb home/Music/disk
ln -s Music/disk/tap home/twice
for folder in tap tap/ ./tap "$top/home/tap" ../home/tap Music/../tap absolute twice \
    Music/disk/tap tap/waltz/..; do
  for command in init count deal undo list 'show 1' depends 'mark 1' 'unmark 1'; do
    expect_refusal 'real path' home $command --folder "$folder"
    [ "$(sed 's/.*real path: //' err)" = "$top/usb/tap" ]
  done
done
expect_refusal "real path: $top/usb/tap/waltz" home deal --folder tap/waltz
expect_refusal "real path: $top/usb/tap/new" home init --folder tap/new
[ "$(ls -A usb/tap | xargs)" = 'practiced.json steps.txt waltz' ]
[ "$(cat usb/tap/practiced.json)" = '{"phrases":[]}' ]

# She gets that advice even if the way to the link is by another, which the program can't look at.
ln -s home alias
expect_refusal 'real path' home count --folder ../alias/tap

# Any other link to a folder works, as does one that comes back into the current folder.
"$PROGRAM" init --folder home/Music/tap > /dev/null
ln -s Music/tap home/inside
ln -s "$top/home/Music/tap" home/absolute_inside
ln -s ../home/Music/tap home/back
ln -s home/Music/tap outside
for folder in inside absolute_inside back tap/../../home/Music/tap ../outside ../alias/inside; do
  (cd home && "$PROGRAM" deal --folder "$folder" > /dev/null) 2> err
  [ ! -s err ]
  "$PROGRAM" undo --folder home/Music/tap > /dev/null
done

# A link to a folder that holds it works just if that folder is within the current one.
ln -s .. usb/tap/waltz/up
expect_answer 'in all' usb count --folder tap/waltz/up
expect_answer 'in all' usb/tap count --folder waltz/up
expect_refusal 'real path' usb/tap/waltz count --folder up
expect_refusal 'real path' home count --folder ../usb/tap/waltz/up

ln -s circle home/circle
expect_refusal circle home count --folder circle
