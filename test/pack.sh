#!/bin/sh
# Makes packs on a real disk: with each way of naming the folder, all at once, and at full size.
set -eu

fail() { echo "$1" >&2; exit 1; }

expect_exit() {
  status=0
  "$PROGRAM" --pack "$2" --easy 1 > list 2> errors || status=$?
  [ "$status" = "$1" ] || fail "--pack $2 exited with $status: $(cat errors)"
  [ "$status" = 0 ] || [ ! -s list ] || fail "--pack $2 failed, but printed a list"
}

mkdir empty dotted linked here
ln -s linked link
for name in new slashed/ 'two words' empty dotted/. link; do
  expect_exit 0 "$name"
  cmp list "$name/answers.txt"
done

(cd here && "$PROGRAM" --pack . --easy 1 --seed 1) > list
echo 'Sheet 1, easy, seed 1: A+M C+J E+H F+N G+L; forged: B D K' | cmp - list
cmp list here/answers.txt

touch file
mkfifo pipe
ln -s nowhere broken
ln -s circle circle
for name in new link . .. file file/ pipe broken broken/ circle /dev/null; do
  before=$(ls -AR)
  expect_exit 2 "$name"
  grep -q empty errors || fail "the refusal of $name said: $(cat errors)"
  [ "$(ls -AR)" = "$before" ] || fail "the refusal of $name made a file"
done

# Whatever a folder holds, its refusal is one line that names the first thing in byte order. Each
# name here comes before all of those above it. The byte ff isn't UTF-8, and nor is 80 by itself.
mkdir held
expect_named() {
  $1 "held/$(printf -- "$2")"
  before=$(ls -lAR held)
  expect_exit 2 held
  printf 'split-sticks: --pack has to name a new or empty folder, but this one holds %s (see --help)\n' "$3" |
    cmp -s - errors || fail "the refusal for $3 said: $(cat errors)"
  [ "$(ls -lAR held)" = "$before" ] || fail "the refusal for $3 changed the folder"
}

longest=$(printf '%0255d' 0)
expect_named touch '\377' '"\x{ff}"'
expect_named touch 'été' '"été"'
expect_named touch '\200' '"\x{80}"'
expect_named touch 'two\nlines' '"two\x0alines"'
expect_named mkfifo pipe pipe
expect_named 'ln -s nowhere' broken broken
expect_named mkdir Folder Folder
expect_named touch "$longest" "\"$longest\""
expect_named touch .hidden .hidden
expect_named touch ' ' '" "'
expect_named touch '\033[2J' '"\x1b[2J"'

expect_exit 1 missing/class
expect_exit 1 file/class
[ ! -e missing ] || fail "a missing parent was made"

# Of several runs at once, just one makes its pack, and the folder has nothing from the others.
for seed in 100 200 300 400; do
  ("$PROGRAM" --pack raced --easy 5 --seed $seed 2> /dev/null || echo "exit $?") > "race$seed" &
done
wait
[ "$(cat race?00 | grep -c '^exit 2$')" = 3 ] || fail "three of four racing runs should be refused"
winner=$(grep -l '^Sheet' race?00)
"$PROGRAM" --pack unraced --easy 5 --seed "${winner#race}" | cmp - "$winner"
diff -r raced unraced

# The largest pack, and the two that come closest to using up their 105 answers.
for counts in '6 6' '4 0' '3 1'; do
  set -- $counts
  "$PROGRAM" --pack "big$1" --easy 33 --medium 33 --hard 33 --pairs "$1" --forgeries "$2" --seed 1 > list
  [ "$(cut -d: -f2 list | sort -u | wc -l)" -eq 99 ] || fail "a pack of $counts repeats an answer"
  [ "$(ls "big$1"/*.svg | wc -l)" -eq 198 ] || fail "a pack of $counts lacks a page"
done

# The largest pack that can have examples has the same list with them, and one on each page.
largest='--easy 33 --medium 33 --hard 33 --pairs 6 --forgeries 5 --seed 1'
"$PROGRAM" --pack worked --example $largest > list
"$PROGRAM" --pack plain $largest | cmp - list
[ "$(grep -c '>One pair is done for you\.<' worked/sheets.html)" = 99 ] || fail "a worksheet lacks its example"
[ "$(grep -c ' (example)<' worked/keys.html)" = 99 ] || fail "a key lacks its example"
