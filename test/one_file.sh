#!/bin/sh
# The worksheet and the key can't share a file. This needs a real shell's redirects and pipes.
set -eu

fail() { echo "$1" >&2; exit 1; }

# Without --out the worksheet is printed, and the shell may send that to the key's file.
status=0
"$PROGRAM" --key both.svg > both.svg || status=$?
[ "$status" = 2 ] || fail "--key both.svg > both.svg exited with $status"

echo kept > old.svg
status=0
"$PROGRAM" --key old.svg >> old.svg || status=$?
[ "$status" = 2 ] || fail "--key old.svg >> old.svg exited with $status"
[ "$(cat old.svg)" = kept ] || fail "a refused run changed old.svg"

piped=$("$PROGRAM" --key /dev/stdout 2> errors || echo "exit $?")
[ "$piped" = "exit 2" ] || fail "--key /dev/stdout wasn't refused in a pipe"
[ "$(cat errors)" = "split-sticks: standard output and --key are the same file (see --help)" ] ||
  fail "the refusal said: $(cat errors)"

"$PROGRAM" --seed 7 --key key.svg | cat > piped.svg
"$PROGRAM" --seed 7 | cmp -s - piped.svg || fail "a piped worksheet is wrong when there's a key"

# Whatever a file is called, and however each page is sent to it, a run that succeeds has left each
# page whole in a file of its own. If they'd share one, it's refused and neither is written.
"$PROGRAM" --seed 7 --out right_sheet --key right_key

run() {
  rm -f page other symlink hardlink
  touch page other
  ln -s page symlink
  ln page hardlink
  status=0
  eval "\"\$PROGRAM\" --seed 7 2> errors $1" || status=$?
}

expect_refused() {
  run "$1"
  [ "$status" = 2 ] || fail "$1: exited with $status, though both pages go to one file"
  if grep -q '<svg' page hardlink; then fail "$1: was refused, but wrote a page"; fi
}

expect_both_pages() {
  run "$1"
  [ "$status" = 0 ] || fail "$1: exited with $status, though each page has its own file"
  cmp -s right_sheet "$2" || fail "$1: $2 isn't the worksheet"

  # A development build logs this line when it replaces a file that has a hard link, and some cases
  # send the key to standard error too.
  grep -v '^A saved file had other names (hard links)' "$3" | cmp -s right_key - ||
    fail "$1: $3 isn't the key"
}

for name in page ./page "../${PWD##*/}/page" symlink hardlink; do
  for sheet_to in '--out' '>' '>>' '--out /dev/stdout >' '--out /dev/fd/3 3>'; do
    for key_to in '--key' '--key /dev/stderr 2>' '--key /dev/fd/4 4>'; do
      expect_refused "$sheet_to page $key_to $name"
      expect_refused "$sheet_to $name $key_to page"
      expect_both_pages "$sheet_to other $key_to $name" other "$name"
      expect_both_pages "$sheet_to $name $key_to other" "$name" other
    done
  done

  # The key may be printed, as long as the worksheet isn't.
  for printed in /dev/stdout /dev/fd/1; do
    expect_refused "--key $printed > $name"
    expect_refused "--key $printed > $name --out page"
    expect_both_pages "--key $printed > $name --out other" other "$name"
  done
done
