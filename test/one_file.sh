#!/bin/sh
# The worksheet and the key can't share a file. This needs a real shell's redirects and pipes.
set -eu

fail() { echo "$1" >&2; exit 1; }

# Without --out the worksheet is printed, and the shell may send that to the key's file.
status=0
"$PROGRAM" --key both.svg > both.svg || status=$?
[ "$status" = 2 ] || fail "--key both.svg > both.svg exited with $status"

echo kept > old.svg
status=0
"$PROGRAM" --key old.svg >> old.svg || status=$?
[ "$status" = 2 ] || fail "--key old.svg >> old.svg exited with $status"
[ "$(cat old.svg)" = kept ] || fail "a refused run changed old.svg"

piped=$("$PROGRAM" --key /dev/stdout 2> errors || echo "exit $?")
[ "$piped" = "exit 2" ] || fail "--key /dev/stdout wasn't refused in a pipe"
[ "$(cat errors)" = "split-sticks: standard output and --key are the same file (see --help)" ] ||
  fail "the refusal said: $(cat errors)"

"$PROGRAM" --seed 7 --key key.svg | cat > piped.svg
"$PROGRAM" --seed 7 | cmp -s - piped.svg || fail "a piped worksheet is wrong when there's a key"

# Whatever a file is called, and however each page is sent to it, a run that succeeds has left each
# page whole in a file of its own. If they'd share one, it's refused and neither is written.
"$PROGRAM" --seed 7 --out right_sheet --key right_key

run() {
  rm -f page other symlink hardlink
  touch page other
  ln -s page symlink
  ln page hardlink
  status=0
  eval "\"\$PROGRAM\" --seed 7 2> errors $1" || status=$?
}

expect_refused() {
  run "$1"
  [ "$status" = 2 ] || fail "$1: exited with $status, though both pages go to one file"
  if grep -q '<svg' page hardlink; then fail "$1: was refused, but wrote a page"; fi
}

expect_both_pages() {
  run "$1"
  [ "$status" = 0 ] || fail "$1: exited with $status, though each page has its own file"
  cmp -s right_sheet "$2" || fail "$1: $2 isn't the worksheet"

  # A development build logs this line when it replaces a file that has a hard link, and some cases
  # send the key to standard error too.
  grep -v '^A saved file had other names (hard links)' "$3" | cmp -s right_key - ||
    fail "$1: $3 isn't the key"
}

for name in page ./page "../${PWD##*/}/page" symlink hardlink; do
  for sheet_to in '--out' '>' '>>' '--out /dev/stdout >' '--out /dev/fd/3 3>'; do
    for key_to in '--key' '--key /dev/stderr 2>' '--key /dev/fd/4 4>'; do
      expect_refused "$sheet_to page $key_to $name"
      expect_refused "$sheet_to $name $key_to page"
      expect_both_pages "$sheet_to other $key_to $name" other "$name"
      expect_both_pages "$sheet_to $name $key_to other" "$name" other
    done
  done

  # The key may be printed, as long as the worksheet isn't.
  for printed in /dev/stdout /dev/fd/1; do
    expect_refused "--key $printed > $name"
    expect_refused "--key $printed > $name --out page"
    expect_both_pages "--key $printed > $name --out other" other "$name"
  done
done

# The same goes for a file that isn't there yet. A refusal leaves every file, folder and link as it
# was, down to the time that it last changed.
make_site() {
  rm -rf site
  mkdir -p site/real/inner
  ln -s real site/linked
  ln -s real/inner site/deep
  ln -s real/new site/ahead
  ln -s ahead site/chain
  ln -s ../new site/real/inner/up
  ln -s "$PWD/site/real/new" site/absolute
  touch -t 200001010000 site site/real site/real/inner
}

names='real/new ./real/new linked/new deep/../new ahead chain deep/up absolute'
for name in $names; do
  make_site
  before=$(ls -ld site && ls -lAR site)
  for again in $names; do
    run "--out site/$name --key site/$again > printed"
    [ "$status" = 2 ] && [ ! -s printed ] || fail "$name and $again weren't refused"
    [ "$(cat errors)" = "split-sticks: --out and --key are the same file (see --help)" ] ||
      fail "the refusal of $name and $again said: $(cat errors)"
    [ "$(ls -ld site && ls -lAR site)" = "$before" ] || fail "refusing $name and $again left a trace"
  done

  # Another folder may have a file of the same name.
  expect_both_pages "--out site/$name --key site/new" "site/$name" site/new
  make_site
  expect_both_pages "--out site/new --key site/$name" site/new "site/$name"
done

# A name that can't be saved to isn't a file at all, so that's a failure and not a refusal.
ln -s circle circle
for name in missing/new missing/../other page/new circle; do
  run "--out $name --key $name"
  [ "$status" = 1 ] || fail "$name for both pages exited with $status"
  rm -f fresh
  run "--out $name --key fresh"
  [ "$status" = 1 ] && cmp -s right_key fresh || fail "--out $name didn't fail after saving the key"
done
