#!/bin/sh
# Whatever a file is called, and however each page is sent to it, a run that succeeds has left each
# page whole in a file of its own. If they'd share one, it's refused and neither is written. This
# needs a real shell's redirects and pipes.
set -eu

fail() { echo "$1" >&2; exit 1; }

# Runs the options and redirects in $2, which have to exit with $1. Unless they redirect it,
# standard output is a pipe, which has to stay empty. Each run starts with `page` and `other` empty,
# two links to `page`, and no file called `fresh`.
expect_exit() {
  rm -f page other symlink hardlink fresh
  touch page other
  ln -s page symlink
  ln page hardlink
  outcome=$(eval "\"\$PROGRAM\" --seed 7 2> errors $2" && echo "exit 0" || echo "exit $?")
  [ "$outcome" = "exit $1" ] || fail "$2: expected only exit $1, but got $outcome"
}

expect_refused() {
  expect_exit 2 "$1"
  if grep -q '<svg' page hardlink; then fail "$1: was refused, but wrote a page"; fi
}

# The refusal has to name $2 as the place that the worksheet was going to.
expect_refused_for() {
  expect_refused "$1"
  [ "$(cat errors)" = "split-sticks: $2 and --key are the same file (see --help)" ] ||
    fail "$1: the refusal said: $(cat errors)"
}

# The run has to leave the worksheet in the file $2, and the key in $3.
expect_both_pages() {
  expect_exit 0 "$1"
  cmp -s right_sheet "$2" || fail "$1: $2 isn't the worksheet"

  # A development build logs this line when it replaces a file that has a hard link, and some cases
  # send the key to standard error too.
  grep -v '^A saved file had other names (hard links)' "$3" | cmp -s right_key - ||
    fail "$1: $3 isn't the key"
}

# Makes folders and links that give many names to site/real/new, which isn't there yet.
make_site() {
  rm -rf site
  mkdir -p site/real/inner
  ln -s real site/linked
  ln -s real/inner site/deep
  ln -s real/new site/ahead
  ln -s ahead site/chain
  ln -s ../new site/real/inner/up
  ln -s "$PWD/site/real/new" site/absolute
  touch -t 200001010000 site site/real site/real/inner
}

list_site() { ls -ld site && ls -lAR site; }

expect_exit 0 '--out right_sheet --key right_key'

# Without --out the worksheet is printed, and the shell may send that to the key's file or pipe.
expect_refused_for '--key fresh > fresh' 'standard output'
expect_refused_for '--key /dev/stdout' 'standard output'
echo kept > old
expect_refused_for '--key old >> old' 'standard output'
[ "$(cat old)" = kept ] || fail "a refused run changed its file"

# A worksheet that has a pipe to itself is the same with a key as without.
expect_both_pages '--key fresh | cat > other' other fresh
expect_exit 0 '| cmp - right_sheet'

# These are names of a file that's already there.
for name in page ./page "../${PWD##*/}/page" symlink hardlink; do
  for sheet_to in '--out' '>' '>>' '--out /dev/stdout >' '--out /dev/fd/3 3>'; do
    for key_to in '--key' '--key /dev/stderr 2>' '--key /dev/fd/4 4>'; do
      expect_refused "$sheet_to page $key_to $name"
      expect_refused "$sheet_to $name $key_to page"
      expect_both_pages "$sheet_to other $key_to $name" other "$name"
      expect_both_pages "$sheet_to $name $key_to other" "$name" other
    done
  done

  # The key may be printed, as long as the worksheet isn't.
  for printed in /dev/stdout /dev/fd/1; do
    expect_refused "--key $printed > $name"
    expect_refused "--key $printed > $name --out page"
    expect_both_pages "--key $printed > $name --out other" other "$name"
  done
done

# These are names of a file that isn't there yet. A refusal leaves every file, folder and link as it
# was, down to the time that it last changed.
names='real/new ./real/new linked/new deep/../new ahead chain deep/up absolute'
for name in $names; do
  make_site
  before=$(list_site)
  for again in $names; do
    expect_refused_for "--out site/$name --key site/$again" --out
    [ "$(list_site)" = "$before" ] || fail "refusing $name and $again left a trace"
  done

  # Another folder may have a file of the same name.
  expect_both_pages "--out site/$name --key site/new" "site/$name" site/new
  make_site
  expect_both_pages "--out site/new --key site/$name" site/new "site/$name"
done

# A name that can't be saved to isn't a file at all, so that's a failure and not a refusal.
ln -s circle circle
for name in missing/new missing/../other page/new circle; do
  expect_exit 1 "--out $name --key $name"
  expect_exit 1 "--out $name --key fresh"
  cmp -s right_key fresh || fail "--out $name didn't fail after saving the key"
done
