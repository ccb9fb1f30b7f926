#!/bin/sh
# Runs the built program, $PROGRAM, on real files and pipes. It starts in an empty folder.
set -eu
examples=$(dirname "$0")/../examples

# The text can come through a pipe, and the folder is made with its parents.
printf 'baba\n' | "$PROGRAM" "$examples/tiny.bdf" /dev/stdin --out a/b
grep -qx 'CHARS 2' a/b/font.bdf

expect_exit() {
  expected=$1
  shift
  code=0
  "$PROGRAM" "$@" || code=$?
  [ "$code" = "$expected" ] || { echo "$*: expected exit code $expected, but got $code"; exit 1; }
}

# A text with no characters doesn't even make the folder.
expect_exit 2 "$examples/tiny.bdf" /dev/null --out none
[ ! -e none ]

# An input that's a link to an output isn't overwritten.
mkdir kept
cp "$examples/tiny.bdf" kept/font.bdf
ln -s kept/font.bdf link.bdf
expect_exit 2 link.bdf "$examples/app.txt" --out kept
cmp kept/font.bdf "$examples/tiny.bdf"

# Nor is one in a folder that --out only names once another has been made.
expect_exit 3 kept/font.bdf "$examples/app.txt" --out kept/new/..
cmp kept/font.bdf "$examples/tiny.bdf"

# Nothing is written through a link that leads out of the folder.
mkdir linked
ln -s ../kept/font.bdf linked/font.bdf
expect_exit 3 kept/font.bdf "$examples/app.txt" --out linked
cmp kept/font.bdf "$examples/tiny.bdf"
