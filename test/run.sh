#!/bin/sh
# Runs the built program, $PROGRAM, on real files and pipes. It starts in an empty folder.
set -eu
examples=$(dirname "$0")/../examples

# The text can come through a pipe, and the folder is made with its parents.
printf 'baba\n' | "$PROGRAM" "$examples/tiny.bdf" /dev/stdin --out a/b
grep -qx 'CHARS 2' a/b/font.bdf

expect_exit() {
  expected=$1
  shift
  code=0
  "$PROGRAM" "$@" || code=$?
  [ "$code" = "$expected" ] || { echo "$*: expected exit code $expected, but got $code"; exit 1; }
}

# A text with no characters doesn't even make the folder.
expect_exit 2 "$examples/tiny.bdf" /dev/null --out none
[ ! -e none ]

# A warning is one line whatever the file's name, and the run goes on if it can't be printed.
odd_name=$(printf 'two\nlines.txt')
printf '%s\n' '\ubebe' > "$odd_name"
expect_exit 1 "$examples/tiny.bdf" "$odd_name" --out warned 2> warnings
grep -q 'two.*lines.txt:1: .*escape' warnings
expect_exit 1 "$examples/tiny.bdf" "$odd_name" --out unwarned 2> /dev/full
cmp warned/font.bdf unwarned/font.bdf

# An input that's a link to an output isn't overwritten.
mkdir kept
cp "$examples/tiny.bdf" kept/font.bdf
ln -s kept/font.bdf link.bdf
expect_exit 2 link.bdf "$examples/app.txt" --out kept
cmp kept/font.bdf "$examples/tiny.bdf"

# Nor is one in a folder that --out only names once another has been made.
expect_exit 3 kept/font.bdf "$examples/app.txt" --out kept/new/..
cmp kept/font.bdf "$examples/tiny.bdf"
