#!/bin/sh
# Tests the output and exit codes of the built program, $PROGRAM. It runs in an empty folder.
set -eu

# Runs a command, saves what it prints in the files out and err, and checks its exit code.
expect_exit() {
  expected_code=$1
  shift
  code=0
  "$@" > out 2> err || code=$?
  if [ "$code" != "$expected_code" ]; then
    echo "$*: expected exit code $expected_code, but got $code: $(cat err)"
    exit 1
  fi
}

expect_text() {
  grep -qF -- "$2" "$1" || { echo "expected '$2' in $1, but got: $(cat "$1")"; exit 1; }
}

printf 'tea,jam\ntea*2\n' > in
expect_exit 0 "$PROGRAM" in
expect_text out ' 1  tea, jam'

# A small file on standard input is read in a way of its own.
"$PROGRAM" < in | cmp - out

printf 'tea\njam*\n' > bad
expect_exit 1 "$PROGRAM" bad
expect_text err 'line 2'

expect_exit 2 "$PROGRAM" missing
expect_text err 'no such file or folder'

# A range can come from a pipe.
echo jam | "$PROGRAM" in --range /dev/stdin > out
expect_text out 'About: jam'

expect_exit 2 "$PROGRAM" in --range .
expect_text err --range

# These are a name in Latin-1, a byte that UTF-8 never has, and half of a character.
for name in 'T\374te' '\377' 'tea,caf\303*2'; do
  for option in --about --hide; do
    expect_exit 2 "$PROGRAM" in $option "$(printf "$name")"
    expect_text err "together: $option: a product's name isn't UTF-8"
  done
done

expect_exit 0 "$PROGRAM" --help
expect_text out usage

# This report is far more than a pipe holds.
seq 100000 > many
{ "$PROGRAM" many -s 1 2> err || echo $? > code; } | head -n 1 > out
expect_text code 141
cmp err /dev/null

if [ -w /dev/full ]; then
  expect_exit 3 sh -c '"$PROGRAM" in > /dev/full'
  expect_text err 'the report is incomplete'
  expect_exit 3 sh -c '"$PROGRAM" in --about tea > /dev/full'
fi
