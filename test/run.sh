#!/bin/sh
# Tests the output and exit codes of the built program, $PROGRAM. It runs in an empty folder.
set -eu

# Runs a command, saves what it prints in the files out and err, and checks its exit code.
expect_exit() {
  expected_code=$1
  shift
  code=0
  "$@" > out 2> err || code=$?
  if [ "$code" != "$expected_code" ]; then
    echo "$*: expected exit code $expected_code, but got $code: $(cat err)"
    exit 1
  fi
}

expect_text() {
  grep -qF -- "$2" "$1" || { echo "expected '$2' in $1, but got: $(cat "$1")"; exit 1; }
}

printf '@manual M\n@edition 1\n@model a: A\n@topic t: T\n' > manual
expect_exit 0 "$PROGRAM" build --first-edition manual --out v1
expect_text v1/a.hlp EQHF

# Whatever already has the name of --out is left as it was.
mkdir empty
echo kept > plain
ln -s empty link
for taken in empty plain link; do
  expect_exit 2 "$PROGRAM" build --first-edition manual --out "$taken"
  expect_text err 'it already exists'
done
test -z "$(ls -A empty)"
test -L link
expect_text plain kept

# The subfolder of kept files is only there while it has one.
printf '@manual M\n@edition 2\n@model b: B\n' > other
printf '@manual M\n@edition 3\n@model a: A\n@model b: B\n' > both
expect_exit 0 "$PROGRAM" build other --shipped v1 --new-model b --out v2
expect_exit 0 "$PROGRAM" build both --shipped v2 --out v3
cmp v1/a.hlp v2/discontinued/a.hlp
test ! -e v1/discontinued
test ! -e v3/discontinued

# A broken link in its place may have led to some.
ln -s gone v3/discontinued
expect_exit 2 "$PROGRAM" build both --shipped v3

# --shipped takes a folder or a link to one, and nothing else.
ln -s v2/b.hlp to-file
ln -s gone dangling
ln -s loop loop
mkfifo pipe
for shipped in v2/b.hlp v2/discontinued/a.hlp v2/b.hlp/ plain to-file dangling loop gone pipe /dev/null; do
  expect_exit 2 "$PROGRAM" build other --shipped "$shipped" --out v4
  expect_text err "needs the edition's folder"
  test ! -e v4
done
ln -s v2 to-folder
expect_exit 0 "$PROGRAM" build other --shipped to-folder --out v4
cmp v1/a.hlp v4/discontinued/a.hlp

expect_exit 2 "$PROGRAM" build --first-edition missing
expect_text err 'no such file or folder'

expect_exit 0 "$PROGRAM" --help
expect_text out usage
