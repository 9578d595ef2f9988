#!/bin/sh
# Tests the output and exit codes of the built program, $PROGRAM. It runs in an empty folder.
set -eu

# Runs a command, saves what it prints in the files out and err, and checks its exit code.
expect_exit() {
  expected_code=$1
  shift
  code=0
  "$@" > out 2> err || code=$?
  if [ "$code" != "$expected_code" ]; then
    echo "$*: expected exit code $expected_code, but got $code: $(cat err)"
    exit 1
  fi
}

expect_text() {
  grep -qF -- "$2" "$1" || { echo "expected '$2' in $1, but got: $(cat "$1")"; exit 1; }
}

printf 'v 0 0 0\nv 1 0 0\nv 1 1 0\nv 0 1 0\nf 1 2 3 4\n' > square.obj
expect_exit 0 "$PROGRAM" pack square.obj -o square.mesh

# Pipes work at both ends.
cat square.obj | "$PROGRAM" pack /dev/stdin -o /dev/stdout | cmp - square.mesh

# The model is recognized under another name.
ln -s square.obj link
expect_exit 2 "$PROGRAM" pack square.obj -o link
expect_text err 'the model itself'
ln square.obj hard
cp square.obj original.obj
for route in 'square.obj -o hard' '/dev/stdin -o square.obj < square.obj' 'square.obj -o /dev/stdout >> square.obj'; do
  expect_exit 2 sh -c "\"\$PROGRAM\" pack $route"
  expect_text err 'the model itself'
  cmp square.obj original.obj
done

expect_exit 2 "$PROGRAM" pack missing -o square.mesh
expect_text err 'no such file or folder'

# Output that's lost is reported like any other file error.
if [ -w /dev/full ]; then
  for command in validate bounds print; do
    expect_exit 2 sh -c '"$PROGRAM" "$1" square.mesh > /dev/full' sh "$command"
    expect_text err 'standard output'
  done
fi

expect_exit 0 "$PROGRAM" --help
expect_text out usage
