#!/bin/sh
# Tests the output and exit codes of the built program, $PROGRAM. It runs in an empty folder.
. "$(dirname "$0")/helpers.sh"

# Runs a command, saves what it prints in the files out and err, and checks its exit code.
expect_exit() {
  expected_code=$1
  shift
  code=0
  "$@" > out 2> err || code=$?
  expect_equal "the exit code of $* ($(cat err))" "$code" "$expected_code"
}

expect_text() { grep -qF -- "$2" "$1" || fail "expected '$2' in $1, but got: $(cat "$1")"; }

cat > script <<END
hours 1
department parks 1
department water 3
clerk parks/ann 1
clerk water/bob 1
task parks/ann run 1h copies 900
task water/bob run 1h
END
expect_exit 0 fairshare script
expect_text out 'Hour 1: 3600 busy, 0 idle'
expect_text out 'parks/ann   25.0%  25.0%'

echo 'task parks run 1h' >> script
expect_exit 1 fairshare script
expect_text err "line 8: 'parks' isn't a clerk"

expect_exit 2 fairshare missing
expect_text err 'no such file or folder'

expect_exit 0 fairshare --help
expect_text out usage

if [ -w /dev/full ]; then
  expect_exit 3 sh -c 'echo "hours 1" | "$PROGRAM" > /dev/full'
  expect_text err 'the report is incomplete: "standard output": the disk is full'
  for option in --help -h; do
    expect_exit 3 sh -c '"$PROGRAM" "$0" > /dev/full' $option
    expect_text err 'the help is incomplete: "standard output": the disk is full'
  done
fi
