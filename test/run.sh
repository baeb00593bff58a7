#!/bin/sh
# Tests the output and exit codes of the built program, $PROGRAM. It runs in an empty folder.
set -eu

# Runs the program, and checks its exit code and all that it prints on standard output.
expect() {
  expected_code=$1 expected_output=$2
  shift 2
  code=0
  output=$("$PROGRAM" "$@" 2> err) || code=$?
  if [ "$code" != "$expected_code" ] || [ "$output" != "$expected_output" ]; then
    echo "$*: expected $expected_code '$expected_output', but got $code '$output': $(cat err)"
    exit 1
  fi
}

expect 0 valid verify 224MHA
expect 1 '' verify 224MAH
