#!/bin/sh
# Tests the output and exit codes of the built program, $PROGRAM. It runs in an empty folder.
set -eu

# Runs a command on the table, and checks its exit code and all that it prints.
expect() {
  expected="$1 $2"
  shift 2
  code=0
  output=$("$PROGRAM" db "$@" 2>&1) || code=$?
  if [ "$code $output" != "$expected" ]; then
    echo "$*: expected '$expected', but got '$code $output'"
    exit 1
  fi
}

expect 0 '' create
expect 0 '' put 0012345678905 7 B
expect 0 '0012345678905 7 B' get 0012345678905
expect 0 '' delete 0012345678905
expect 1 'cuckoo: 0012345678905: not found' get 0012345678905
