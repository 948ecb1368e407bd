#!/bin/sh
# Tests the output and exit codes of the built program, $PROGRAM. It runs in an empty folder.
set -eu

# Runs a command on the store, saves what it prints in the file out, and checks its exit code.
expect_exit() {
  expected_code=$1
  shift
  code=0
  "$PROGRAM" store "$@" > out 2>&1 || code=$?
  if [ "$code" != "$expected_code" ]; then
    echo "$*: expected exit code $expected_code, but got $code: $(cat out)"
    exit 1
  fi
}

expect_text() {
  grep -qF -- "$1" out || { echo "expected '$1', but got: $(cat out)"; exit 1; }
}

expect_exit 0 init
expect_exit 0 same baptism passenger --source 'age and parish'
expect_exit 0 same passenger will --source signature
expect_exit 0 different baptism burial --source 'died an infant'
expect_exit 1 same will burial --source hunch
expect_text '(new) will is the same person as burial [hunch]'
expect_exit 0 chain will baptism
expect_text 'by 2 links'
expect_exit 2 cluster "$(printf 'not UTF-8 \377')"
expect_exit 0 withdraw 1 --reason 'wrong parish'
expect_text 'the cluster split in two'
expect_exit 0 same will burial --source hunch
printf 'same\tdeed\twill\tseal\n' > claims.tsv
expect_exit 0 import claims.tsv
expect_text 'added 1 claim (#5)'
expect_exit 0 seal
expect_exit 0 chain deed burial
expect_text 'by 2 links'
