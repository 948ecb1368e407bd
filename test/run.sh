#!/bin/sh
# Tests the output and exit codes of the built program, $PROGRAM. It runs in an empty folder.
set -eu
. "$(dirname "$0")/helpers.sh"

run 0 store init
run 0 store same baptism passenger --source 'age and parish'
run 0 store same passenger will --source signature
run 0 store different baptism burial --source 'died an infant'
expect_message '(new) will is the same person as burial [hunch]' 1 \
  store same will burial --source hunch
expect 'by 2 links' store chain will baptism
run 2 store cluster "$(printf 'not UTF-8 \377')"
expect 'the cluster split in two' store withdraw 1 --reason 'wrong parish'
run 0 store same will burial --source hunch
printf 'same\tdeed\twill\tseal\n' > claims.tsv
expect 'added 1 claim (#5)' store import claims.tsv
run 0 store seal
expect 'by 2 links' store chain deed burial
