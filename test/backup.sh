#!/bin/sh
# Damages a real store's log and a backup of it, and follows the advice that the built program,
# $PROGRAM, gives. It runs in an empty folder.
set -eu

# Runs a command, which has to exit with the given code and print the given text.
expect() {
  expected_code=$1 text=$2 code=0
  shift 2
  "$PROGRAM" "$@" > out 2>&1 || code=$?
  if [ "$code" != "$expected_code" ] || ! grep -qF -- "$text" out; then
    echo "$*: expected $expected_code and '$text', but got $code: $(head -n 5 out)"
    exit 1
  fi
}

# Changes a byte in the middle of the import.
damage() { printf X | dd of="$1" bs=1 seek=100000 conv=notrunc 2> /dev/null; }

awk 'BEGIN { for (p = 0; p < 5000; p++) printf "same\tbaptism-%d\twill-%d\tregister\n", p, p }' \
  > people.tsv
expect 0 'empty' store init
expect 0 'added 5,000 claims' store import people.tsv
cp store/claims.log backup

# A backup is a whole store.
mkdir restored
cp backup restored/claims.log
expect 0 'from 5,000 standing claims' restored verify

# A damaged one is refused, and left as it is.
damage restored/claims.log
damaged=$(cksum < restored/claims.log)
expect 3 'damaged at change 1' restored verify
expect 3 'damaged at change 1' restored cluster will-7
expect 3 'damaged at change 1' restored same a b --source x
[ "$(cksum < restored/claims.log)" = "$damaged" ]

# So is one that has lost its changes, though a crash could have left the same. Rebuild clears it.
mkdir wiped
{ head -c 37 backup; head -c 100000 /dev/zero; } > wiped/claims.log
expect 3 "shouldn't be trusted" wiped verify
expect 0 '100,000 bytes of an unfinished write' wiped rebuild
expect 0 'from 0 standing claims' wiped verify

# Damage under a snapshot stops new claims, and mending it keeps those made since the backup.
expect 0 'added #5001' store same will-7 deed --source seal
expect 0 'sealed' store seal
damage store/claims.log
expect 3 'dd if=BACKUP of=STORE/claims.log conv=notrunc' store same a b --source x
dd if=backup of=store/claims.log conv=notrunc 2> /dev/null
expect 0 'from 5,001 standing claims' store verify
expect 0 'added #5002' store same a b --source x
