#!/bin/sh
# Damages a real store's log and a backup of it, and follows the advice that the built program,
# $PROGRAM, gives. It runs in an empty folder.
set -eu
. "$(dirname "$0")/helpers.sh"

# Changes a byte in the middle of the import.
damage() { printf X | dd of="$1" bs=1 seek=100000 conv=notrunc 2> /dev/null; }

awk 'BEGIN { for (p = 0; p < 5000; p++) printf "same\tbaptism-%d\twill-%d\tregister\n", p, p }' \
  > people.tsv
expect 'empty' store init
expect 'added 5,000 claims' store import people.tsv
cp store/claims.log backup

# A backup is a whole store.
mkdir restored
cp backup restored/claims.log
expect 'from 5,000 standing claims' restored verify

# A damaged one is refused, and left as it is.
damage restored/claims.log
damaged=$(cksum < restored/claims.log)
expect_message 'damaged at change 1' 3 restored verify
expect_message 'damaged at change 1' 3 restored cluster will-7
expect_message 'damaged at change 1' 3 restored same a b --source x
[ "$(cksum < restored/claims.log)" = "$damaged" ]

# So is one that has lost its changes, though a crash could have left the same. Rebuild clears it.
mkdir wiped
{ head -c 37 backup; head -c 100000 /dev/zero; } > wiped/claims.log
expect_message "shouldn't be trusted" 3 wiped verify
expect_message '100,000 bytes of an unfinished write' 0 wiped rebuild
expect 'from 0 standing claims' wiped verify

# Damage under a snapshot stops new claims, and mending it keeps those made since the backup.
expect 'added #5001' store same will-7 deed --source seal
expect 'sealed' store seal
damage store/claims.log
expect_message 'dd if=BACKUP of=STORE/claims.log conv=notrunc' 3 store same a b --source x
dd if=backup of=store/claims.log conv=notrunc 2> /dev/null
expect 'from 5,001 standing claims' store verify
expect 'added #5002' store same a b --source x
