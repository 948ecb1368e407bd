#!/bin/sh
# Runs the built program, $PROGRAM, on a million claims, on one very long cluster, and with many
# researchers at once. It runs in an empty folder.
set -eu
. "$(dirname "$0")/helpers.sh"

# 200,000 people with five records each, and each claimed to be different from the next.
awk 'BEGIN {
  for (p = 0; p < 200000; p++) {
    for (r = 1; r < 5; r++) printf "same\tp%d-r%d\tp%d-r%d\tregister\n", p, r - 1, p, r
    printf "different\tp%d-r0\tp%d-r4\tages differ\n", p, p + 1
  }
}' > people.tsv
expect 'empty' people init
expect '(#1 to #1000000)' people import people.tsv
expect 'snapshot-00000001' people seal
sealed=$(cksum < people/snapshot-00000001)
expect 'by 4 links' people chain p100-r0 p100-r4
expect 'split in two' people withdraw 502
expect '3 records' people cluster p100-r4
[ "$(wc -c < people/overlay-00000002)" -lt 1000 ]
[ "$(cksum < people/snapshot-00000001)" = "$sealed" ]
expect '200,002 clusters from 999,999 standing claims' people verify
printf 'discredit\tregister\n' > revision.tsv
expect 'withdrew #999999 ' people revise revision.tsv
[ "$(grep -c '^before:' out)" -eq 200001 ]
expect 'added 0 claims; 200000 already standing' people import people.tsv
[ "$(grep -c skipped out)" -eq 800000 ]
expect 'restored #999999 p199999-r3 is the same person as p199999-r4' people restore 999999
expect '#999999 ' people chain p199999-r4 p199999-r3

awk 'BEGIN { for (r = 1; r <= 200000; r++) printf "same\tr%d\tr%d\tx\n", r - 1, r }' > line.tsv
expect 'empty' line init
expect 'added 200,000 claims' line import line.tsv
expect 'by 200,000 links' line chain r0 r200000
mv out chain
expect 'split in two' line withdraw 100000
expect '200,001 records:' line restore 100000
"$PROGRAM" line chain r0 r200000 | cmp - chain
expect 'split in two' line withdraw 100000
[ "$(grep -c '^  r' out)" -eq 200001 ]
expect '2 clusters' line verify

# Every tenth link goes. This and its replay take about a second each, unless the cluster is
# searched again for each link.
awk 'BEGIN { for (n = 10; n <= 200000; n += 10) printf "withdraw\t%d\n", n }' > revision.tsv
timeout 30 "$PROGRAM" line revise revision.tsv --preview > preview || { echo 'too slow'; exit 1; }
expect 'after:' line revise revision.tsv
echo 'preview: nothing was changed' | cat out - | cmp - preview
[ "$(grep -c '^10 records:' out)" -eq 20000 ]
rm line/overlay-00000005
timeout 30 "$PROGRAM" line cluster r55 > out || { echo 'the replay was too slow'; exit 1; }
expect '20,000 clusters' line verify

# New records whose names have the same CRC-32 as those in a large cluster. This takes well under a
# second, unless that cluster is read for each of them.
awk 'BEGIN { for (r = 0; r < 30000; r++) printf "same\tplumless-%d\thub\tx\n", r }' > hub.tsv
awk 'BEGIN { for (r = 0; r < 30000; r++) printf "same\tbuckeroo-%d\tw%d\tx\n", r, r }' > new.tsv
expect 'empty' alike init
expect 'added 30,000 claims' alike import hub.tsv
timeout 30 "$PROGRAM" alike import new.tsv > out || { echo 'the import was too slow'; exit 1; }
expect '30,001 clusters' alike verify

# Two researchers link each of 50 records, at the same time, to people who are different. Exactly
# one of each pair has to be refused.
expect 'empty' busy init
expect 'added' busy different left right --source x
for side in left right; do
  for n in $(seq 50); do
    "$PROGRAM" busy same "r$n" "$side" --source x 2>&1 || true
  done > "$side.out" &
done
wait
[ "$(cat left.out right.out | grep -c '^added')" -eq 50 ]
[ "$(cat left.out right.out | grep -c '^refused')" -eq 50 ]
expect '2 clusters from 51 standing claims' busy verify

# Two researchers add claims in two folders whose logs are one file. A command may give way to the
# other, and the log has to have just the claims that were acknowledged, with their numbers.
expect 'empty' here init
mkdir there
ln here/claims.log there/claims.log
for folder in here there; do
  for n in $(seq 50); do
    "$PROGRAM" "$folder" same "$folder-$n" will --source x 2>&1 || echo "exit $?"
  done > "$folder.out" &
done
wait
if cat here.out there.out | grep -v -e '^added' -e 'Nothing was saved' -e '^exit 3$'; then exit 1; fi
sed -n 's/^added //p' here.out there.out | sort > acknowledged
"$PROGRAM" there history | sort | cmp - acknowledged
expect 'ok: the files match a rebuild of 1 cluster' here verify

# A block is missing from the million-claim import, in a copy of the log that ends just after it.
# That's damage, though the same copy cut short is an unfinished write.
expect 'empty' once init
expect '(#1 to #1000000)' once import people.tsv
mkdir gap cut
{ head -c 8192 once/claims.log; tail -c +12289 once/claims.log; } > gap/claims.log
timeout 30 "$PROGRAM" gap rebuild 2>&1 | grep -q 'damaged at change 1'
head -c "$(wc -c < gap/claims.log)" once/claims.log > cut/claims.log
timeout 30 "$PROGRAM" cut rebuild 2>&1 | grep -q 'an unfinished write'
