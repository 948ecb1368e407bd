# Notes

## Rules that must always hold
1. Two records that are claimed to be different people are never in one cluster. A claim that would
   put them there is refused, whether it's new or being restored. The refusal shows the chain, and
   no other claim is refused.
2. The clusters that I read from snapshots and overlays are those that a rebuild from all the
   standing claims would give.
3. Withdrawing a claim splits a cluster exactly where nothing else holds it together, and the two
   sides list exactly the records that `cluster` then shows for the claim's two records. It loses no
   record and no other claim, and no other cluster is recomputed.
4. The chain that I'm shown is made of standing same-person claims, really joins the two records,
   and is as short as any. I'm told that there's none only if there's none.
5. A change, even a revision of many claims, happens completely or not at all, and nobody ever sees
   part of one. Once it's acknowledged, it's never lost, rewritten or removed from `history`, and
   its numbers always mean the same claims, whatever crashes and whoever else is working. No change
   is acknowledged into a damaged log. No command erases an acknowledged change that's still whole
   in the log, and clearing an unfinished write removes none that `history` showed just before.
6. A damaged file gets me an error, and never a wrong cluster, even if the log is all that I have.
   If `verify` says ok, every byte of the log is accounted for, and nothing in it was passed over.
7. A preview shows exactly what the revision would then do, and both list exactly the clusters whose
   records change.
8. An import never brings back a withdrawn claim.
9. If I withdraw a claim and restore it straight away, `cluster` and `chain` answer exactly as they
   did before, numbers included.
10. Any valid name or source, once quoted in a file, is read back exactly.

Rules 5 and 6 have two limits, which README.md explains. With the log alone, an end that was cut or
wiped is taken for an unfinished write, or for an older log. And a log that's copied over just as a
command writes to it can be harmed.

## Other rules
### Claims
- Names are compared byte for byte, so case and the Unicode form of an accent both matter.
- When `restore` refuses a link, the refusal shows it as `(new)`, just as `same` would.
- A claim's age goes by its number, whenever it was restored. So an import's skipped line names the
  withdrawn repeat with the highest number, even if another was withdrawn later.
- Among equally short chains, the choice depends only on the standing claims and their order.
- In a split, the side with the withdrawn claim's first record comes first.
- Withdrawing a claim twice succeeds, and logs nothing the second time.
- Refused claims aren't logged, and take no number. In a refused import or revision, the file's
  earlier lines are shown with the numbers that they would have had.

### Revisions
- In a revision's file, a claim's number is just digits, with no `#` or sign. If the file has
  several faults, the one that's named is its first malformed line, or else its first unknown number
  or source, or else its first refused claim.
- Discrediting a source whose claims have all been withdrawn succeeds, and withdraws nothing.
- A preview checks the log as a writer does, so it reports the same damage. It only reads, so it
  can't foresee that a write would fail, and it holds nothing back from changes made after it.

### Files
- If a change is logged and its overlay or an automatic seal can't be written, the command warns and
  exits with 0. The next command that writes catches up.
- A command that finds its log replaced or added to doesn't try again by itself. Until it has saved
  its change, even an identical copy or a new modification time stops it. After that, any log that
  has the change will do.
- A bad change is damage if any bytes follow it, or if a snapshot's or an overlay's name shows that
  it had been saved. Bytes that are lost from inside the last change are damage, as long as its last
  16 bytes and its receipt are there.
- Any command that writes mends a bad last receipt. A last receipt that's wholly missing gets no
  warning, and `verify` passes.
- If a store has both an unfinished write and other damage, `verify` reports both, the damage last.

### Earlier builds
- A log from before receipts gets one from the next command that writes. Until then, its last change
  is taken for an unfinished write only if it's cut short.
- An earlier build reports the log as damaged when it comes to something newer than itself: a
  receipt, a revision that withdraws a claim, or a restoration.
- Builds from before the frames of snapshots and overlays were stamped report newer ones as damaged,
  and their `rebuild` replaces them.
