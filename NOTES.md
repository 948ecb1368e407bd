# Notes

## Open questions
- Should a comment or an empty row that a spreadsheet has quoted be skipped? A line such as
  `"# the ""Hale"" tree"` doesn't begin with `#`, so for now it's malformed, and stops the file.

## Rules that must always hold
1. Two records that are claimed to be different people are never in one cluster. A claim that would
   put them there is refused, the refusal shows the chain, and no other claim is refused.
2. The clusters that I read from snapshots and overlays are those that a rebuild from all the
   standing claims would give.
3. Withdrawing a claim splits a cluster exactly where nothing else holds it together. It loses no
   record and no other claim, and no other cluster is recomputed.
4. The chain that I'm shown is made of standing same-person claims, really joins the two records,
   and is as short as any. I'm told that there's none only if there's none.
5. Once a claim, a withdrawal or a restoration is acknowledged, it's never lost or rewritten,
   whatever crashes and whoever else is working, and none is acknowledged into a damaged log. One
   that's interrupted happens completely or not at all.
6. A damaged file gets me an error, and never a wrong cluster, even if the log is all that I have.
7. If `verify` says ok, every byte of the log is accounted for, and nothing in it was passed over.
8. Clearing an unfinished write never removes a change that `history` showed just before.
9. The two sides of a split list exactly the records that `cluster` then shows for the withdrawn
   claim's two records.
10. A revision happens completely or not at all, whatever crashes, and nobody ever sees part of one.
11. A preview shows exactly what the revision would then do, and both list exactly the clusters
    whose records change.
12. An import never brings back a withdrawn claim.
13. If I withdraw a claim and restore it straight away, `cluster` and `chain` answer exactly as they
    did before, numbers included.
14. A number always means the same claim, and restoring removes nothing from `history`.
15. No command erases an acknowledged change that's still whole in the log, or gives its number to
    another claim.
16. Any valid name or source, once quoted in a file, is read back exactly.

Rules 5 and 6 have an exception, which README.md gives: with the log alone, an end that was cut or
wiped is taken for an unfinished write, or for an older log. README.md also gives the limit of rules
5 and 15, for a log that's copied over just as a command writes to it.

## Other rules
- Names are compared byte for byte, so case and the Unicode form of an accent both matter.
- A record needs no registering. One that no standing claim names is a cluster by itself.
- Repeating a standing claim (the same kind and source, and the same records in either order) adds
  nothing, and succeeds with its number. Once it's withdrawn, `import` skips a repeat, and `same`,
  `different` and `revise` make it a new claim. A line whose claim stands again counts as already
  standing.
- Rule 1 holds for `restore` too. If the claim now clashes with those that stand, it's refused just
  as `same` or `different` would refuse it, with exit code 1, and a link is shown as `(new)`.
- A claim's age goes by its number, whenever it was restored. So an import's skipped line names the
  withdrawn repeat with the highest number, even if another was withdrawn later.
- In a split, the side with the withdrawn claim's first record comes first.
- Withdrawing a claim twice succeeds, and logs nothing the second time.
- Refused claims aren't logged, and take no number. In a refused import or revision, the file's
  earlier lines are shown with the numbers that they would have had.
- In a revision's file, a claim's number is just digits, with no `#` or sign. If the file has
  several faults, the one that's named is its first malformed line, or else its first unknown number
  or source, or else its first refused claim.
- Discrediting a source whose claims have all been withdrawn succeeds, and withdraws nothing.
- A preview checks the log as a writer does, so it reports the same damage. It only reads, so it
  can't foresee that a write would fail, and it holds nothing back from changes made after it.
- If several different-person claims forbid a link, the refusal shows the oldest. Among equally
  short chains, the choice depends only on the standing claims and their order.
- If a change is logged and its overlay or an automatic seal can't be written, the command warns and
  exits with 0. The next command that writes catches up.
- A command that finds its log replaced or added to exits with 3, and doesn't try again by itself.
  Until it has saved its change, that goes for an identical copy too, or a new modification time.
  After that, any log that has the change will do.
- A change is acknowledged only after a 16-byte receipt has been synced behind it in the log. A bad
  change is damage if anything follows it, or if a layer's name shows that it had been saved.
  Otherwise it's an unfinished write.
- A bad change is damage too if a whole change or a receipt is found anywhere after it, however far
  that has moved. So bytes that are lost from inside the last change are damage, as long as its last
  16 bytes and its receipt are there.
- A bad last receipt is an unfinished write too. It loses nothing, and any command that writes mends
  it. A last receipt that's wholly missing gets no warning, and `verify` passes.
- If a store has both an unfinished write and other damage, `verify` reports both, the damage last.
- A log from before receipts is read as it is, and gets one from the next command that writes. Until
  then, its last change is taken for an unfinished write only if it's cut short. Builds from before
  receipts report a log that has them as damaged.
- Snapshots and overlays from earlier builds are read as they are. Builds from before their frames
  were stamped report newer ones as damaged, and their `rebuild` replaces them.
- Builds from before `revise` can't read a revision that withdraws a claim, and report the log as
  damaged when they come to it. Builds from before `restore` do the same with a restoration.
