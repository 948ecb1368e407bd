# Notes

## Open questions
- The spec refuses a link between records that are claimed to be different people, and is silent
  on the other order. A different-person claim about two records that are already joined is refused
  too, with the chain, so that the researcher chooses which link to withdraw first.
- The spec names overlays only for withdrawals. A new claim also changes clusters that a sealed
  snapshot holds, so it writes an overlay in the same way.
- A command that writes first checks every checksum in the log, so that nothing is acknowledged into
  a log that can't be read back. So its time grows with the log, and a damaged log with no backup
  leaves a store that can only answer `cluster` and `chain`. Should there be a way to salvage one?
  Even one bad bit in an earlier change's receipt does that, though no claim is lost.
- With the log alone, a copy that was cut short can't be told from a log that a crash tore, or from
  an older backup. If it ends partway through a change, commands warn and go on without that change.
  They do the same if its end was wiped from a change's header on, which can lose several changes.
  `verify` then exits with 0, and the next command that writes cuts those bytes off. These are the
  exceptions to rules 5 and 6. Should commands stop there until someone confirms, even after a crash?
- Will researchers on several machines share a store over a network? Turns are taken by a lock on
  the folder, which on NFS or SMB may hold on one machine only, and then a change could be lost.
  That hasn't been tried. It would need a lock file that every researcher may write.
- `withdraw` shows each side of a split on one line, with commas between the records, so a name that
  has a comma reads as two. Should it show a record on each line, as `cluster` does?

## Rules that must always hold
1. Two records that are claimed to be different people are never in one cluster. A claim that would
   put them there is refused, the refusal shows the chain, and no other claim is refused.
2. The clusters that I read from snapshots and overlays are those that a rebuild from all the
   standing claims would give.
3. Withdrawing a claim splits a cluster exactly where nothing else holds it together. It loses no
   record and no other claim, and no other cluster is recomputed.
4. The chain that I'm shown is made of standing same-person claims, really joins the two records,
   and is as short as any. I'm told that there's none only if there's none.
5. Once a claim or a withdrawal is acknowledged, it's never lost or rewritten, whatever crashes and
   whoever else is working, and none is acknowledged into a damaged log. One that's interrupted
   happens completely or not at all.
6. A damaged file gets me an error, and never a wrong cluster, even if the log is all that I have.

## Other rules
- Names are compared byte for byte, so case and the Unicode form of an accent both matter.
- A record needs no registering. One that no standing claim names is a cluster by itself.
- Repeating a standing claim (the same kind and source, and the same records in either order) adds
  nothing, and succeeds with its number. Once it's withdrawn, a repeat is a new claim, so importing
  an old file again brings back its withdrawn claims.
- Withdrawing a claim twice succeeds, and logs nothing the second time.
- Refused claims aren't logged, and take no number. In a refused import, the file's earlier lines are
  shown with the numbers that they would have had.
- If several different-person claims forbid a link, the refusal shows the oldest. Among equally short
  chains, the choice depends only on the standing claims and their order.
- If a change is logged and its overlay or an automatic seal can't be written, the command warns and
  exits with 0. The next command that writes catches up.
- A change is acknowledged only after a 16-byte receipt has been synced behind it in the log. A bad
  change is damage if anything follows it, or if a layer's name shows that it had been saved.
  Otherwise it's a crash's leftover: commands warn of it, and the next change takes its place.
- A bad last receipt loses nothing. Commands warn of it, and any that writes mends it. `verify` also
  fails if a layer shows that the change had been saved with one.
- A log from before receipts is read as it is, and gets one from the next command that writes. Until
  then, its last change is taken for a crash's leftover only if it's cut short. Builds from before
  receipts report a log that has them as damaged.
- Snapshots and overlays from earlier builds are read as they are. Builds from before their frames
  were stamped report newer ones as damaged, and their `rebuild` replaces them.
