# Notes

## Open questions
- The spec refuses a link between records that are claimed to be different people, and is silent
  on the other order. A different-person claim about two records that are already joined is refused
  too, with the chain, so that the researcher chooses which link to withdraw first.
- The spec names overlays only for withdrawals. A new claim also changes clusters that a sealed
  snapshot holds, so it writes an overlay in the same way.

## Rules that must always hold
1. Two records that are claimed to be different people are never in one cluster. A claim that would
   put them there is refused, the refusal shows the chain, and no other claim is refused.
2. The clusters that I read from snapshots and overlays are those that a rebuild from all the
   standing claims would give.
3. Withdrawing a claim splits a cluster exactly where nothing else holds it together. It loses no
   record and no other claim, and no other cluster is recomputed.
4. The chain that I'm shown is made of standing same-person claims, really joins the two records,
   and is as short as any. I'm told that there's none only if there's none.
5. Once a claim or a withdrawal is acknowledged, it's never lost or rewritten, whatever crashes and
   whoever else is working. One that's interrupted happens completely or not at all.
6. A damaged file gets me an error, and never a wrong cluster.
