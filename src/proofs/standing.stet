// Why a cluster has every chain that begins in it.
part of standing

pub proof fn chain_stays_inside(
  standing: Standing,
  found: Cluster,
  chain: [Claim],
  from: Str,
  to: Str,
) {
  require standing.has_cluster(found), found.records.has(from), standing.has_chain(chain, from, to)
  claim found.records.has(to) and found.has_chain(chain, from, to)
  decreases chain.size

  if chain.last() is some(last) {
    before = chain[..chain.size - 1]
    via = if last.second == to and chains.leads(before, from, last.first) {
      last.first
    } else {
      last.second
    }

    chain_stays_inside(standing, found, before, from, via)
    prove found.claims.has(last)
  }
}
