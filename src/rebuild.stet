// Works out the clusters from the log alone. It adds just the claims that still stand, so it uses
// no layer and never splits a cluster.
import ./claims { Claim, Number }
import ./cluster { Cluster }
import ./journal { Damage, Journal, Position }
import ./workspace { Workspace }

pub data Rebuilt { work: Workspace, end: Position, standing_count: Size }

pub fn from_log(log: Journal) -> Rebuilt {
  var standing = Map<Number, Claim>()
  end = log.read_from(journal.start, (before, change) => match change {
    :made(made) => for at, stated in made { standing[before.claim_count + at + 1] = stated }
    :withdrawn(withdrawal) => if standing.swap_remove(withdrawal.number) != withdrawal.stated {
      fail Damage.bad_change(before.change_count + 1)
    }
  })

  var work = Workspace.new()
  for number, stated in standing {
    for record in [stated.first, stated.second] {
      if not work.holds(record) { work.load(Cluster.alone(record)) }
    }

    work.add(stated, number) catch _ { fail Damage.contradictory(number) }
  }

  Rebuilt { work, end, standing_count: standing.size }
}
