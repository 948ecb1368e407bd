// Makes the tests' claims.
import random
import ./claims { Claim, Kind, Record }

pub fn same(first: Str, second: Str) -> Claim {
  Claim { kind: :same, first, second, source: "test" }
}

pub fn different(first: Str, second: Str) -> Claim {
  Claim { kind: :different, first, second, source: "test" }
}

pub fn nth_record(number: Int) -> Record { "r{number}" }

// What random claims are drawn from. Without `different_one_in`, they're all links.
pub data Pool { record_count: Int, source_count: Int, different_one_in: Int? = none }

// It names records that are close, so that a large pool has many clusters, and some have rings.
pub fn Pool.draw(self, edit rng: random.Rng) -> Claim {
  at = rng.below(@record_count)
  (first, second) = (nth_record(at), nth_record((at + 1 + rng.below(3)) % @record_count))
  is_different = @different_one_in is some(odds) and rng.below(odds) == 0
  kind: Kind = if is_different { :different } else { :same }
  Claim { kind, first, second, source: "source {rng.below(@source_count)}" }
}
