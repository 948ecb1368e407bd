// Shorthand for the tests' claims.
import ./claims { Claim }

pub fn same(first: Str, second: Str) -> Claim {
  Claim { kind: :same, first, second, source: "test" }
}

pub fn different(first: Str, second: Str) -> Claim {
  Claim { kind: :different, first, second, source: "test" }
}
