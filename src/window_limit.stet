// How many attempts a trunk group may take. These bounds also say how far back a count has to go.
pub const max_attempts = 1_000_000_000
pub const max_period = 24h

// At most `n` attempts in any period of length `per`.
pub data WindowLimit { n: Int, per: Duration }
  where 0 <= n <= max_attempts and 0s < per <= max_period
