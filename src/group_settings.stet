// What a line of the table says about a trunk group.
import ./window_limit { WindowLimit, max_period }

pub const max_failures = 1000

// So many failures in a row suspend a group, which then takes one trial call after each pause.
pub data SuspendRule { failures: Int, pause: Duration }
  where 1 <= failures <= max_failures and 0s < pause <= max_period

pub data GroupSettings { limit: WindowLimit, suspend: SuspendRule? = none }
