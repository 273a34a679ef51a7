fn Health.told(self, cause: CauseCode) -> Health {
  @after_report(Report { group: "direct", era: @era, cause })
}

test "four causes add a failure, and every other zeroes the failures" {
  cause = each(1..128)
  expected = if [38, 41, 42, 102].has(cause) { 2 } else { 0 }
  expect Health.new(none).told(41).told(cause).failures == expected
}

test "unblocking zeroes the failures, and voids the reports on earlier offers" {
  offered = Health.new(none).told(41)
  later = offered.after_unblock().told(41)
  expect later.failures == 1
  expect later.after_report(Report { group: "direct", era: offered.era, cause: each(16, 41) })
    == later
}
