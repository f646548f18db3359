// Of this limit, 70% is 1,120, 30% is 480 and an eighth is 200. The result is none if a message
// would be refused.
fn allowance(used: Size, for_accepted: Size, for_next: Size) -> Size? {
  budget = Budget { limit: 1600, used, for_accepted, for_next }
  if budget.fits() { budget.unreserved_allowance() } else { none }
}

test allowance {
  100, 100, 0  => 100
  1000, 80, 0  => 10
  1000, 120, 0 => 0
  1000, 121, 0 => none
  1000, 0, 80  => 10
  1000, 0, 121 => 0
  600, 0, 480  => 10
  600, 0, 5000 => 10
}

expect Budget { limit: 1600, used: 700, for_accepted: 20 }.is_ample()
expect not Budget { limit: 1600, used: 700, for_accepted: each(21, 1000) }.is_ample()
