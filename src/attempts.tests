fn tried(parts: [DayPart]) -> List<Attempt> {
  parts.map(part => Attempt { at: Moment.epoch(), part })
}

expect part_of_day(each(0, 11)) == :morning
expect part_of_day(each(12, 16)) == :afternoon
expect part_of_day(each(17, 23)) == :evening

test "each round has every time of day, and none comes twice running" {
  expect parts_to_try([]) == [:morning, :afternoon, :evening]
  expect parts_to_try(tried([:afternoon])) == [:morning, :evening]
  expect parts_to_try(tried([:afternoon, :morning])) == [:evening]
  expect parts_to_try(tried([:afternoon, :morning, :evening])) == [:morning, :afternoon]
  expect parts_to_try(tried([:afternoon, :morning, :evening, :morning])) == [:afternoon, :evening]
  expect parts_to_try(tried([:afternoon, :morning, :evening, :morning, :evening])) == [:afternoon]
}

test "a house is due after two hours, and only at another time of day" {
  (made, start) = (tried([:morning]), Moment.epoch())
  expect is_due(made, start + 2h, :afternoon)
  expect not is_due(made, start + 119m, :afternoon)
  expect not is_due(made, start + 24h, :morning)
  expect not is_due(made, start - 5h, :evening)
}
