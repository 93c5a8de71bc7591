test "a zone is assigned the latest idle crew, and never one that isn't there" {
  var roster = Roster(Terms.unbooked([0, 1, 2, 0, 1]))
  expect roster.assign_latest(0, 1, 3) == 2
  expect roster.assign_latest(1, 1, 3) == 2
  expect roster.assign_latest(2, 2, 3) is none
  expect roster.assign_latest(2, 1, 3) == 1
  expect roster.assign_latest(3, 0, 3) is none
  expect roster.drained.map(zones => zones.keys()) == [[], [2], [0, 1], [], []]
}

test "the last cleaning is the zone's own, and isn't in the future" {
  var roster = Roster(Terms.unbooked([0, 1, 1, 1, 1]))
  roster.assign_latest(7, 1, 1)
  roster.assign_latest(8, 2, 2)
  roster.assign_latest(7, 3, 3)
  expect List.filled_by(5, week => roster.last_cleaning(7, week)) == [none, 1, 1, 3, 3]
}

test "a booked cleaning takes a crew, and can't be unassigned" {
  given = Terms([0, 1, 2], [Set(), Set.of([7]), Set.of([8])])
  var roster = Roster(given)
  expect roster.assign_latest(7, 1, 2) == 2
  expect roster.assign_latest(9, 1, 2) is none
  expect roster.cleanings_of(7) == [1, 2] and roster.terms.booked_weeks_of(7) == [1]
  expect roster.terms.spare_crews() == [0, 0, 1] and roster.terms == given
  roster.unassign(7)
  expect roster == Roster(given)
}
