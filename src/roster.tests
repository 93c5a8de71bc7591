test "a zone is assigned the latest idle crew, and never one that isn't there" {
  var roster = Roster.new([0, 1, 2, 0, 1])
  expect roster.assign_latest(0, 1, 3) == 2
  expect roster.assign_latest(1, 1, 3) == 2
  expect roster.assign_latest(2, 2, 3) is none
  expect roster.assign_latest(2, 1, 3) == 1
  expect roster.assign_latest(3, 0, 3) is none
  expect roster.drained.map(zones => zones.keys()) == [[], [2], [0, 1], [], []]
}

test "the last cleaning is the zone's own, and isn't in the future" {
  var roster = Roster.new([0, 1, 1, 1, 1])
  roster.assign_latest(7, 1, 1)
  roster.assign_latest(8, 2, 2)
  roster.assign_latest(7, 3, 3)
  expect List.filled_by(5, week => roster.last_cleaning(7, week)) == [none, 1, 1, 3, 3]
}

test "a fixed cleaning takes a crew, and can't be unassigned" {
  settled = Roster.with_fixed([0, 1, 2], [Set(), Set.of([7]), Set.of([8])])
  var roster = copy settled
  expect roster.assign_latest(7, 1, 2) == 2
  expect roster.assign_latest(9, 1, 2) is none
  expect roster.cleanings_of(7) == [1, 2] and roster.fixed_weeks_of(7) == [1]
  expect roster.spare_crews() == [0, 0, 1] and roster.cleared() == settled
  roster.unassign(7)
  expect roster == settled
}
