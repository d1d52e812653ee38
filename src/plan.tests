import ./samples { agenda, day, needs, plan_of, unplaced }

test "an item fits up to the meeting's last minute" {
  sample = plan_of([1], [(1, needs(25)), (1, needs(15))])
  expect sample.obstacle(needs(20), MeetingId(1)) is none
  expect sample.obstacle(needs(21), MeetingId(1)) == :no_time
}

test "a meeting has to be still to come, and start by the deadline" {
  sample = plan_of([0, 1, 2], [])
  expect sample.obstacle(needs(5), MeetingId(each(0, 9))) == :not_upcoming
  expect sample.obstacle(needs(5, by_day: 1), MeetingId(1)) is none
  expect sample.obstacle(needs(5, by_day: 1), MeetingId(2)) == :past_deadline
}

test "a presenter has to be free for the whole meeting" {
  sample = plan_of([1, 2, 3], [], [Absence { starts_at: day(1) + 1h, ends_at: day(3) }])
  expect sample.obstacle(needs(5, presenter: 2), MeetingId(each(1, 3))) is none
  expect sample.obstacle(needs(5, presenter: 2), MeetingId(2)) == :presenter_away
  expect sample.obstacle(needs(5, presenter: 1), MeetingId(2)) is none

  late = plan_of([1], [], [Absence { starts_at: day(1) + 59m, ends_at: day(2) }])
  expect late.obstacle(needs(5, presenter: 2), MeetingId(1)) == :presenter_away
}

test "a prerequisite has to be finished, or placed no later" {
  sample = plan_of([1, 2, 3], [(2, needs(5)), (none, needs(5))])
  expect sample.obstacle(needs(5, after: [1]), MeetingId(1)) == :prerequisite_not_earlier
  expect sample.obstacle(needs(5, after: [1]), MeetingId(each(2, 3))) is none
  expect sample.obstacle(needs(5, after: [1, 2]), MeetingId(3)) == :prerequisite_not_earlier
  expect sample.obstacle(needs(5, after: [99]), MeetingId(1)) is none
  expect sample.obstacle(needs(5, after: [98]), MeetingId(3)) == :prerequisite_not_earlier
}

test "an item is on the unplaced list once its meeting has begun" {
  sample = plan_of([0, 1], [(0, needs(5)), (1, needs(5)), (none, needs(5))])
  expect agenda(sample, 1) == [2] and unplaced(sample) == [1, 3]
}
