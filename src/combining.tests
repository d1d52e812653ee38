import ./samples { agenda, combined, day, needs, plan_of }

test "an item goes to the joint meeting, though its prerequisite has to go sooner" {
  after = combined(plan_of([2, 3], [(1, needs(10, by_day: 2)), (1, needs(10, after: [1]))]), 1, 3)
  expect agenda(after, 2) == [1] and agenda(after, 3) == [2]
}

test "an item that loses the joint meeting's time to a more urgent one is refiled as usual" {
  after =
    combined(plan_of([2, 3], [(1, needs(30)), (2, needs(30)), (none, needs(60, by_day: 3))]), 1, 3)
  expect agenda(after, 2) == [2, 1] and agenda(after, 3) == [3]
}

test "the joint meeting takes each item whose prerequisite it had to turn away" {
  // Items 1, 3 and 5 form a chain. Each is too long for what's left at the joint meeting by then.
  chain = [
    (1, needs(30)),
    (1, needs(5, after: [1])),
    (1, needs(20, after: [1])),
    (1, needs(5, after: [3])),
    (1, needs(15, after: [3])),
    (1, needs(5, after: [5])),
    (4, needs(40)),
  ]
  after = combined(plan_of([2, 3, 4], chain.map(((at, wanted)) => (some(at), wanted))), 1, 4)
  expect agenda(after, 2) == [1, 3] and agenda(after, 3) == [5] and agenda(after, 4) == [7, 2, 4, 6]
}

test "an item that can't go back to the joint meeting doesn't go back to another" {
  after = combined(plan_of([1, 2, 4], [(2, needs(10)), (3, needs(10, after: [1]))]), 3, 1)
  expect agenda(after, 1) == [] and agenda(after, 2) == [1] and agenda(after, 4) == [2]
}

test "an item that gets a second try keeps its order among the combined items" {
  business: List<(Int?, Needs)> = [
    (1, needs(5, by_day: 2)),
    (1, needs(5)),
    (1, needs(45)),
    (1, needs(15)),
    (1, needs(5)),
    (3, needs(35, after: [1])),
  ]
  after = combined(plan_of([2, 3], business), 1, 3)
  expect agenda(after, 2) == [1, 3] and agenda(after, 3) == [6, 2, 4, 5]
}

test "an item gets the joint meeting, even if its going there sends a more urgent one after it" {
  // At meeting 2, item 1 would crowd out item 2. Item 4 would then leave meeting 3 to item 5, and
  // the joint meeting would be empty.
  business: List<(Int?, Needs)> = [
    (1, needs(40)),
    (1, needs(30, presenter: 2)),
    (3, needs(5)),
    (3, needs(55, after: [2])),
    (none, needs(55, after: [3], by_day: 4)),
  ]
  away = [Absence { starts_at: day(4), ends_at: day(5) }]
  after = combined(plan_of([2, 3, 4], business, away), 1, 4)
  expect agenda(after, 2) == [2] and agenda(after, 3) == [3, 4] and agenda(after, 4) == [1]
}
