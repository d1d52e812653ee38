import ./samples { Business, agenda, day, day_of, drawn_plan, needs, plan_of, waits_for }

fn gathered(take sample: Plan, first: [Int], second: [Int]) -> Plan {
  sample.gather(first.map(id => ItemId(id)), second.map(id => ItemId(id)))
  sample
}

test "two topics' next items meet at the later meeting, and their other items stay" {
  sample = plan_of([1, 2, 3], [(1, needs(10)), (2, needs(10)), (2, needs(10)), (3, needs(10))])
  for after in [gathered(sample, [1, 4], [2]), gathered(sample, [2], [1, 4])] {
    expect agenda(after, 1) == [] and agenda(after, 2) == [3, 1, 2] and agenda(after, 3) == [4]
  }
}

test "they go further if the later meeting can't take them all" {
  sample = plan_of([1, 2, 3], [(1, needs(20)), (2, needs(20)), (2, needs(30))])
  after = gathered(sample, [1], [2])
  expect agenda(after, 2) == [3] and agenda(after, 3) == [1, 2]
}

test "an item that has to come between them goes too" {
  sample = plan_of([1, 2], [(1, needs(5)), (1, needs(5, after: [1])), (2, needs(5, after: [2]))])
  expect agenda(gathered(sample, [1], [3]), 2) == [1, 2, 3]
}

test "they go further if the later meeting can't take the item that has to come between them" {
  sample = plan_of(
    [1, 2, 3],
    [(1, needs(10)), (1, needs(20, after: [1])), (2, needs(10, after: [2])), (2, needs(30))],
  )
  after = gathered(sample, [1], [3])
  expect agenda(after, 2) == [4] and agenda(after, 3) == [1, 2, 3]
}

test "gathering never costs an item its place or its deadline" {
  sample = each(
    plan_of([1, 2], [(1, needs(40)), (2, needs(40))]),
    plan_of([1, 2], [(1, needs(5, by_day: 1)), (2, needs(5))]),
    plan_of([1, 2], [(1, needs(5)), (2, needs(5)), (1, needs(5, after: [1], by_day: 1))]),
    plan_of([0, 2], [(0, needs(5)), (2, needs(5))]),
  )
  expect gathered(sample, [1], [2]).items == sample.items
}

type DayAway = Int where 2 <= it <= 4

test "any two items are gathered at the first meeting that can take them and what lies between" (
  business: Business,
  away_on: DayAway,
) {
  before = drawn_plan(business, [Absence { starts_at: day(away_on), ends_at: day(away_on) + 1h }])
  ids = before.items.keys().map(id => Int(id))
  for (one, other) in ids.flat_map(one => ids.map(other => (one, other))) {
    (one_day, other_day) = (day_of(before, one) else 0, day_of(before, other) else 0)
    if one_day >= other_day { continue }

    together = ids.filter(id => {
      id == one or id == other or (waits_for(before, id, one) and waits_for(before, other, id))
    })

    expected = List.filled_by(12, at => at + 1).first_where(n => {
      there = ids.filter(id => together.has(id) or day_of(before, id) == n)
      n >= other_day
        and there.sum(id => 10 * business[id - 1].tens) <= 60
        and not (n == away_on and together.any(id => business[id - 1].is_by_member_2))
    })

    after = gathered(before, [one], [other])
    if expected is none {
      expect after.items == before.items
    } else {
      expect together.all(id => day_of(after, id) == expected)
    }
  }
}
