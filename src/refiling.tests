import ./samples {
  Business, Drawn, agenda, day, day_of, drawn_plan, needs, plan_of, refiled, unplaced, waits_for,
}

test "a canceled meeting's items go to later meetings, in their order" {
  after =
    refiled(plan_of([1, 3, 4], [(2, needs(20)), (2, needs(30)), (2, needs(10)), (3, needs(30))]))
  expect agenda(after, 1) == [] and agenda(after, 3) == [4, 1, 3] and agenda(after, 4) == [2]
}

test "the nearest deadline gets the time, and what would be late is unplaced" {
  after =
    refiled(plan_of([2, 3], [(1, needs(40)), (1, needs(40, by_day: 2)), (1, needs(40, by_day: 2))]))
  expect agenda(after, 2) == [2] and agenda(after, 3) == [1] and unplaced(after) == [3]
}

test "a prerequisite shares the urgency of what waits for it" {
  after = refiled(
    plan_of([2, 3], [(1, needs(40)), (1, needs(30)), (2, needs(30, after: [2], by_day: 2))])
  )
  expect agenda(after, 2) == [2, 3] and agenda(after, 3) == [1]
}

test "an item is unplaced along with its prerequisite, however far down the chain" {
  after =
    refiled(plan_of([2, 3], [(3, needs(5, after: [2])), (2, needs(5, after: [3])), (1, needs(61))]))
  expect unplaced(after) == [1, 2, 3]
}

test "an item that still fits keeps its place from a more urgent one" {
  after = refiled(plan_of([2], [(2, needs(40)), (1, needs(40, by_day: 2))]))
  expect agenda(after, 2) == [1] and unplaced(after) == [2]
}

test "an item keeps its place if its prerequisite is refiled to a meeting that's still earlier" {
  waiting = needs(60, by_day: 3)
  after = refiled(
    plan_of([2, 3], [(1, needs(20)), (3, needs(60, after: [1])), (none, waiting), (2, needs(40))])
  )
  expect agenda(after, 2) == [4, 1] and agenda(after, 3) == [2] and unplaced(after) == [3]
}

test "it also keeps its position on the agenda" {
  after = refiled(plan_of([2, 3], [(1, needs(20)), (3, needs(20, after: [1])), (3, needs(20))]))
  expect agenda(after, 2) == [1] and agenda(after, 3) == [2, 3]
}

test "the least urgent item leaves an overfull agenda" {
  after = refiled(plan_of([1, 2], [(1, needs(30)), (1, needs(30)), (1, needs(30, by_day: 9))]))
  expect agenda(after, 1) == [1, 3] and agenda(after, 2) == [2]
}

test "an item that has outgrown its meeting leaves without unseating the others" {
  after = refiled(plan_of([1], [(1, needs(90)), (1, needs(40)), (none, needs(40, by_day: 9))]))
  expect agenda(after, 1) == [2] and unplaced(after) == [1, 3]
}

test "the time that an absent presenter frees saves another item from leaving" {
  away = [Absence { starts_at: day(1), ends_at: day(2) }]
  after =
    refiled(plan_of([1, 2], [(1, needs(30, presenter: 2)), (1, needs(30)), (1, needs(30))], away))
  expect agenda(after, 1) == [2, 3] and agenda(after, 2) == [1]
}

test "a meeting that has begun keeps its items, which count as placed earlier" {
  after = refiled(plan_of([0, 1], [(0, needs(90)), (none, needs(5, after: [1]))]))
  expect agenda(after, 0) == [1] and agenda(after, 1) == [2]
}

test "items that wait for each other are unplaced" {
  after = refiled(plan_of([1], [(1, needs(5, after: [2])), (1, needs(5, after: [1]))]))
  expect unplaced(after) == [1, 2]
}

type Index = Int where 0 <= it <= 6

test "if every agenda would fit in some order, no item loses its meeting to one that's waiting" (
  business: Business,
  ranks: [Index; 7],
  waiting: Drawn,
) {
  drawn = drawn_plan(business)
  var items = copy drawn.items
  for id, edit item in items {
    position = 10 * ranks[Int(id) - 1] + Int(id)
    item.slot = item.slot.map(slot => Slot { ..slot, position })
    item.last_position = position
  }

  items[ItemId(50)] = Item { needs: needs(10 * waiting.tens, by_day: waiting.day) }
  after = refiled(Plan.new(drawn.now, drawn.meetings, drawn.absences, items, drawn.finished))
  for id in 1..=business.size { expect day_of(after, id) == day_of(drawn, id) }
}

// The same business, when this is the only meeting.
fn with_only(sample: Plan, n: Int, minutes: Minutes) -> Plan {
  meetings = Map.of_pairs([(MeetingId(n), Meeting { starts_at: day(n), minutes })])
  refiled(Plan.new(sample.now, meetings, sample.absences, sample.items, sample.finished))
}

type Stopover = straight_on | shortened(Minutes) | no_meeting

test "a canceled agenda keeps its order, behind an urgent item and what that needs" (
  business: Business,
  put_last: List<Index>,
  urgent: Index,
  stopover: Stopover,
) {
  items: List<(Int?, Needs)> = List.filled_by(business.size, at => {
    (
      none,
      Needs { ..business[at].needs(at + 1), deadline: if at == urgent { day(9) } else { none } },
    )
  })

  var sample = with_only(plan_of([], items), 1, 1440)
  for index in put_last {
    sample.move_item(ItemId(1 + index % business.size), MeetingId(1))
    sample.refile()
  }

  was = agenda(sample, 1)
  first = was.filter(id => {
    urgent < business.size and (id == urgent + 1 or waits_for(sample, urgent + 1, id))
  })

  waiting = match stopover {
    :straight_on => sample
    :shortened(minutes) => with_only(sample, 1, minutes)
    :no_meeting => with_only(sample, 0, 1440)
  }

  expect agenda(with_only(waiting, 2, 1440), 2) == first + was.filter(id => not first.has(id))
}
