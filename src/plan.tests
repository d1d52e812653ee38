import ./samples {
  Business, Drawn, agenda, day, day_of, drawn_plan, needs, plan_of, unplaced, waits_for,
}

test "an item fits up to the meeting's last minute" {
  sample = plan_of([1], [(1, needs(25)), (1, needs(15))])
  expect sample.obstacle(needs(20), MeetingId(1)) is none
  expect sample.obstacle(needs(21), MeetingId(1)) == :no_time
}

test "a meeting has to be still to come, and start by the deadline" {
  sample = plan_of([0, 1, 2], [])
  expect sample.obstacle(needs(5), MeetingId(each(0, 9))) == :not_upcoming
  expect sample.obstacle(needs(5, by_day: 1), MeetingId(1)) is none
  expect sample.obstacle(needs(5, by_day: 1), MeetingId(2)) == :past_deadline
}

test "a presenter has to be free for the whole meeting" {
  sample = plan_of([1, 2, 3], [], [Absence { starts_at: day(1) + 1h, ends_at: day(3) }])
  expect sample.obstacle(needs(5, presenter: 2), MeetingId(each(1, 3))) is none
  expect sample.obstacle(needs(5, presenter: 2), MeetingId(2)) == :presenter_away
  expect sample.obstacle(needs(5, presenter: 1), MeetingId(2)) is none

  late = plan_of([1], [], [Absence { starts_at: day(1) + 59m, ends_at: day(2) }])
  expect late.obstacle(needs(5, presenter: 2), MeetingId(1)) == :presenter_away
}

test "a prerequisite has to be finished, or placed no later" {
  sample = plan_of([1, 2, 3], [(2, needs(5)), (none, needs(5))])
  expect sample.obstacle(needs(5, after: [1]), MeetingId(1)) == :prerequisite_not_earlier
  expect sample.obstacle(needs(5, after: [1]), MeetingId(each(2, 3))) is none
  expect sample.obstacle(needs(5, after: [1, 2]), MeetingId(3)) == :prerequisite_not_earlier
  expect sample.obstacle(needs(5, after: [99]), MeetingId(1)) is none
  expect sample.obstacle(needs(5, after: [98]), MeetingId(3)) == :prerequisite_not_earlier
}

test "an item is on the unplaced list once its meeting has begun" {
  sample = plan_of([0, 1], [(0, needs(5)), (1, needs(5)), (none, needs(5))])
  expect agenda(sample, 1) == [2] and unplaced(sample) == [1, 3]
}

// ## Refiling
// Where an item is at a meeting that the plan doesn't have, that meeting has been canceled.

fn refiled(take sample: Plan) -> Plan {
  sample.refile()
  sample
}

test "a canceled meeting's items go to later meetings, in their order" {
  after =
    refiled(plan_of([1, 3, 4], [(2, needs(20)), (2, needs(30)), (2, needs(10)), (3, needs(30))]))
  expect agenda(after, 1) == [] and agenda(after, 3) == [4, 1, 3] and agenda(after, 4) == [2]
}

test "the nearest deadline gets the time, and what would be late is unplaced" {
  after =
    refiled(plan_of([2, 3], [(1, needs(40)), (1, needs(40, by_day: 2)), (1, needs(40, by_day: 2))]))
  expect agenda(after, 2) == [2] and agenda(after, 3) == [1] and unplaced(after) == [3]
}

test "a prerequisite shares the urgency of what waits for it" {
  after = refiled(
    plan_of([2, 3], [(1, needs(40)), (1, needs(30)), (2, needs(30, after: [2], by_day: 2))])
  )
  expect agenda(after, 2) == [2, 3] and agenda(after, 3) == [1]
}

test "an item is unplaced along with its prerequisite, however far down the chain" {
  after =
    refiled(plan_of([2, 3], [(3, needs(5, after: [2])), (2, needs(5, after: [3])), (1, needs(61))]))
  expect unplaced(after) == [1, 2, 3]
}

test "an item that still fits keeps its place from a more urgent one" {
  after = refiled(plan_of([2], [(2, needs(40)), (1, needs(40, by_day: 2))]))
  expect agenda(after, 2) == [1] and unplaced(after) == [2]
}

test "an item keeps its place if its prerequisite is refiled to a meeting that's still earlier" {
  waiting = needs(60, by_day: 3)
  after = refiled(
    plan_of([2, 3], [(1, needs(20)), (3, needs(60, after: [1])), (none, waiting), (2, needs(40))])
  )
  expect agenda(after, 2) == [4, 1] and agenda(after, 3) == [2] and unplaced(after) == [3]
}

test "it also keeps its position on the agenda" {
  after = refiled(plan_of([2, 3], [(1, needs(20)), (3, needs(20, after: [1])), (3, needs(20))]))
  expect agenda(after, 2) == [1] and agenda(after, 3) == [2, 3]
}

test "the least urgent item leaves an overfull agenda" {
  after = refiled(plan_of([1, 2], [(1, needs(30)), (1, needs(30)), (1, needs(30, by_day: 9))]))
  expect agenda(after, 1) == [1, 3] and agenda(after, 2) == [2]
}

test "an item that has outgrown its meeting leaves without unseating the others" {
  after = refiled(plan_of([1], [(1, needs(90)), (1, needs(40)), (none, needs(40, by_day: 9))]))
  expect agenda(after, 1) == [2] and unplaced(after) == [1, 3]
}

test "the time that an absent presenter frees saves another item from leaving" {
  away = [Absence { starts_at: day(1), ends_at: day(2) }]
  after =
    refiled(plan_of([1, 2], [(1, needs(30, presenter: 2)), (1, needs(30)), (1, needs(30))], away))
  expect agenda(after, 1) == [2, 3] and agenda(after, 2) == [1]
}

test "a meeting that has begun keeps its items, which count as placed earlier" {
  after = refiled(plan_of([0, 1], [(0, needs(90)), (none, needs(5, after: [1]))]))
  expect agenda(after, 0) == [1] and agenda(after, 1) == [2]
}

test "items that wait for each other are unplaced" {
  after = refiled(plan_of([1], [(1, needs(5, after: [2])), (1, needs(5, after: [1]))]))
  expect unplaced(after) == [1, 2]
}

type Index = Int where 0 <= it <= 6

test "if every agenda would fit in some order, no item loses its meeting to one that's waiting" (
  business: Business,
  ranks: [Index; 7],
  waiting: Drawn,
) {
  drawn = drawn_plan(business)
  var items = copy drawn.items
  for id, edit item in items {
    position = 10 * ranks[Int(id) - 1] + Int(id)
    item.slot = item.slot.map(slot => Slot { ..slot, position })
    item.last_position = position
  }

  items[ItemId(50)] = Item { needs: needs(10 * waiting.tens, by_day: waiting.day) }
  after = refiled(Plan.new(drawn.now, drawn.meetings, drawn.absences, items, drawn.finished))
  for id in 1..=business.size { expect day_of(after, id) == day_of(drawn, id) }
}

// The same business, when this is the only meeting.
fn with_only(sample: Plan, n: Int, minutes: Minutes) -> Plan {
  meetings = Map.of_pairs([(MeetingId(n), Meeting { starts_at: day(n), minutes })])
  refiled(Plan.new(sample.now, meetings, sample.absences, sample.items, sample.finished))
}

type Stopover = straight_on | shortened(Minutes) | no_meeting

test "a canceled agenda keeps its order, behind an urgent item and what that needs" (
  business: Business,
  put_last: List<Index>,
  urgent: Index,
  stopover: Stopover,
) {
  items: List<(Int?, Needs)> = List.filled_by(business.size, at => {
    (
      none,
      Needs { ..business[at].needs(at + 1), deadline: if at == urgent { day(9) } else { none } },
    )
  })

  var sample = with_only(plan_of([], items), 1, 1440)
  for index in put_last {
    sample.move_item(ItemId(1 + index % business.size), MeetingId(1))
    sample.refile()
  }

  was = agenda(sample, 1)
  first = was.filter(id => {
    urgent < business.size and (id == urgent + 1 or waits_for(sample, urgent + 1, id))
  })

  waiting = match stopover {
    :straight_on => sample
    :shortened(minutes) => with_only(sample, 1, minutes)
    :no_meeting => with_only(sample, 0, 1440)
  }

  expect agenda(with_only(waiting, 2, 1440), 2) == first + was.filter(id => not first.has(id))
}

// ## Combining

fn combined(take sample: Plan, source: Int, joint: Int) -> Plan {
  sample.combine(MeetingId(source), MeetingId(joint))
  sample
}

test "an item goes to the joint meeting, though its prerequisite has to go sooner" {
  after = combined(plan_of([2, 3], [(1, needs(10, by_day: 2)), (1, needs(10, after: [1]))]), 1, 3)
  expect agenda(after, 2) == [1] and agenda(after, 3) == [2]
}

test "an item that loses the joint meeting's time to a more urgent one is refiled as usual" {
  after =
    combined(plan_of([2, 3], [(1, needs(30)), (2, needs(30)), (none, needs(60, by_day: 3))]), 1, 3)
  expect agenda(after, 2) == [2, 1] and agenda(after, 3) == [3]
}

test "the joint meeting takes each item whose prerequisite it had to turn away" {
  // Items 1, 3 and 5 form a chain. Each is too long for what's left at the joint meeting by then.
  chain = [
    (1, needs(30)),
    (1, needs(5, after: [1])),
    (1, needs(20, after: [1])),
    (1, needs(5, after: [3])),
    (1, needs(15, after: [3])),
    (1, needs(5, after: [5])),
    (4, needs(40)),
  ]
  after = combined(plan_of([2, 3, 4], chain.map(((at, wanted)) => (some(at), wanted))), 1, 4)
  expect agenda(after, 2) == [1, 3] and agenda(after, 3) == [5] and agenda(after, 4) == [7, 2, 4, 6]
}

test "an item that can't go back to the joint meeting doesn't go back to another" {
  after = combined(plan_of([1, 2, 4], [(2, needs(10)), (3, needs(10, after: [1]))]), 3, 1)
  expect agenda(after, 1) == [] and agenda(after, 2) == [1] and agenda(after, 4) == [2]
}

test "an item that gets a second try keeps its order among the combined items" {
  business: List<(Int?, Needs)> = [
    (1, needs(5, by_day: 2)),
    (1, needs(5)),
    (1, needs(45)),
    (1, needs(15)),
    (1, needs(5)),
    (3, needs(35, after: [1])),
  ]
  after = combined(plan_of([2, 3], business), 1, 3)
  expect agenda(after, 2) == [1, 3] and agenda(after, 3) == [6, 2, 4, 5]
}

test "an item gets the joint meeting, even if its going there sends a more urgent one after it" {
  // At meeting 2, item 1 would crowd out item 2. Item 4 would then leave meeting 3 to item 5, and
  // the joint meeting would be empty.
  business: List<(Int?, Needs)> = [
    (1, needs(40)),
    (1, needs(30, presenter: 2)),
    (3, needs(5)),
    (3, needs(55, after: [2])),
    (none, needs(55, after: [3], by_day: 4)),
  ]
  away = [Absence { starts_at: day(4), ends_at: day(5) }]
  after = combined(plan_of([2, 3, 4], business, away), 1, 4)
  expect agenda(after, 2) == [2] and agenda(after, 3) == [3, 4] and agenda(after, 4) == [1]
}

// ## Displaced business and new business

type Origin = new | on_agenda | left_agenda
type Due = Int where 3 <= it <= 4
type DayOff = Int where 1 <= it <= 3
type DayOn = Int where 1 <= it <= 4

// Meetings 1 to 4 were planned, and one of them is off.
fn mixed_plan(business: Business, pasts: [(Origin, Due?)], off: DayOff) -> Plan {
  items: List<(Int?, Needs)> = List.filled_by(business.size, at => {
    (origin, due) = pasts[at]
    wanted = Needs { ..business[at].needs(at + 1), deadline: due.map(n => day(n)) }
    (if origin is :new { none } else { some(business[at].day) }, wanted)
  })

  away = [Absence { starts_at: day(2), ends_at: day(3) }]
  drawn = plan_of([1, 2, 3, 4].filter(n => n != off), items, away)
  var by_id = copy drawn.items
  for id, edit item in by_id {
    if pasts[Int(id) - 1].0 is :left_agenda { item.slot = none }
  }

  Plan.new(drawn.now, drawn.meetings, drawn.absences, by_id, drawn.finished)
}

// Whether meeting n could have taken the item just after `ahead`.
fn had_room(sample: Plan, id: Int, n: Int, ahead: [Int]) -> Bool {
  wanted = sample.items[ItemId(id)].needs
  (ahead + [id]).sum(each => Int(sample.items[ItemId(each)].needs.minutes)) <= 60
    and day(n) <= (wanted.deadline else day(n))
    and not (n == 2 and wanted.presenter_id == MemberId(2))
    and wanted.prerequisites.all(first => {
      ahead.has(Int(first)) or (day_of(sample, Int(first)) else 9) < n
    })
}

test "new business gets no time that displaced business, or older new business, could have had" (
  business: Business,
  pasts: [(Origin, Due?); 7],
  off: DayOff,
  joint: DayOn?,
) {
  before = mixed_plan(business, pasts, off)
  after = if joint is some(n) and n != off { combined(before, off, n) } else { refiled(before) }
  ids = before.items.keys().map(id => Int(id))
  for new in ids.filter(id => pasts[id - 1].0 is :new) {
    n = day_of(after, new) else continue
    if ids.any(id => waits_for(before, id, new)) { continue }

    ahead = agenda(after, n).split_where(id => id == new).first() else []
    for id in ids {
      (origin, due) = pasts[id - 1]
      is_owed = (due else 9) <= (pasts[new - 1].1 else 9) and (origin is not :new or id < new)
      was_combined = joint is not none and day_of(before, id) == off
      is_ready = origin is :new or business[id - 1].day <= n or (was_combined and joint == n)
      got = day_of(after, id) else 9
      is_served = ahead.has(id) or got < n or (was_combined and joint == got and got > n)
      if is_owed and is_ready and not is_served { expect not had_room(after, id, n, ahead) }
    }
  }
}

// ## Gathering

fn gathered(take sample: Plan, first: [Int], second: [Int]) -> Plan {
  sample.gather(first.map(id => ItemId(id)), second.map(id => ItemId(id)))
  sample
}

test "two topics' next items meet at the later meeting, and their other items stay" {
  sample = plan_of([1, 2, 3], [(1, needs(10)), (2, needs(10)), (2, needs(10)), (3, needs(10))])
  for after in [gathered(sample, [1, 4], [2]), gathered(sample, [2], [1, 4])] {
    expect agenda(after, 1) == [] and agenda(after, 2) == [3, 1, 2] and agenda(after, 3) == [4]
  }
}

test "they go further if the later meeting can't take them all" {
  sample = plan_of([1, 2, 3], [(1, needs(20)), (2, needs(20)), (2, needs(30))])
  after = gathered(sample, [1], [2])
  expect agenda(after, 2) == [3] and agenda(after, 3) == [1, 2]
}

test "an item that has to come between them goes too" {
  sample = plan_of([1, 2], [(1, needs(5)), (1, needs(5, after: [1])), (2, needs(5, after: [2]))])
  expect agenda(gathered(sample, [1], [3]), 2) == [1, 2, 3]
}

test "they go further if the later meeting can't take the item that has to come between them" {
  sample = plan_of(
    [1, 2, 3],
    [(1, needs(10)), (1, needs(20, after: [1])), (2, needs(10, after: [2])), (2, needs(30))],
  )
  after = gathered(sample, [1], [3])
  expect agenda(after, 2) == [4] and agenda(after, 3) == [1, 2, 3]
}

test "gathering never costs an item its place or its deadline" {
  sample = each(
    plan_of([1, 2], [(1, needs(40)), (2, needs(40))]),
    plan_of([1, 2], [(1, needs(5, by_day: 1)), (2, needs(5))]),
    plan_of([1, 2], [(1, needs(5)), (2, needs(5)), (1, needs(5, after: [1], by_day: 1))]),
    plan_of([0, 2], [(0, needs(5)), (2, needs(5))]),
  )
  expect gathered(sample, [1], [2]).items == sample.items
}

type DayAway = Int where 2 <= it <= 4

test "any two items are gathered at the first meeting that can take them and what lies between" (
  business: Business,
  away_on: DayAway,
) {
  before = drawn_plan(business, [Absence { starts_at: day(away_on), ends_at: day(away_on) + 1h }])
  ids = before.items.keys().map(id => Int(id))
  for (one, other) in ids.flat_map(one => ids.map(other => (one, other))) {
    (one_day, other_day) = (day_of(before, one) else 0, day_of(before, other) else 0)
    if one_day >= other_day { continue }

    together = ids.filter(id => {
      id == one or id == other or (waits_for(before, id, one) and waits_for(before, other, id))
    })

    expected = List.filled_by(12, at => at + 1).first_where(n => {
      there = ids.filter(id => together.has(id) or day_of(before, id) == n)
      n >= other_day
        and there.sum(id => 10 * business[id - 1].tens) <= 60
        and not (n == away_on and together.any(id => business[id - 1].is_by_member_2))
    })

    after = gathered(before, [one], [other])
    if expected is none {
      expect after.items == before.items
    } else {
      expect together.all(id => day_of(after, id) == expected)
    }
  }
}
