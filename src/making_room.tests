import random
import ./model { Model }
import ./samples { agenda, day, day_of, needs, plan_of, unplaced }

fn ids_of(numbers: [Int]) -> Set<ItemId> { Set.of(numbers.map(id => ItemId(id))) }

// Where an item is at a meeting that the plan doesn't have, that meeting is canceled first.
fn with_room(take sample: Plan, asked: [Int], keep: [Int] = []) -> Plan {
  sample.refile()
  sample.make_room(ids_of(asked), ids_of(keep))
  sample
}

test "an item that could wait gives way, and takes what depends on it along" {
  sample = plan_of(
    [1, 2, 3],
    [(1, needs(60)), (2, needs(30, after: [1])), (2, needs(30)), (none, needs(10, by_day: 1))],
  )
  after = with_room(sample, [4])
  expect agenda(after, 1) == [4] and agenda(after, 2) == [3] and agenda(after, 3) == [1]
  expect unplaced(after) == [2]
}

test "a firm item never gives way, however far down a chain it is" {
  is_kept = each(false, true)
  last = needs(5, after: [2], by_day: if is_kept { none } else { 9 })
  keep: List<Int> = if is_kept { [3] } else { [] }
  sample = plan_of(
    [1, 2, 3],
    [(1, needs(60)), (2, needs(5, after: [1])), (2, last), (none, needs(5, by_day: 1))],
  )
  expect with_room(sample, [4], keep).items == sample.items
}

test "a kept item gets its meeting's time before those ahead of it" {
  sample =
    plan_of([1], [(1, needs(20)), (1, needs(20)), (1, needs(20)), (none, needs(20, by_day: 1))])
  expect agenda(with_room(sample, [4]), 1) == [1, 2, 4]
  expect agenda(with_room(sample, [4], keep: [3]), 1) == [1, 3, 4]
}

test "an item tries the meetings from its last one on, and then goes back as little as it can" {
  (due, expected) = each((5, 4), (4, 4), (3, 2), (1, 1))
  full: List<(Int?, Needs)> = [1, 2, 4, 5].map(n => (some(n), needs(60)))
  after = with_room(plan_of([1, 2, 4, 5], full + [(3, needs(60, by_day: due))]), [5])
  expect agenda(after, expected) == [5]
}

test "an item starts from its prerequisite's meeting, so that needn't move" {
  sample =
    plan_of([1, 2], [(2, needs(30)), (2, needs(30)), (none, needs(30, after: [2], by_day: 2))])
  after = with_room(sample, [3])
  expect agenda(after, 1) == [] and agenda(after, 2) == [2, 3] and unplaced(after) == [1]
}

test "unplaced and later prerequisites come too, and earlier ones stay" {
  sample = plan_of(
    [1, 2, 4],
    [
      (1, needs(60)),
      (4, needs(20, after: [1])),
      (5, needs(20, after: [2])),
      (none, needs(20, after: [3], by_day: 2)),
      (2, needs(60)),
      (4, needs(40)),
    ],
  )
  after = with_room(sample, [4])
  expect agenda(after, 1) == [1] and agenda(after, 2) == [2, 3, 4] and agenda(after, 4) == [6]
}

test "nothing moves for an item whose prerequisite is withdrawn, away or too long" {
  first = each(needs(5, after: [98]), needs(5, presenter: 2), needs(56))
  sample = plan_of(
    [1],
    [(1, needs(60)), (none, first), (none, needs(5, after: [2], by_day: 1))],
    [Absence { starts_at: day(1), ends_at: day(2) }],
  )
  expect with_room(sample, [3]).items == sample.items
}

test "a prerequisite that awaits its minutes stays, and counts as placed earlier" {
  sample =
    plan_of([0, 1], [(0, needs(60)), (1, needs(60)), (none, needs(5, after: [1, 99], by_day: 1))])
  after = with_room(sample, [3])
  expect agenda(after, 0) == [1] and agenda(after, 1) == [3] and unplaced(after) == [1, 2]
}

test "an item that found no room can still get the time that a later one frees" {
  // Item 3 is tried first, while item 1 fills meeting 2. Item 4 then takes that to meeting 1.
  sample = plan_of(
    [1, 2],
    [
      (2, needs(50)),
      (1, needs(60)),
      (none, needs(60, by_day: 2, presenter: 2)),
      (none, needs(10, after: [1], by_day: 3, presenter: 3)),
    ],
  )
  away = [(2, 1), (3, 2)].map(((member, on)) => {
    (MemberId(member), copy [Absence { starts_at: day(on), ends_at: day(on) + 1h }][..])
  })

  before = Plan.new(sample.now, sample.meetings, Map.of_pairs(away), sample.items, sample.finished)
  after = with_room(before, [3, 4])
  expect agenda(after, 1) == [1, 4] and agenda(after, 2) == [3] and unplaced(after) == [2]
}

// ## Drawn plans

// The meeting on day 0 has begun, one of the five after it is canceled, and member 2 misses one.
// Item 98 is withdrawn.
fn crowded_plan(edit rng: random.Rng) -> Plan {
  var items = List<(Int?, Needs)>()
  for id in 1..=14 {
    after = (List.filled_by(id - 1, at => at + 1) + [99]).filter(_ => rng.below(9) == 0)
    wanted = needs(
      10 + 10 * rng.below(4),
      if rng.below(40) == 0 { after + [98] } else { after },
      by_day: if rng.below(3) == 0 { rng.below(6) } else { none },
      presenter: 1 + rng.below(2),
    )
    items.push((if rng.below(4) == 0 { none } else { rng.below(6) }, wanted))
  }

  (off, away_on) = (1 + rng.below(5), 1 + rng.below(5))
  away = [Absence { starts_at: day(away_on), ends_at: day(away_on) + 1h }]
  var sample = plan_of([0, 1, 2, 3, 4, 5].filter(n => n != off), items, away)
  sample.refile()
  sample
}

fn model_of(sample: Plan) -> Model {
  var plain = Model { now: sample.now, survivors: Map() }
  for id, meeting in sample.meetings {
    plain.meetings[Int(id)] = model.Meeting {
      starts_at: meeting.starts_at,
      minutes: meeting.minutes,
      agenda: agenda(sample, Int(id)),
    }
  }

  for at, away in sample.absences[MemberId(2)] {
    plain.absences[at] = model.Absence {
      member_id: 2,
      starts_at: away.starts_at,
      ends_at: away.ends_at,
    }
  }

  for id, item in sample.items {
    wanted = model.Needs {
      minutes: item.needs.minutes,
      presenter_id: Int(item.needs.presenter_id),
      deadline: item.needs.deadline,
      prerequisites: item.needs.prerequisites.map(first => Int(first)),
    }

    plain.items[Int(id)] = model.Item {
      topic_id: 1,
      needs: wanted,
      last_start: item.last_start,
      last_position: item.last_position else 0,
    }
  }

  plain.items[98] = model.Item { ..copy plain.items[1], state: :withdrawn }
  plain.items[99] = model.Item { ..copy plain.items[1], state: :finished }
  plain
}

test "on any plan, room is made as the plain model makes it, and at no firm item's cost" (
  seed: u32,
) {
  var rng = random.new(seed)
  for _ in 0..10 {
    before = crowded_plan(edit rng)
    var plain = model_of(before)
    asked = plain.due_and_unplaced().filter(_ => rng.below(5) > 0)
    keep = plain.unfinished().filter(id => plain.is_scheduled(id) and rng.below(8) == 0)
    after = with_room(before, asked, keep)

    expect keep.all(id => day_of(after, id) == day_of(before, id))
    expect plain.firm(keep).all(id => (day_of(after, id) else 9) <= (day_of(before, id) else 9))
    expect after.items == before.items or asked.any(id => day_of(after, id) is not none)

    _ = plain.make_room(asked, keep)
    for n, meeting in plain.meetings { expect agenda(after, n) == meeting.agenda }
  }
}
