import ./samples { Business, agenda, combined, day, day_of, plan_of, refiled, waits_for }

type Origin = new | on_agenda | left_agenda
type Due = Int where 3 <= it <= 4
type DayOff = Int where 1 <= it <= 3
type DayOn = Int where 1 <= it <= 4

// Meetings 1 to 4 were planned, and one of them is off.
fn mixed_plan(business: Business, pasts: [(Origin, Due?)], off: DayOff) -> Plan {
  items: List<(Int?, Needs)> = List.filled_by(business.size, at => {
    (origin, due) = pasts[at]
    wanted = Needs { ..business[at].needs(at + 1), deadline: due.map(n => day(n)) }
    (if origin is :new { none } else { some(business[at].day) }, wanted)
  })

  away = [Absence { starts_at: day(2), ends_at: day(3) }]
  drawn = plan_of([1, 2, 3, 4].filter(n => n != off), items, away)
  var by_id = copy drawn.items
  for id, edit item in by_id {
    if pasts[Int(id) - 1].0 is :left_agenda { item.slot = none }
  }

  Plan.new(drawn.now, drawn.meetings, drawn.absences, by_id, drawn.finished)
}

// Whether meeting n could have taken the item just after `ahead`.
fn had_room(sample: Plan, id: Int, n: Int, ahead: [Int]) -> Bool {
  wanted = sample.items[ItemId(id)].needs
  (ahead + [id]).sum(each => Int(sample.items[ItemId(each)].needs.minutes)) <= 60
    and day(n) <= (wanted.deadline else day(n))
    and not (n == 2 and wanted.presenter_id == MemberId(2))
    and wanted.prerequisites.all(first => {
      ahead.has(Int(first)) or (day_of(sample, Int(first)) else 9) < n
    })
}

test "new business gets no time that displaced business, or older new business, could have had" (
  business: Business,
  pasts: [(Origin, Due?); 7],
  off: DayOff,
  joint: DayOn?,
) {
  before = mixed_plan(business, pasts, off)
  after = if joint is some(n) and n != off { combined(before, off, n) } else { refiled(before) }
  ids = before.items.keys().map(id => Int(id))
  for new in ids.filter(id => pasts[id - 1].0 is :new) {
    n = day_of(after, new) else continue
    if ids.any(id => waits_for(before, id, new)) { continue }

    ahead = agenda(after, n).split_where(id => id == new).first() else []
    for id in ids {
      (origin, due) = pasts[id - 1]
      is_owed = (due else 9) <= (pasts[new - 1].1 else 9) and (origin is not :new or id < new)
      was_combined = joint is not none and day_of(before, id) == off
      is_ready = origin is :new or business[id - 1].day <= n or (was_combined and joint == n)
      got = day_of(after, id) else 9
      is_served = ahead.has(id) or got < n or (was_combined and joint == got and got > n)
      if is_owed and is_ready and not is_served { expect not had_room(after, id, n, ahead) }
    }
  }
}
