// Helpers that build small plans. Meeting n is on day n, and today is day 0.
import ./fields { ItemId, MeetingId, MemberId, Minutes }
import ./plan { Absence, Item, Meeting, Needs, Plan, Slot }

pub fn day(n: Int) -> Moment { Moment.from_seconds(1_800_000_000) + 24h * n }

pub fn needs(
  minutes: Minutes,
  after: [Int] = [],
  by_day: Int? = none,
  presenter: Int = 1,
) -> Needs {
  Needs {
    minutes,
    presenter_id: MemberId(presenter),
    deadline: by_day.map(n => day(n)),
    prerequisites: after.map(id => ItemId(id)),
  }
}

// Each meeting lasts an hour. The items are numbered from 1, and each has its meeting if it's
// placed. The absences are those of member 2. Item 99 is finished.
pub fn plan_of(days: [Int], items: [(Int?, Needs)], away: [Absence] = []) -> Plan {
  var by_id = Map<ItemId, Item>()
  for index, (meeting, wanted) in items {
    by_id[ItemId(index + 1)] = Item {
      needs: wanted,
      slot: meeting.map(n => Slot { meeting_id: MeetingId(n), position: index }),
      not_before: meeting.map(n => day(n)),
    }
  }

  meetings = Map.of(days, n => (MeetingId(n), Meeting { starts_at: day(n), minutes: 60 }))
  Plan.new(day(0), meetings, Map.of_pairs([(MemberId(2), copy away)]), by_id, Set.of([ItemId(99)]))
}

pub fn agenda(plan: Plan, meeting: Int) -> List<Int> {
  plan.agenda(MeetingId(meeting)).map(id => Int(id))
}

pub fn unplaced(plan: Plan) -> List<Int> { plan.unplaced().map(id => Int(id)) }
