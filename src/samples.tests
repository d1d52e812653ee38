// Helpers that build small plans. Meeting n is on day n, and today is day 0.
import ./fields { ItemId, MeetingId, MemberId, Minutes }
import ./plan { Absence, Item, Meeting, Needs, Plan, Slot }

pub fn day(n: Int) -> Moment { Moment.from_seconds(1_800_000_000) + 24h * n }

pub fn needs(
  minutes: Minutes,
  after: [Int] = [],
  by_day: Int? = none,
  presenter: Int = 1,
) -> Needs {
  Needs {
    minutes,
    presenter_id: MemberId(presenter),
    deadline: by_day.map(n => day(n)),
    prerequisites: after.map(id => ItemId(id)),
  }
}

// Each meeting lasts an hour. The items are numbered from 1, and each has its meeting if it's
// placed. The absences are those of member 2. Item 99 is finished.
pub fn plan_of(days: [Int], items: [(Int?, Needs)], away: [Absence] = []) -> Plan {
  var by_id = Map<ItemId, Item>()
  for index, (meeting, wanted) in items {
    by_id[ItemId(index + 1)] = Item {
      needs: wanted,
      slot: meeting.map(n => Slot { meeting_id: MeetingId(n), position: index }),
      last_start: meeting.map(n => day(n)),
      last_position: meeting.map(_ => index),
    }
  }

  meetings = Map.of(days, n => (MeetingId(n), Meeting { starts_at: day(n), minutes: 60 }))
  Plan.new(day(0), meetings, Map.of_pairs([(MemberId(2), copy away)]), by_id, Set.of([ItemId(99)]))
}

// Where an item is at a meeting that the plan doesn't have, that meeting has been canceled.
pub fn refiled(take sample: Plan) -> Plan {
  sample.refile()
  sample
}

pub fn combined(take sample: Plan, source: Int, joint: Int) -> Plan {
  sample.combine(MeetingId(source), MeetingId(joint))
  sample
}

pub fn agenda(plan: Plan, meeting: Int) -> List<Int> {
  plan.agenda(MeetingId(meeting)).map(id => Int(id))
}

pub fn unplaced(plan: Plan) -> List<Int> { plan.unplaced().map(id => Int(id)) }

// ## Drawn plans

type Tens = Int where 1 <= it <= 3
type Day = Int where 1 <= it <= 3
type Mask = Int where 0 <= it <= 63

// The bits of `after` say which of the items before it in the list are its prerequisites.
pub data Drawn { tens: Tens, day: Day, after: Mask, is_by_member_2: Bool }
pub type Business = List<Drawn> where 2 <= it.size <= 7

pub fn Drawn.needs(self, id: Int) -> Needs {
  after = List.filled_by(id - 1, at => at + 1).filter(first => (@after >> (first - 1)) % 2 == 1)
  needs(10 * @tens, after, presenter: if @is_by_member_2 { 2 } else { 1 })
}

// Each item is on its day, or the first after it that can take it. There's a meeting on each of
// twelve days, so none is left unplaced.
pub fn drawn_plan(business: Business, away: [Absence] = []) -> Plan {
  items: List<(Int?, Needs)> =
    List.filled_by(business.size, at => (some(business[at].day), business[at].needs(at + 1)))
  var plan = plan_of(List.filled_by(12, at => at + 1), items, away)
  plan.refile()
  plan
}

pub fn day_of(plan: Plan, id: Int) -> Int? {
  plan.items[ItemId(id)].slot.map(slot => Int(slot.meeting_id))
}

// allow(may-not-terminate): A drawn item only needs those before it.
pub fn waits_for(plan: Plan, id: Int, other: Int) -> Bool {
  plan.items[ItemId(id)].needs.prerequisites.any(first => {
    Int(first) == other or waits_for(plan, Int(first), other)
  })
}
