// The committee's unfinished business, and where each item of it is placed. This is plain data, and
// knows nothing of SQL or HTTP. The terms that its claims use are in rules.stet.
part combining, gathering, making_room, placing, ranking, refiling

import json { Json }
import ./combining_progress
import ./fields { ItemId, MeetingId, MemberId, Minutes }
import ./making_room_progress
import ./refiling_progress
import ./rules

pub data Meeting { starts_at: Moment, minutes: Minutes }

pub fn Meeting.ends_at(self) -> Moment { @starts_at + 1m * @minutes }

pub data Absence { starts_at: Moment, ends_at: Moment }

// What an item asks of a meeting.
pub data Needs {
  minutes: Minutes,
  presenter_id: MemberId,
  deadline: Moment? = none,
  prerequisites: List<ItemId> = [],
}

// A place on an agenda. Lower positions are discussed first, and there may be gaps between them.
pub data Slot { meeting_id: MeetingId, position: Int }

// An item has one slot at most, so it can't be on two agendas.
pub data Item {
  needs: Needs,
  slot: Slot? = none,
  last_start: Moment? = none,  // The start of the last meeting that it was placed on.
  last_position: Int? = none,  // Its position there.
}

pub fn Item.is_on(self, meeting_id: MeetingId) -> Bool {
  @slot is some(slot) and slot.meeting_id == meeting_id
}

pub type Plan {
  pub readonly now: Moment,
  // Those that have been neither canceled nor minuted. Some may have begun. No two overlap.
  pub readonly meetings: Map<MeetingId, Meeting>,
  pub readonly absences: Map<MemberId, List<Absence>>,
  // Only the unfinished ones.
  pub readonly items: Map<ItemId, Item>,
  // The prerequisites that have been discussed. One that's neither here nor in `items` has been
  // withdrawn.
  pub readonly finished: Set<ItemId>,
}
  claim rules.starts_differ(@meetings)
  claim rules.places_are_recorded(@meetings, @items)
  claim every method { rules.only_moves_items(old self, self) }

pub fn Plan.new(
  now: Moment,
  take meetings: Map<MeetingId, Meeting>,
  take absences: Map<MemberId, List<Absence>>,
  take items: Map<ItemId, Item>,
  take finished: Set<ItemId>,
) -> Plan {
  require meetings.all((id, meeting) => {
    meetings.all((other_id, other) => other_id == id or other.starts_at != meeting.starts_at)
  })

  require items.all((_, item) => {
    slot = item.slot else return true
    meeting = meetings.get(slot.meeting_id) else return true
    item.last_start == meeting.starts_at and item.last_position == slot.position
  })

  Plan { now, meetings, absences, items, finished }
}

// ## Where an item is

pub fn Plan.is_upcoming(self, meeting_id: MeetingId) -> Bool {
  @meetings.get(meeting_id) is some(meeting) and meeting.starts_at > @now
}

// Whether its meeting has begun, and nobody has yet said what happened there.
pub fn Plan.awaits_minutes(self, item: Item) -> Bool {
  slot = item.slot else return false
  @meetings.has(slot.meeting_id) and not @is_upcoming(slot.meeting_id)
}

// The meeting that's under way, or else the next to begin.
pub fn Plan.next_meeting(self) -> MeetingId? {
  @meetings.keys()
    .filter(id => @meetings[id].ends_at() > @now)
    .min_by(id => @meetings[id].starts_at)
}

// The meetings that are still to come, soonest first.
pub fn Plan.calendar(self) -> List<MeetingId> {
  claim every id: MeetingId { result.has(id) == rules.is_future(self, id) }
  claim every j in 0..result.size {
    every i in 0..j {
      @meetings[result[i]].starts_at < @meetings[result[j]].starts_at
    }
  }

  @meetings.keys().filter(id => @is_upcoming(id)).sorted_by(id => @meetings[id].starts_at)
}

// In the order of discussion.
pub fn Plan.agenda(self, meeting_id: MeetingId) -> List<ItemId> {
  claim every id: ItemId {
    result.has(id) == (@items.get(id) is some(item) and rules.is_on(item, meeting_id))
  }

  claim every id in result { result.count(other => other == id) == 1 }

  @items.keys()
    .filter(id => @items[id].is_on(meeting_id))
    .sorted_by(id => @items[id].slot?.position else 0)
}

// The items that are on no future agenda.
pub fn Plan.unplaced(self) -> List<ItemId> {
  claim every id: ItemId {
    result.has(id) == (@items.get(id) is some(item) and not rules.is_on_future_agenda(self, item))
  }

  claim every id in result { result.count(other => other == id) == 1 }

  @items.keys().filter(id => not (@items[id].slot is some(slot) and @is_upcoming(slot.meeting_id)))
}

pub fn Plan.booked_minutes(self, meeting_id: MeetingId) -> Int {
  claim result == rules.booked_minutes(self, meeting_id)

  // Refiling spends most of its time here, and `values()` would copy every item.
  var total = 0
  for _, item in @items {
    if item.is_on(meeting_id) { total += item.needs.minutes }
  }

  total
}

// The unfinished items that these wait for, directly or through others. The search stops at those
// in `except`.
fn Plan.needed_by(self, ids: [ItemId], except: Set<ItemId> = Set()) -> Set<ItemId> {
  claim every id: ItemId {
    if result.has(id) { rules.is_needed(self, id) }
  }

  claim every id, item in @items {
    if ids.has(id) or result.has(id) {
      every first in item.needs.prerequisites {
        result.has(first) or except.has(first) or not @items.has(first)
      }
    }
  }

  var needed = Set<ItemId>(), pending = copy ids
  while pending.pop() is some(id) {
    invariant every other, item in @items {
      if (ids.has(other) or needed.has(other)) and not pending.has(other) {
        every first in item.needs.prerequisites {
          needed.has(first) or except.has(first) or not @items.has(first)
        }
      }
    }

    spec (was_needed, was_pending) = (needed, pending)
    for at, first in @items[id].needs.prerequisites {
      invariant every other: ItemId {
        (if was_needed.has(other) { needed.has(other) })
          and (if was_pending.has(other) { pending.has(other) })
          and (if needed.has(other) { was_needed.has(other) or pending.has(other) })
      }

      invariant every done in @items[id].needs.prerequisites[..at] {
        needed.has(done) or except.has(done) or not @items.has(done)
      }

      if except.has(first) or needed.has(first) or not @items.has(first) { continue }
      needed.add(first)
      pending.push(first)
    }
  }

  needed
}

// ## Whether an item fits

pub type Obstacle =
  | not_upcoming
  | past_deadline
  | presenter_away
  | prerequisite_not_earlier
  | no_time

pub Obstacle is Json

// Returns why an item that's on no agenda can't be added to the end of this one, if it can't.
pub fn Plan.obstacle(self, needs: Needs, meeting_id: MeetingId) -> Obstacle? {
  claim (result is none) == rules.can_take(self, meeting_id, needs)

  if not @is_upcoming(meeting_id) { return :not_upcoming }
  meeting = @meetings[meeting_id]
  if is_too_late(meeting, needs) { return :past_deadline }
  if @is_away(needs.presenter_id, meeting) { return :presenter_away }
  if not @follows_prerequisites(needs, meeting_id, none) { return :prerequisite_not_earlier }
  if not @has_time(meeting_id, needs) { return :no_time }
  none
}

fn Plan.is_sound(self) -> Bool {
  claim result == rules.is_sound(self)

  @items.all((_, item) => @suits(item)) and @meetings.all((id, meeting) => {
    meeting.starts_at <= @now or @booked_minutes(id) <= meeting.minutes
  })
}

fn Plan.suits(self, item: Item) -> Bool {
  claim result == rules.suits(self, item)

  slot = item.slot else return true
  meeting = @meetings.get(slot.meeting_id) else return false
  if meeting.starts_at <= @now { return true }
  not is_too_late(meeting, item.needs)
    and not @is_away(item.needs.presenter_id, meeting)
    and @follows_prerequisites(item.needs, slot.meeting_id, slot.position)
}

fn Plan.has_time(self, meeting_id: MeetingId, needs: Needs) -> Bool {
  @booked_minutes(meeting_id) + needs.minutes <= @meetings[meeting_id].minutes
}

fn is_too_late(meeting: Meeting, needs: Needs) -> Bool {
  needs.deadline is some(deadline) and meeting.starts_at > deadline
}

fn Plan.is_away(self, member_id: MemberId, meeting: Meeting) -> Bool {
  absences = @absences.get(member_id) else return false
  absences.any(away => away.starts_at < meeting.ends_at() and meeting.starts_at < away.ends_at)
}

// A position of none stands for the end of the agenda.
fn Plan.follows_prerequisites(self, needs: Needs, meeting_id: MeetingId, position: Int?) -> Bool {
  needs.prerequisites.all(id => {
    prerequisite = @items.get(id) else return @finished.has(id)
    slot = prerequisite.slot else return false
    if slot.meeting_id == meeting_id { return position is not some(own) or slot.position < own }
    earlier = @meetings.get(slot.meeting_id) else return false
    earlier.starts_at < @meetings[meeting_id].starts_at
  })
}
