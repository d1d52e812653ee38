// The brief's rules, as terms for the claims about a Plan. None of this runs, and it calls none of
// the code that it judges.
import ./fields { ItemId, MeetingId, MemberId }
import ./plan { Item, Meeting, Needs, Plan, Slot }
import ./plan_store { Move }

// ## Where an item is

pub spec fn is_on(item: Item, meeting_id: MeetingId) -> Bool {
  item.slot is some(slot) and slot.meeting_id == meeting_id
}

pub spec fn is_future(plan: Plan, meeting_id: MeetingId) -> Bool {
  plan.meetings.get(meeting_id) is some(meeting) and plan.now < meeting.starts_at
}

pub spec fn is_on_future_agenda(plan: Plan, item: Item) -> Bool {
  item.slot is some(slot) and is_future(plan, slot.meeting_id)
}

pub spec fn has_begun(plan: Plan, item: Item) -> Bool {
  item.slot is some(slot)
    and plan.meetings.get(slot.meeting_id) is some(meeting)
    and meeting.starts_at <= plan.now
}

pub spec fn is_at_earlier_meeting(plan: Plan, item: Item, later: Meeting) -> Bool {
  item.slot is some(slot)
    and plan.meetings.get(slot.meeting_id) is some(meeting)
    and meeting.starts_at < later.starts_at
}

spec fn comes_before(first: Item, slot: Slot) -> Bool {
  first.slot is some(own) and own.meeting_id == slot.meeting_id and own.position < slot.position
}

pub spec fn booked_minutes(plan: Plan, meeting_id: MeetingId) -> Int {
  plan.items.values().sum(item => if is_on(item, meeting_id) { Int(item.needs.minutes) } else { 0 })
}

// ## Whether an item fits

spec fn end_of(meeting: Meeting) -> Moment { meeting.starts_at + 1m * meeting.minutes }

// Whether they're free for the whole meeting.
spec fn is_available(plan: Plan, member_id: MemberId, meeting: Meeting) -> Bool {
  absences = plan.absences.get(member_id) else return true
  every away in absences {
    away.ends_at <= meeting.starts_at or end_of(meeting) <= away.starts_at
  }
}

spec fn is_by_deadline(meeting: Meeting, needs: Needs) -> Bool {
  if needs.deadline is some(deadline) { meeting.starts_at <= deadline } else { true }
}

// Whether an item with these needs may be added to the end of the meeting's agenda.
pub spec fn can_take(plan: Plan, meeting_id: MeetingId, needs: Needs) -> Bool {
  meeting = plan.meetings.get(meeting_id) else return false
  plan.now < meeting.starts_at
    and booked_minutes(plan, meeting_id) + needs.minutes <= meeting.minutes
    and is_available(plan, needs.presenter_id, meeting)
    and is_by_deadline(meeting, needs)
    and every id in needs.prerequisites {
      if plan.items.get(id) is some(first) {
        is_on(first, meeting_id) or is_at_earlier_meeting(plan, first, meeting)
      } else {
        plan.finished.has(id)
      }
    }
}

// Whether the meeting is still on, and suits the item in everything but its length. An agenda is
// left as it is once its meeting has begun.
pub spec fn suits(plan: Plan, item: Item) -> Bool {
  slot = item.slot else return true
  meeting = plan.meetings.get(slot.meeting_id) else return false
  if meeting.starts_at <= plan.now { return true }
  is_available(plan, item.needs.presenter_id, meeting)
    and is_by_deadline(meeting, item.needs)
    and every id in item.needs.prerequisites {
      if plan.items.get(id) is some(first) {
        comes_before(first, slot) or is_at_earlier_meeting(plan, first, meeting)
      } else {
        plan.finished.has(id)
      }
    }
}

pub spec fn has_enough_time(plan: Plan, meeting_id: MeetingId) -> Bool {
  meeting = plan.meetings.get(meeting_id) else return true
  meeting.starts_at <= plan.now or booked_minutes(plan, meeting_id) <= meeting.minutes
}

// Every future agenda can be got through as it stands, and no item is left at a meeting that's off.
pub spec fn is_sound(plan: Plan) -> Bool {
  (every _, item in plan.items { suits(plan, item) })
    and every id, _ in plan.meetings { has_enough_time(plan, id) }
}

// ## What every plan keeps

pub spec fn starts_differ(meetings: Map<MeetingId, Meeting>) -> Bool {
  every id, meeting in meetings {
    every other_id, other in meetings { other_id == id or other.starts_at != meeting.starts_at }
  }
}

// An item on an agenda has that meeting's start, and its position there, as its last.
pub spec fn places_are_recorded(
  meetings: Map<MeetingId, Meeting>,
  items: Map<ItemId, Item>,
) -> Bool {
  every _, item in items {
    if item.slot is some(slot) and meetings.get(slot.meeting_id) is some(meeting) {
      item.last_start == meeting.starts_at and item.last_position == slot.position
    }
  }
}

// No item is added, dropped or altered, and any that has a new place is on a future agenda. The
// agenda of a meeting that has begun stays as it was.
pub spec fn only_moves_items(before: Plan, after: Plan) -> Bool {
  after.now == before.now
    and identical(after.meetings, before.meetings)
    and identical(after.absences, before.absences)
    and identical(after.finished, before.finished)
    and after.items.keys() == before.items.keys()
    and every id: ItemId {
      if before.items.get(id) is some(was) {
        after.items.get(id) is some(item) and is_same_or_moved(before, was, item)
      } else {
        not after.items.has(id)
      }
    }
}

spec fn is_same_or_moved(plan: Plan, was: Item, item: Item) -> Bool {
  item.needs == was.needs
    and (item.slot == was.slot
      or (not has_begun(plan, was) and (item.slot is none or is_on_future_agenda(plan, item))))
}

// ## What a change leaves alone

pub spec fn moves_nothing(before: Plan, after: Plan) -> Bool {
  every id, was in before.items { after.items.get(id) == was }
}

pub spec fn changes_only(before: Plan, after: Plan, id: ItemId) -> Bool {
  every other: ItemId {
    other == id or after.items.get(other) == before.items.get(other)
  }
}

pub spec fn keeps_places(before: Plan, after: Plan) -> Bool {
  every id, was in before.items { was.slot is none or after.items.get(id) == was }
}

pub spec fn keeps_place(before: Plan, after: Plan, id: ItemId) -> Bool {
  before.items.get(id)?.slot is none or after.items.get(id) == before.items.get(id)
}

pub spec fn unplaces_nothing(before: Plan, after: Plan) -> Bool {
  every id, was in before.items {
    was.slot is none or (after.items.get(id) is some(item) and item.slot is not none)
  }
}

// No item's last meeting is earlier than it was.
pub spec fn nothing_goes_back(before: Plan, after: Plan) -> Bool {
  every id, was in before.items {
    if was.last_start is some(start) {
      after.items.get(id)?.last_start is some(new_start) and start <= new_start
    }
  }
}

// Whether the slot comes after the position of each item whose last meeting started when its own
// does, even one that has since left the agenda.
pub spec fn overtakes_nothing(plan: Plan, slot: Slot) -> Bool {
  meeting = plan.meetings.get(slot.meeting_id) else return false
  every _, item in plan.items {
    if item.last_start == meeting.starts_at and item.last_position is some(position) {
      position < slot.position
    }
  }
}

// ## Refiling: nothing waits needlessly

spec fn is_no_earlier(item: Item, meeting: Meeting) -> Bool {
  if item.last_start is some(start) { start <= meeting.starts_at } else { true }
}

pub spec fn could_refile_to(plan: Plan, meeting_id: MeetingId, item: Item) -> Bool {
  plan.meetings.get(meeting_id) is some(meeting)
    and is_no_earlier(item, meeting)
    and can_take(plan, meeting_id, item.needs)
}

// Whether the item is placed, or has nowhere to go.
pub spec fn is_settled(plan: Plan, item_id: ItemId) -> Bool {
  item = plan.items.get(item_id) else return true
  item.slot is not none or every id, _ in plan.meetings { not could_refile_to(plan, id, item) }
}

pub spec fn nothing_waits_needlessly(plan: Plan) -> Bool {
  every id, _ in plan.items { is_settled(plan, id) }
}

// This is how every request leaves the plan.
pub spec fn is_at_rest(plan: Plan) -> Bool { is_sound(plan) and nothing_waits_needlessly(plan) }

// ## Refiling: what fits stays, and the rest goes to the first fit

// The time that's taken by those of a meeting's items that haven't moved.
pub spec fn kept_minutes(before: Plan, after: Plan, meeting_id: MeetingId) -> Int {
  after.items.keys().sum(id => {
    item = after.items[id]
    if is_on(item, meeting_id) and before.items.get(id) == item {
      Int(item.needs.minutes)
    } else {
      0
    }
  })
}

// Whether the item's old place would do, with its prerequisites where they've ended up. Only the
// items that stayed count against the meeting's time, so a newcomer is no reason to leave.
pub spec fn still_fits(before: Plan, after: Plan, was: Item) -> Bool {
  slot = was.slot else return false
  meeting = after.meetings.get(slot.meeting_id) else return false
  suits(after, was)
    and kept_minutes(before, after, slot.meeting_id) + was.needs.minutes <= meeting.minutes
}

pub spec fn keeps_what_fits(before: Plan, after: Plan) -> Bool {
  every id, was in before.items {
    after.items.get(id) == was or not still_fits(before, after, was)
  }
}

// If it has a new place, that's no earlier than its last meeting. If it has none, it remembers the
// same last meeting and position as before.
pub spec fn went_forward(after: Plan, was: Item, item: Item) -> Bool {
  slot = item.slot
    else return item.last_start == was.last_start and item.last_position == was.last_position
  item == was
    or (after.meetings.get(slot.meeting_id) is some(meeting) and is_no_earlier(was, meeting))
}

// Whether the item is waiting, or is at a later meeting, although this one could take it.
pub spec fn passed_by(after: Plan, was: Item, item: Item, meeting_id: MeetingId) -> Bool {
  meeting = after.meetings.get(meeting_id) else return false
  could_refile_to(after, meeting_id, was)
    and not is_on(item, meeting_id)
    and not is_at_earlier_meeting(after, item, meeting)
}

// The item has stayed, or has gone forward to the first meeting that can take it, or there's none.
pub spec fn went_to_first_fit(before: Plan, after: Plan, id: ItemId) -> Bool {
  was = before.items.get(id) else return true
  item = after.items.get(id) else return false
  went_forward(after, was, item)
    and every meeting_id, _ in after.meetings { not passed_by(after, was, item, meeting_id) }
}

// ## Ranking

// It has never been on an agenda, so it remembers no meeting and no position.
spec fn is_new(item: Item) -> Bool { item.last_start is none and item.last_position is none }

pub spec fn is_needed(plan: Plan, id: ItemId) -> Bool {
  any _, item in plan.items { item.needs.prerequisites.has(id) }
}

// Whether `later_id` is new, and has to let `first_id` go first: that has been on an agenda or was
// added sooner, and no deadline or prerequisite says otherwise.
pub spec fn gives_way(plan: Plan, later_id: ItemId, first_id: ItemId) -> Bool {
  later = plan.items.get(later_id) else return false
  first = plan.items.get(first_id) else return false
  is_new(later)
    and (first.last_start is not none or (is_new(first) and Int(first_id) < Int(later_id)))
    and not is_due_sooner(later.needs, first.needs)
    and not is_needed(plan, later_id)
}

spec fn is_due_sooner(needs: Needs, other: Needs) -> Bool {
  deadline = needs.deadline else return false
  if other.deadline is some(other_deadline) { deadline < other_deadline } else { true }
}

// Every item that a new one has to give way to is before it in the order.
pub spec fn new_business_comes_last(plan: Plan, order: [ItemId]) -> Bool {
  every at in 0..order.size {
    every id: ItemId {
      if gives_way(plan, order[at], id) { order[..at].has(id) }
    }
  }
}

// ## Combining

// Whether each item that was on the meeting's agenda still is.
pub spec fn keeps_agenda(before: Plan, after: Plan, meeting_id: MeetingId) -> Bool {
  every id, was in before.items {
    if is_on(was, meeting_id) {
      after.items.get(id) is some(item) and is_on(item, meeting_id)
    }
  }
}

// Whether it waits for nothing, and nothing waits for it.
pub spec fn stands_alone(plan: Plan, id: ItemId) -> Bool {
  item = plan.items.get(id) else return false
  not is_needed(plan, id) and every first in item.needs.prerequisites {
    plan.finished.has(first) and not plan.items.has(first)
  }
}

// The meeting's booked time, apart from the new business that has to give way to this item.
pub spec fn minutes_booked_against(
  before: Plan,
  after: Plan,
  meeting_id: MeetingId,
  id: ItemId,
) -> Int {
  before.items.keys().sum(other => {
    if after.items.get(other) is some(item)
        and is_on(item, meeting_id)
        and not gives_way(before, other, id) {
      Int(item.needs.minutes)
    } else {
      0
    }
  })
}

// Whether the item isn't at the joint meeting, although that suits it and has time left for it.
pub spec fn passed_by_joint(before: Plan, after: Plan, id: ItemId, joint_id: MeetingId) -> Bool {
  item = after.items.get(id) else return false
  joint = after.meetings.get(joint_id) else return false
  not is_on(item, joint_id)
    and after.now < joint.starts_at
    and is_available(after, item.needs.presenter_id, joint)
    and is_by_deadline(joint, item.needs)
    and minutes_booked_against(before, after, joint_id, id) + item.needs.minutes <= joint.minutes
}

// If the joint meeting has kept its own items, a combined item that stands alone hasn't passed it
// by.
pub spec fn had_its_chance(
  before: Plan,
  after: Plan,
  id: ItemId,
  source_id: MeetingId,
  joint_id: MeetingId,
) -> Bool {
  was = before.items.get(id) else return true
  if is_on(was, source_id) and stands_alone(before, id) and keeps_agenda(before, after, joint_id) {
    not passed_by_joint(before, after, id, joint_id)
  }
}

pub spec fn fills_joint(
  before: Plan,
  after: Plan,
  source_id: MeetingId,
  joint_id: MeetingId,
) -> Bool {
  every id, _ in before.items { had_its_chance(before, after, id, source_id, joint_id) }
}

// ## Making room

// Whether the item has a deadline or is to be kept, or an unfinished item that's either waits for
// it, through a chain of at most this many links.
pub spec fn is_firm(plan: Plan, keep: Set<ItemId>, id: ItemId, links: Int) -> Bool {
  item = plan.items.get(id) else return false
  if item.needs.deadline is not none or keep.has(id) { return true }
  links > 0 and any other_id, other in plan.items {
    other.needs.prerequisites.has(id) and is_firm(plan, keep, other_id, links - 1)
  }
}

// If the item had a place, it has the same one, or one at an earlier meeting.
pub spec fn is_no_worse_off(before: Plan, after: Plan, id: ItemId) -> Bool {
  was = before.items.get(id) else return true
  slot = was.slot else return true
  item = after.items.get(id) else return false
  item == was
    or (before.meetings.get(slot.meeting_id) is some(meeting)
      and is_at_earlier_meeting(after, item, meeting))
}

pub spec fn gains_a_place(before: Plan, after: Plan, id: ItemId) -> Bool {
  before.items.get(id)?.slot is none and after.items.get(id)?.slot is not none
}

// ## A reply's moves

// Whether the item really did change meetings in this way.
pub spec fn is_move(before: Plan, after: Plan, move: Move) -> Bool {
  was = before.items.get(move.item_id) else return false
  item = after.items.get(move.item_id) else return false
  move.from_meeting_id == was.slot?.meeting_id
    and move.to_meeting_id == item.slot?.meeting_id
    and move.from_meeting_id != move.to_meeting_id
}
