// What's true partway through a refiling, and the lemmas that carry it from one meeting to the
// next. The rules themselves are in rules.stet.
import ./fields { ItemId, MeetingId }
import ./plan { Item, Joining, Plan }
import ./rules

// Whether each item that's joining a meeting has none of its own.
pub spec fn are_free(plan: Plan, joining: Joining) -> Bool {
  every id, item in plan.items {
    if joining.has(id) and item.slot is some(slot) { not plan.meetings.has(slot.meeting_id) }
  }
}

// This holds from when the agendas are cleared.
pub spec fn is_under_way(before: Plan, plan: Plan, joining: Joining) -> Bool {
  rules.only_moves_items(before, plan)
    and rules.is_sound(plan)
    and are_free(before, joining)
    and every id, was in before.items {
      joining.has(id) or (plan.items.get(id) is some(item) and rules.went_forward(plan, was, item))
    }
}

// Whether every item that has a new place has it at a meeting before this time.
pub spec fn is_new_only_before(before: Plan, plan: Plan, time: Moment) -> Bool {
  every id, item in plan.items {
    if item.slot is some(slot) and before.items.get(id) != item {
      plan.meetings.get(slot.meeting_id) is some(meeting) and meeting.starts_at < time
    }
  }
}

// Whether all that happened is that some waiting items were put on this agenda.
pub spec fn adds_to(earlier: Plan, later: Plan, meeting_id: MeetingId) -> Bool {
  rules.only_moves_items(earlier, later) and every id, was in earlier.items {
    later.items.get(id) is some(item)
      and (item == was or (was.slot is none and rules.is_on(item, meeting_id)))
  }
}

// The same, where each of them is back at its old place.
pub spec fn gives_back(before: Plan, earlier: Plan, later: Plan, meeting_id: MeetingId) -> Bool {
  adds_to(earlier, later, meeting_id) and every id, item in later.items {
    earlier.items.get(id) == item or before.items.get(id) == item
  }
}

pub spec fn could_go_back(before: Plan, plan: Plan, id: ItemId, meeting_id: MeetingId) -> Bool {
  was = before.items.get(id) else return false
  meeting = plan.meetings.get(meeting_id) else return false
  rules.is_on(was, meeting_id)
    and plan.items.get(id)?.slot is none
    and rules.suits(plan, was)
    and rules.booked_minutes(plan, meeting_id) + was.needs.minutes <= meeting.minutes
}

pub spec fn could_go_to(plan: Plan, id: ItemId, meeting_id: MeetingId) -> Bool {
  item = plan.items.get(id) else return false
  item.slot is none and rules.could_refile_to(plan, meeting_id, item)
}

pub spec fn has_kept_what_fits(before: Plan, plan: Plan, meeting_id: MeetingId) -> Bool {
  every id, was in before.items {
    if rules.is_on(was, meeting_id) {
      plan.items.get(id) == was or not rules.still_fits(before, plan, was)
    }
  }
}

pub spec fn is_full(before: Plan, plan: Plan, joining: Joining, meeting_id: MeetingId) -> Bool {
  every id, was in before.items {
    joining.has(id)
      or (plan.items.get(id) is some(item) and not rules.passed_by(plan, was, item, meeting_id))
  }
}

pub spec fn is_final(before: Plan, plan: Plan, joining: Joining, meeting_id: MeetingId) -> Bool {
  has_kept_what_fits(before, plan, meeting_id) and is_full(before, plan, joining, meeting_id)
}

// Whether no item has been taken off its agenda, and none that waits could be placed.
pub spec fn is_idle(before: Plan, plan: Plan) -> Bool {
  rules.moves_nothing(before, plan) and rules.nothing_waits_needlessly(plan)
}

// Whether the set has each unfinished prerequisite of each of its items.
pub spec fn has_prerequisites(plan: Plan, ids: Set<ItemId>) -> Bool {
  every id, item in plan.items {
    if ids.has(id) {
      every first in item.needs.prerequisites { ids.has(first) or not plan.items.has(first) }
    }
  }
}

// ## Lemmas

pub proof fn booked_time_shrinks(earlier: Plan, later: Plan, meeting_id: MeetingId) {
  require rules.only_moves_items(earlier, later)
  require every id, item in later.items {
    if rules.is_on(item, meeting_id) { earlier.items.get(id) == item }
  }

  claim rules.booked_minutes(later, meeting_id) <= rules.booked_minutes(earlier, meeting_id)
}

pub proof fn all_booked_is_kept(before: Plan, plan: Plan, meeting_id: MeetingId) {
  require every id, item in plan.items {
    if rules.is_on(item, meeting_id) { before.items.get(id) == item }
  }

  claim rules.kept_minutes(before, plan, meeting_id) == rules.booked_minutes(plan, meeting_id)
}

pub proof fn kept_time_grows(before: Plan, earlier: Plan, later: Plan, meeting_id: MeetingId) {
  require later.items.keys() == earlier.items.keys(), rules.keeps_places(earlier, later)
  claim rules.kept_minutes(before, earlier, meeting_id)
    <= rules.kept_minutes(before, later, meeting_id)
}

pub proof fn booked_time_grows(earlier: Plan, later: Plan, meeting_id: MeetingId) {
  require later.items.keys() == earlier.items.keys(), rules.keeps_places(earlier, later)
  claim rules.booked_minutes(earlier, meeting_id) <= rules.booked_minutes(later, meeting_id)
}

// Filling a later meeting can't make anything fit at this one.
pub proof fn stays_final(
  before: Plan,
  earlier: Plan,
  later: Plan,
  joining: Joining,
  final_id: MeetingId,
  next_id: MeetingId,
) {
  require rules.only_moves_items(before, earlier), adds_to(earlier, later, next_id)
  require earlier.meetings.has(final_id), earlier.meetings.has(next_id)
  require earlier.meetings[final_id].starts_at < earlier.meetings[next_id].starts_at
  require is_final(before, earlier, joining, final_id)
  claim is_final(before, later, joining, final_id)

  kept_time_grows(before, earlier, later, final_id)
  booked_time_grows(earlier, later, final_id)
  prove has_kept_what_fits(before, later, final_id)
  prove is_full(before, later, joining, final_id)
}

pub proof fn concludes(before: Plan, plan: Plan, joining: Joining) {
  require is_under_way(before, plan, joining)
  require every id: MeetingId {
    if rules.is_future(plan, id) { is_final(before, plan, joining, id) }
  }

  claim rules.keeps_what_fits(before, plan)
  claim every id: ItemId { joining.has(id) or rules.went_to_first_fit(before, plan, id) }
  claim if joining.is_empty() { rules.nothing_waits_needlessly(plan) }
  claim if joining.is_empty() { rules.nothing_goes_back(before, plan) }
}
