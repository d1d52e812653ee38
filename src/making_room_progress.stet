// What's true partway through making room, and the lemmas that carry it from one item to the next.
// The rules themselves are in rules.stet.
import ./fields { ItemId, MeetingId }
import ./plan { Item, Plan }
import ./refiling_progress { booked_time_shrinks, has_prerequisites }
import ./rules

// Whether the item has no meeting, or a later one than this.
pub spec fn is_behind(plan: Plan, item: Item, meeting_id: MeetingId) -> Bool {
  slot = item.slot else return true
  plan.meetings.get(slot.meeting_id) is some(own)
    and plan.meetings.get(meeting_id) is some(meeting)
    and meeting.starts_at < own.starts_at
}

// Whether all that happened is that some of these items came to this meeting, from behind it.
pub spec fn brings_to(earlier: Plan, later: Plan, ids: [ItemId], meeting_id: MeetingId) -> Bool {
  rules.only_moves_items(earlier, later) and every id, was in earlier.items {
    later.items.get(id) is some(item)
      and (item == was
        or (ids.has(id) and is_behind(earlier, was, meeting_id) and rules.is_on(item, meeting_id)))
  }
}

// Whether all that happened is that some items were placed, or taken to earlier meetings, and none
// of them from a place that's to be kept.
pub spec fn brings_forward(earlier: Plan, later: Plan, keep: Set<ItemId>) -> Bool {
  rules.only_moves_items(earlier, later) and every id, was in earlier.items {
    later.items.get(id) is some(item)
      and (item == was or (item.slot is not none and not keep.has(id)))
      and rules.is_no_worse_off(earlier, later, id)
  }
}

// Whether `reserved` is sound, and each item that it hasn't placed remembers where it was.
pub spec fn can_refile_around(plan: Plan, reserved: Plan) -> Bool {
  rules.only_moves_items(plan, reserved)
    and rules.is_sound(reserved)
    and every id, was in plan.items {
      reserved.items.get(id) is some(item)
        and (item.slot is not none or rules.went_forward(reserved, was, item))
    }
}

// ## Lemmas

// What depends on an item still follows it once it's at an earlier meeting.
pub proof fn stays_sound(earlier: Plan, later: Plan, id: ItemId, meeting_id: MeetingId) {
  require rules.is_sound(earlier),
    rules.only_moves_items(earlier, later),
    rules.changes_only(earlier, later, id)
  require earlier.items.get(id) is some(was) and is_behind(earlier, was, meeting_id)
  require later.items.get(id) is some(item)
    and rules.is_on(item, meeting_id)
    and rules.suits(later, item)
  require rules.has_enough_time(later, meeting_id)
  claim rules.is_sound(later)

  prove every other_id, _ in later.meetings { rules.has_enough_time(later, other_id) } by {
    if other_id != meeting_id { booked_time_shrinks(earlier, later, other_id) }
  }
}

pub proof fn has_firm_item(plan: Plan, keep: Set<ItemId>, firm: Set<ItemId>, links: Int) {
  require has_prerequisites(plan, firm)
  require every id, item in plan.items {
    if item.needs.deadline is not none or keep.has(id) { firm.has(id) }
  }

  claim every id: ItemId {
    if rules.is_firm(plan, keep, id, links) { firm.has(id) }
  }

  if links > 0 { has_firm_item(plan, keep, firm, links - 1) }
}
