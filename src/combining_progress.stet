// What's true partway through combining two meetings, and a lemma about the joint one's time. The
// rules themselves are in rules.stet.
import ./fields { ItemId, MeetingId }
import ./plan { Plan }
import ./rules

// Whether each of these is an item of the meeting that's being combined.
pub spec fn are_combined(plan: Plan, ids: [ItemId], source_id: MeetingId) -> Bool {
  every id in ids {
    plan.items.get(id) is some(item) and rules.is_on(item, source_id)
  }
}

pub spec fn minutes_of(plan: Plan, ids: Set<ItemId>) -> Int {
  plan.items.keys().sum(id => if ids.has(id) { Int(plan.items[id].needs.minutes) } else { 0 })
}

// Whether each of these is or was at the meeting, and has to give way only to items that are
// `done`.
pub spec fn are_ahead(
  before: Plan,
  plan: Plan,
  meeting_id: MeetingId,
  ids: Set<ItemId>,
  done: [ItemId],
) -> Bool {
  every id, was in before.items {
    if ids.has(id) {
      (rules.is_on(was, meeting_id)
          or (plan.items.get(id) is some(item) and rules.is_on(item, meeting_id)))
        and every other: ItemId {
          if rules.gives_way(before, id, other) { done.has(other) }
        }
    }
  }
}

// ## Lemmas

pub proof fn ahead_is_booked(
  before: Plan,
  plan: Plan,
  meeting_id: MeetingId,
  ahead: Set<ItemId>,
  done: [ItemId],
  id: ItemId,
) {
  require rules.only_moves_items(before, plan)
  claim if are_ahead(before, plan, meeting_id, ahead, done)
      and rules.keeps_agenda(before, plan, meeting_id)
      and not done.has(id) {
    minutes_of(before, ahead) <= rules.minutes_booked_against(before, plan, meeting_id, id)
  }
}
