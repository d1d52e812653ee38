// The brief's rules, as terms for the claims about a Plan. None of this runs, and it calls none of
// the code that it judges.
import ./fields { MeetingId, MemberId }
import ./plan { Item, Meeting, Needs, Plan }

pub spec fn is_on(item: Item, meeting_id: MeetingId) -> Bool {
  item.slot is some(slot) and slot.meeting_id == meeting_id
}

pub spec fn is_future(plan: Plan, meeting_id: MeetingId) -> Bool {
  plan.meetings.get(meeting_id) is some(meeting) and plan.now < meeting.starts_at
}

pub spec fn is_on_future_agenda(plan: Plan, item: Item) -> Bool {
  item.slot is some(slot) and is_future(plan, slot.meeting_id)
}

pub spec fn booked_minutes(plan: Plan, meeting_id: MeetingId) -> Int {
  plan.items.values().sum(item => if is_on(item, meeting_id) { Int(item.needs.minutes) } else { 0 })
}

spec fn end_of(meeting: Meeting) -> Moment { meeting.starts_at + 1m * meeting.minutes }

// Whether they're free for the whole meeting.
spec fn is_available(plan: Plan, member_id: MemberId, meeting: Meeting) -> Bool {
  absences = plan.absences.get(member_id) else return true
  every away in absences {
    away.ends_at <= meeting.starts_at or end_of(meeting) <= away.starts_at
  }
}

spec fn is_by_deadline(meeting: Meeting, needs: Needs) -> Bool {
  if needs.deadline is some(deadline) { meeting.starts_at <= deadline } else { true }
}

spec fn is_over_before(plan: Plan, item: Item, later: Meeting) -> Bool {
  item.slot is some(slot)
    and plan.meetings.get(slot.meeting_id) is some(meeting)
    and end_of(meeting) <= later.starts_at
}

// Whether an item with these needs may be added to the end of the meeting's agenda.
pub spec fn can_take(plan: Plan, meeting_id: MeetingId, needs: Needs) -> Bool {
  meeting = plan.meetings.get(meeting_id) else return false
  plan.now < meeting.starts_at
    and booked_minutes(plan, meeting_id) + needs.minutes <= meeting.minutes
    and is_available(plan, needs.presenter_id, meeting)
    and is_by_deadline(meeting, needs)
    and every id in needs.prerequisites {
      if plan.items.get(id) is some(first) {
        is_on(first, meeting_id) or is_over_before(plan, first, meeting)
      }
    }
}
