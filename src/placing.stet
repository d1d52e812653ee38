// Moves items on and off agendas, for a move by hand and for the plan's other parts.
part of plan

// Moves an item to the end of an agenda, which may be its own. What depends on it may then need
// refiling. If the meeting can't take it, this fails, and leaves it on no agenda.
pub fn Plan.move_item(edit self, id: ItemId, meeting_id: MeetingId) {
  require @items.has(id), not @awaits_minutes(@items[id])
  claim if succeeds { rules.is_on(@items[id], meeting_id) }
  claim if succeeds {
    rules.suits(self, @items[id]) and rules.has_enough_time(self, meeting_id)
  }

  claim if fails {
    @items[id].slot is none and not rules.can_take(self, meeting_id, @items[id].needs)
  }

  claim rules.changes_only(old self, self, id)

  @take_off(id)
  if @obstacle(@items[id].needs, meeting_id) is some(obstacle) { fail obstacle }
  @place(id, meeting_id)
}

// ## Taking items off

// A meeting that has begun keeps all of its items.
fn Plan.clear_agendas(edit self, except: Set<ItemId> = Set()) {
  proved require except.is_empty()
    or (rules.is_sound(self) and refiling_progress.has_prerequisites(self, except))
  claim every id, was in (old self).items {
    @items.get(id)
      == if rules.has_begun(self, was) or except.has(id) { was } else { Item { ..was, slot: none } }
  }

  claim rules.is_sound(self)

  ids = @items.keys()
  for at, id in ids {
    invariant rules.only_moves_items(old self, self)
    invariant every other, was in (old self).items {
      @items.get(other)
        == if rules.has_begun(self, was) or except.has(other) or not ids[..at].has(other) {
          was
        } else {
          Item { ..was, slot: none }
        }
    }

    if not except.has(id) and not @awaits_minutes(@items[id]) { @take_off(id) }
  }

  prove every meeting_id, _ in @meetings { rules.has_enough_time(self, meeting_id) } by {
    refiling_progress.booked_time_shrinks(old self, self, meeting_id)
  }
}

fn Plan.take_off(edit self, id: ItemId) {
  proved require @items.get(id) is some(item) and not rules.has_begun(self, item)

  @items[id].slot = none
}

// ## Putting items on

// Puts an item at the end of an agenda.
fn Plan.place(edit self, id: ItemId, meeting_id: MeetingId, least_position: Int = 1) {
  proved require @items.get(id) is some(item)
    and item.slot is none
    and rules.can_take(self, meeting_id, item.needs)
  claim @items[id].slot is some(slot)
    and slot.meeting_id == meeting_id
    and slot.position >= least_position
  claim @items[id].slot is some(slot) and rules.overtakes_nothing(old self, slot)
  claim rules.suits(self, @items[id]) and rules.has_enough_time(self, meeting_id)
  claim rules.changes_only(old self, self, id)
  claim if rules.is_sound(old self) { rules.is_sound(self) }

  @put(id, Slot { meeting_id, position: max(@next_position(meeting_id), least_position) })
}

// Nothing else gives an item a slot.
fn Plan.put(edit self, id: ItemId, slot: Slot) {
  proved require @items.get(id) is some(item)
    and item.slot is none
    and rules.is_future(self, slot.meeting_id)
    and rules.suits(self, Item { ..item, slot })
    and rules.booked_minutes(self, slot.meeting_id) + item.needs.minutes
      <= @meetings[slot.meeting_id].minutes
  claim @items[id].slot == slot
  claim rules.suits(self, @items[id]) and rules.has_enough_time(self, slot.meeting_id)
  claim rules.changes_only(old self, self, id)
  claim if rules.is_sound(old self) { rules.is_sound(self) }

  @items[id].slot = slot
  @items[id].last_start = @meetings[slot.meeting_id].starts_at
  @items[id].last_position = slot.position
}

// This counts the items that have left the agenda too, since they remember their position on it.
fn Plan.next_position(self, meeting_id: MeetingId) -> Int {
  proved require @meetings.has(meeting_id)
  claim every _, item in @items {
    if item.slot is some(slot) and slot.meeting_id == meeting_id { slot.position < result }
  }

  claim rules.overtakes_nothing(self, Slot { meeting_id, position: result })

  starts_at = @meetings[meeting_id].starts_at
  var next = 1
  for _, item in @items {
    if item.last_start == starts_at and item.last_position is some(position) {
      next = max(next, position + 1)
    }
  }

  next
}
