// Refiling takes items off the agendas where they no longer fit, and then puts each item that's on
// none into the first meeting that can take it. An item that still fits is never displaced.
part of plan

// An item that has a first choice tries that meeting before any other.
pub fn Plan.refile(edit self, first_choices: Map<ItemId, MeetingId> = Map()) {
  claim rules.is_sound(self)
  claim rules.nothing_waits_needlessly(self)
  claim if rules.is_sound(old self) { rules.keeps_places(old self, self) }

  order = @by_urgency()
  while @find_misfit(order) is some(id) {
    invariant rules.only_moves_items(old self, self)

    @take_off(id)
  }

  // One round is enough for items in this order. The last finds nothing, which shows that it was.
  while @place_waiting(order, first_choices) {
    invariant rules.only_moves_items(old self, self)
  }
}

// Gives each item that's on no agenda one try, in order. Returns whether it placed any.
fn Plan.place_waiting(edit self, order: [ItemId], first_choices: Map<ItemId, MeetingId>) -> Bool {
  claim if rules.is_sound(old self) { rules.is_sound(self) }
  claim rules.keeps_places(old self, self)
  claim result or (identical(self, old self) and every id in order { rules.is_settled(self, id) })

  calendar = @calendar()
  var has_placed = false
  for at, id in order {
    invariant if rules.is_sound(old self) { rules.is_sound(self) }
    invariant rules.keeps_places(old self, self)
    invariant has_placed
      or (identical(self, old self)
        and every tried in order[..at] { rules.is_settled(self, tried) })

    item = @items[id]
    if item.slot is none and @first_fit(item, first_choices.get(id), calendar) is some(meeting_id) {
      @place(id, meeting_id)
      has_placed = true
    }
  }

  has_placed
}

// Moves an item to the end of an agenda, which may be its own. What depends on it may then need
// refiling. If the meeting can't take it, this fails, and leaves it on no agenda.
pub fn Plan.move_item(edit self, id: ItemId, meeting_id: MeetingId) {
  require @items.has(id), not @awaits_minutes(@items[id])
  claim if succeeds { rules.is_on(@items[id], meeting_id) }

  @take_off(id)
  if @obstacle(@items[id].needs, meeting_id) is some(obstacle) { fail obstacle }
  @place(id, meeting_id)
}

// Refiles the business of a meeting that's off, offering each item to the joint meeting first.
pub fn Plan.combine(edit self, source_id: MeetingId, joint_id: MeetingId) {
  @refile(Map.of(@agenda(source_id), id => (id, joint_id)))
}

// The meetings that are still to come, soonest first.
pub fn Plan.calendar(self) -> List<MeetingId> {
  claim every id: MeetingId { result.has(id) == rules.is_future(self, id) }

  @meetings.keys().filter(id => @is_upcoming(id)).sorted_by(id => @meetings[id].starts_at)
}

// Business only goes forward by itself, since its papers may not be ready any sooner.
fn Plan.first_fit(self, item: Item, first_choice: MeetingId?, calendar: [MeetingId]) -> MeetingId? {
  claim if result is some(id) { rules.can_take(self, id, item.needs) }
  claim if result is none {
    every id in calendar { not rules.could_refile_to(self, id, item) }
  }

  if first_choice is some(id) and @obstacle(item.needs, id) is none { return id }
  for id in calendar {
    if item.not_before is some(start) and @meetings[id].starts_at < start { continue }
    if @obstacle(item.needs, id) is none { return id }
  }

  none
}

// ## Which item goes first

// Orders the items by deadline, and then as they stood on the agendas. Each one's prerequisites are
// brought forward to just before it, so they share its urgency.
fn Plan.by_urgency(self) -> List<ItemId> {
  claim every id: ItemId { result.has(id) == @items.has(id) }

  ranked = @items.keys().sorted_by(id => {
    item = @items[id]
    (
      item.needs.deadline is none,
      item.needs.deadline else @now,
      item.not_before else @now,
      item.slot?.position else 0,
      Int(id),
    )
  })

  var order = List<ItemId>(), seen = Set<ItemId>()
  for id in ranked { @add_after_prerequisites(id, edit order, edit seen) }

  order
}

// allow(may-not-terminate): Each level adds one of the plan's items to `seen`.
fn Plan.add_after_prerequisites(
  self,
  id: ItemId,
  edit order: List<ItemId>,
  edit seen: Set<ItemId>,
) {
  claim every other: ItemId {
    if (old order).has(other) { order.has(other) }
  }

  claim every other: ItemId {
    if order.has(other) { (old order).has(other) or @items.has(other) }
  }

  claim every other: ItemId {
    if seen.has(other) { (old seen).has(other) or order.has(other) }
  }

  claim if @items.has(id) { (old seen).has(id) or order.has(id) }

  item = @items.get(id) else return
  if seen.has(id) { return }
  seen.add(id)
  for first in item.needs.prerequisites { @add_after_prerequisites(first, edit order, edit seen) }

  order.push(id)
}

// ## Taking items off

// Returns an item that can't stay where it is. A meeting's length is looked at last, since it may
// have enough time once the other misfits have gone.
fn Plan.find_misfit(self, order: [ItemId]) -> ItemId? {
  claim (result is none) == rules.is_sound(self)
  claim if result is some(id) { not rules.has_begun(self, @items[id]) }

  for id, item in @items {
    if not @suits(item) { return id }
  }

  for meeting_id, meeting in @meetings {
    if meeting.starts_at > @now and @booked_minutes(meeting_id) > meeting.minutes {
      return @first_to_overflow(meeting_id, order)
    }
  }

  none
}

// Shares out the meeting's time in order of urgency, and returns the first item that gets too
// little.
fn Plan.first_to_overflow(self, meeting_id: MeetingId, order: [ItemId]) -> ItemId {
  claim rules.is_on(@items[result], meeting_id)

  var left = Int(@meetings[meeting_id].minutes)
  for id in order {
    item = @items[id]
    if not item.is_on(meeting_id) { continue }
    left -= item.needs.minutes
    if left < 0 { return id }
  }

  panic("the agenda was overfull")
}

fn Plan.suits(self, item: Item) -> Bool {
  claim result == rules.suits(self, item)

  slot = item.slot else return true
  meeting = @meetings.get(slot.meeting_id) else return false
  if meeting.starts_at <= @now { return true }
  not is_too_late(meeting, item.needs)
    and not @is_away(item.needs.presenter_id, meeting)
    and @follows_prerequisites(item.needs, slot.meeting_id, slot.position)
}

fn Plan.take_off(edit self, id: ItemId) {
  proved require @items.get(id) is some(item) and not rules.has_begun(self, item)

  @items[id].slot = none
}

// ## Putting items on

// Nothing else gives an item a slot.
fn Plan.place(edit self, id: ItemId, meeting_id: MeetingId) {
  proved require @items.get(id) is some(item)
    and item.slot is none
    and rules.can_take(self, meeting_id, item.needs)
  claim rules.is_on(@items[id], meeting_id)
  claim rules.keeps_places(old self, self)
  claim if rules.is_sound(old self) { rules.is_sound(self) }

  slot = Slot { meeting_id, position: @next_position(meeting_id) }
  @items[id].slot = slot
  @items[id].not_before = @meetings[meeting_id].starts_at
}

fn Plan.next_position(self, meeting_id: MeetingId) -> Int {
  claim every _, item in @items {
    if item.slot is some(slot) and slot.meeting_id == meeting_id { slot.position < result }
  }

  var next = 1
  for _, item in @items {
    if item.slot is some(slot) and slot.meeting_id == meeting_id {
      next = max(next, slot.position + 1)
    }
  }

  next
}
