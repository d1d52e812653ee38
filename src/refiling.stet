// Refiling settles one meeting at a time, soonest first. The meeting's own items that still fit
// stay on it, and those that are on no agenda then share what time is left. So an item is only
// judged once it's known which of its prerequisites come at earlier meetings.
part of plan

// Items that may go to one meeting only, even if that's earlier than their last.
pub type Joining = Map<ItemId, MeetingId>

pub fn Plan.refile(edit self) {
  claim rules.is_sound(self)
  claim rules.keeps_what_fits(old self, self)
  claim every id: ItemId { rules.went_to_first_fit(old self, self, id) }
  claim rules.nothing_waits_needlessly(self)
  claim rules.nothing_goes_back(old self, self)
  claim if rules.is_sound(old self) { rules.keeps_places(old self, self) }
  claim if rules.is_at_rest(old self) { rules.moves_nothing(old self, self) }

  @refile_in_order(@by_urgency(), Map())
}

fn Plan.refile_in_order(edit self, order: [ItemId], joining: Joining) {
  proved require refiling_progress.are_free(self, joining), every id, _ in @items { order.has(id) }
  proved require rules.new_business_comes_last(self, order)
  claim rules.is_sound(self)
  claim rules.keeps_what_fits(old self, self)
  claim every id: ItemId {
    joining.has(id) or rules.went_to_first_fit(old self, self, id)
  }

  claim if joining.is_empty() { rules.nothing_waits_needlessly(self) }
  claim if joining.is_empty() { rules.nothing_goes_back(old self, self) }
  claim if rules.is_sound(old self) { rules.keeps_places(old self, self) }
  claim if joining.is_empty() and rules.is_at_rest(old self) { rules.moves_nothing(old self, self) }

  before = copy self
  if not @is_sound() { @clear_agendas() }
  @fill_agendas(before, order, joining)
}

// `before` has the places that items were taken from. One that still has its place keeps it.
fn Plan.fill_agendas(edit self, before: Plan, order: [ItemId], joining: Joining) {
  proved require refiling_progress.is_under_way(before, self, joining),
    rules.keeps_places(self, before)
  proved require every id, _ in before.items { order.has(id) }
  proved require rules.new_business_comes_last(before, order)
  claim rules.is_sound(self), rules.keeps_places(old self, self)
  claim rules.only_moves_items(before, self)
  claim rules.keeps_what_fits(before, self)
  claim every id: ItemId { joining.has(id) or rules.went_to_first_fit(before, self, id) }
  claim if joining.is_empty() { rules.nothing_waits_needlessly(self) }
  claim if joining.is_empty() { rules.nothing_goes_back(before, self) }
  claim if joining.is_empty() and refiling_progress.is_idle(before, old self) {
    identical(self, old self)
  }

  calendar = @calendar()
  for at, meeting_id in calendar {
    // The plan is sound throughout, and nothing new is on a meeting that's still to be settled.
    invariant refiling_progress.is_under_way(before, self, joining)
    invariant at == calendar.size
      or refiling_progress.is_new_only_before(before, self, @meetings[calendar[at]].starts_at)

    // The meetings that have been settled need no second look.
    invariant every i in 0..at {
      refiling_progress.is_final(before, self, joining, calendar[i])
    }

    spec earlier = self
    @settle(before, order, joining, meeting_id)
    prove every i in 0..at {
      refiling_progress.is_final(before, self, joining, calendar[i])
    } by {
      refiling_progress.stays_final(before, earlier, self, joining, calendar[i], meeting_id)
    }
  }

  proof refiling_progress.concludes(before, self, joining)
}

fn Plan.settle(edit self, before: Plan, order: [ItemId], joining: Joining, meeting_id: MeetingId) {
  proved require refiling_progress.is_under_way(before, self, joining),
    rules.is_future(self, meeting_id)
  proved require refiling_progress.is_new_only_before(before, self, @meetings[meeting_id].starts_at)
  proved require every id, _ in before.items { order.has(id) }
  claim refiling_progress.is_under_way(before, self, joining)
  claim refiling_progress.adds_to(old self, self, meeting_id)
  claim refiling_progress.is_final(before, self, joining, meeting_id)
  claim if joining.is_empty() and refiling_progress.is_idle(before, old self) {
    identical(self, old self)
  }

  // One round of each is enough for items in this order. The last finds nothing, which shows that
  // it was.
  while @give_places_back(before, order, meeting_id) {
    invariant refiling_progress.is_under_way(before, self, joining)
    invariant refiling_progress.adds_to(old self, self, meeting_id)
    invariant refiling_progress.is_new_only_before(before, self, @meetings[meeting_id].starts_at)
  }

  proof refiling_progress.all_booked_is_kept(before, self, meeting_id)
  prove refiling_progress.has_kept_what_fits(before, self, meeting_id)

  // An item that only stood ahead of its prerequisite gets a later position before any newcomer
  // does.
  own = order.filter(id => before.items[id].is_on(meeting_id))
  while @place_waiting(before, own, joining, meeting_id)
      or @place_waiting(before, order, joining, meeting_id) {
    invariant refiling_progress.is_under_way(before, self, joining)
    invariant refiling_progress.adds_to(old self, self, meeting_id)
    invariant refiling_progress.has_kept_what_fits(before, self, meeting_id)
  }

  prove every id in order {
    joining.has(id) or not refiling_progress.could_go_to(self, id, meeting_id)
  }

  prove refiling_progress.is_full(before, self, joining, meeting_id)
}

// Gives each of the meeting's own items one try at its old place. Returns whether any got it.
fn Plan.give_places_back(edit self, before: Plan, order: [ItemId], meeting_id: MeetingId) -> Bool {
  proved require rules.only_moves_items(before, self), rules.is_future(self, meeting_id)
  proved require rules.is_sound(self)
  claim rules.is_sound(self)
  claim refiling_progress.gives_back(before, old self, self, meeting_id)
  claim if refiling_progress.is_idle(before, old self) { not result }
  claim result
    or (identical(self, old self) and every id in order {
      not refiling_progress.could_go_back(before, self, id, meeting_id)
    })

  var has_placed = false
  for at, id in order {
    invariant rules.only_moves_items(before, self)
    invariant refiling_progress.gives_back(before, old self, self, meeting_id)
    invariant has_placed
      or (identical(self, old self) and every tried in order[..at] {
        not refiling_progress.could_go_back(before, self, tried, meeting_id)
      })

    was = before.items[id]
    if was.is_on(meeting_id)
        and @items[id].slot is none
        and @suits(was)
        and @has_time(meeting_id, was.needs) {
      @put(id, was.slot else panic("it was on the agenda"))
      has_placed = true
    }
  }

  has_placed
}

// Gives each item that's on no agenda one try at the end of this one. Returns whether it placed
// any.
fn Plan.place_waiting(
  edit self,
  before: Plan,
  order: [ItemId],
  joining: Joining,
  meeting_id: MeetingId,
) -> Bool {
  proved require refiling_progress.is_under_way(before, self, joining),
    rules.is_future(self, meeting_id)
  proved require refiling_progress.has_kept_what_fits(before, self, meeting_id)
  claim refiling_progress.is_under_way(before, self, joining)
  claim refiling_progress.adds_to(old self, self, meeting_id)
  claim refiling_progress.has_kept_what_fits(before, self, meeting_id)
  claim if joining.is_empty() and refiling_progress.is_idle(before, old self) { not result }
  claim result
    or (identical(self, old self) and every id in order {
      joining.has(id) or not refiling_progress.could_go_to(self, id, meeting_id)
    })

  // Adding up the agenda for every item that waits would take most of a refiling's time.
  var left = @meetings[meeting_id].minutes - @booked_minutes(meeting_id)
  var has_placed = false
  for at, id in order {
    invariant has_placed
      or left == @meetings[meeting_id].minutes - rules.booked_minutes(self, meeting_id)
    invariant refiling_progress.is_under_way(before, self, joining)
    invariant refiling_progress.adds_to(old self, self, meeting_id)
    invariant refiling_progress.has_kept_what_fits(before, self, meeting_id)
    invariant has_placed
      or (identical(self, old self) and every tried in order[..at] {
        joining.has(tried) or not refiling_progress.could_go_to(self, tried, meeting_id)
      })

    item = @items[id]
    if item.slot is none
        and item.needs.minutes <= left
        and @may_go(id, joining, meeting_id)
        and @obstacle(item.needs, meeting_id) is none {
      spec earlier = self

      // No old position is used again, so an item that's at its old one has never left it.
      @place(id, meeting_id, before.next_position(meeting_id))
      proof refiling_progress.kept_time_grows(before, earlier, self, meeting_id)
      left -= item.needs.minutes
      has_placed = true
    }
  }

  has_placed
}

// Business only goes forward by itself, since its papers may not be ready any sooner.
fn Plan.may_go(self, id: ItemId, joining: Joining, meeting_id: MeetingId) -> Bool {
  if joining.get(id) is some(joint_id) { return joint_id == meeting_id }
  @items[id].last_start is not some(start) or start <= @meetings[meeting_id].starts_at
}
