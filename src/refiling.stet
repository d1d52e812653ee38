// Refiling settles one meeting at a time, soonest first. The meeting's own items that still fit
// stay on it, and those that are on no agenda then share what time is left. So an item is only
// judged once it's known which of its prerequisites come at earlier meetings.
part of plan

// Items that may go to one meeting only, even if that's earlier than their last.
pub type Joining = Map<ItemId, MeetingId>

pub fn Plan.refile(edit self) {
  claim rules.is_sound(self)
  claim rules.keeps_what_fits(old self, self)
  claim every id: ItemId { rules.went_to_first_fit(old self, self, id) }
  claim rules.nothing_waits_needlessly(self)
  claim rules.nothing_goes_back(old self, self)
  claim if rules.is_sound(old self) { rules.keeps_places(old self, self) }
  claim if rules.is_at_rest(old self) { rules.moves_nothing(old self, self) }

  @refile_in_order(@by_urgency(), Map())
}

fn Plan.refile_in_order(edit self, order: [ItemId], joining: Joining) {
  proved require progress.are_free(self, joining), every id, _ in @items { order.has(id) }
  proved require rules.new_business_comes_last(self, order)
  claim rules.is_sound(self)
  claim rules.keeps_what_fits(old self, self)
  claim every id: ItemId {
    joining.has(id) or rules.went_to_first_fit(old self, self, id)
  }

  claim if joining.is_empty() { rules.nothing_waits_needlessly(self) }
  claim if joining.is_empty() { rules.nothing_goes_back(old self, self) }
  claim if rules.is_sound(old self) { rules.keeps_places(old self, self) }
  claim if joining.is_empty() and rules.is_at_rest(old self) { rules.moves_nothing(old self, self) }

  before = copy self
  if not @is_sound() { @clear_agendas() }
  @fill_agendas(before, order, joining)
}

// `before` has the places that items were taken from. One that still has its place keeps it.
fn Plan.fill_agendas(edit self, before: Plan, order: [ItemId], joining: Joining) {
  proved require progress.is_under_way(before, self, joining), rules.keeps_places(self, before)
  proved require every id, _ in before.items { order.has(id) }
  proved require rules.new_business_comes_last(before, order)
  claim rules.is_sound(self), rules.keeps_places(old self, self)
  claim rules.only_moves_items(before, self)
  claim rules.keeps_what_fits(before, self)
  claim every id: ItemId { joining.has(id) or rules.went_to_first_fit(before, self, id) }
  claim if joining.is_empty() { rules.nothing_waits_needlessly(self) }
  claim if joining.is_empty() { rules.nothing_goes_back(before, self) }
  claim if joining.is_empty() and progress.is_idle(before, old self) { identical(self, old self) }

  calendar = @calendar()
  for at, meeting_id in calendar {
    // The plan is sound throughout, and nothing new is on a meeting that's still to be settled.
    invariant progress.is_under_way(before, self, joining)
    invariant at == calendar.size
      or progress.is_new_only_before(before, self, @meetings[calendar[at]].starts_at)

    // The meetings that have been settled need no second look.
    invariant every i in 0..at { progress.is_final(before, self, joining, calendar[i]) }

    spec earlier = self
    @settle(before, order, joining, meeting_id)
    prove every i in 0..at { progress.is_final(before, self, joining, calendar[i]) } by {
      progress.stays_final(before, earlier, self, joining, calendar[i], meeting_id)
    }
  }

  proof progress.concludes(before, self, joining)
}

fn Plan.settle(edit self, before: Plan, order: [ItemId], joining: Joining, meeting_id: MeetingId) {
  proved require progress.is_under_way(before, self, joining), rules.is_future(self, meeting_id)
  proved require progress.is_new_only_before(before, self, @meetings[meeting_id].starts_at)
  proved require every id, _ in before.items { order.has(id) }
  claim progress.is_under_way(before, self, joining)
  claim progress.adds_to(old self, self, meeting_id)
  claim progress.is_final(before, self, joining, meeting_id)
  claim if joining.is_empty() and progress.is_idle(before, old self) { identical(self, old self) }

  // One round of each is enough for items in this order. The last finds nothing, which shows that
  // it was.
  while @give_places_back(before, order, meeting_id) {
    invariant progress.is_under_way(before, self, joining)
    invariant progress.adds_to(old self, self, meeting_id)
    invariant progress.is_new_only_before(before, self, @meetings[meeting_id].starts_at)
  }

  proof progress.all_booked_is_kept(before, self, meeting_id)
  prove progress.has_kept_what_fits(before, self, meeting_id)

  // An item that only stood ahead of its prerequisite gets a later position before any newcomer
  // does.
  own = order.filter(id => before.items[id].is_on(meeting_id))
  while @place_waiting(before, own, joining, meeting_id)
      or @place_waiting(before, order, joining, meeting_id) {
    invariant progress.is_under_way(before, self, joining)
    invariant progress.adds_to(old self, self, meeting_id)
    invariant progress.has_kept_what_fits(before, self, meeting_id)
  }

  prove every id in order {
    joining.has(id) or not progress.could_go_to(self, id, meeting_id)
  }

  prove progress.is_full(before, self, joining, meeting_id)
}

// Gives each of the meeting's own items one try at its old place. Returns whether any got it.
fn Plan.give_places_back(edit self, before: Plan, order: [ItemId], meeting_id: MeetingId) -> Bool {
  proved require rules.only_moves_items(before, self), rules.is_future(self, meeting_id)
  proved require rules.is_sound(self)
  claim rules.is_sound(self)
  claim progress.gives_back(before, old self, self, meeting_id)
  claim if progress.is_idle(before, old self) { not result }
  claim result
    or (identical(self, old self)
      and every id in order { not progress.could_go_back(before, self, id, meeting_id) })

  var has_placed = false
  for at, id in order {
    invariant rules.only_moves_items(before, self)
    invariant progress.gives_back(before, old self, self, meeting_id)
    invariant has_placed
      or (identical(self, old self) and every tried in order[..at] {
        not progress.could_go_back(before, self, tried, meeting_id)
      })

    was = before.items[id]
    if was.is_on(meeting_id)
        and @items[id].slot is none
        and @suits(was)
        and @has_time(meeting_id, was.needs) {
      @put(id, was.slot else panic("it was on the agenda"))
      has_placed = true
    }
  }

  has_placed
}

// Gives each item that's on no agenda one try at the end of this one. Returns whether it placed
// any.
fn Plan.place_waiting(
  edit self,
  before: Plan,
  order: [ItemId],
  joining: Joining,
  meeting_id: MeetingId,
) -> Bool {
  proved require progress.is_under_way(before, self, joining), rules.is_future(self, meeting_id)
  proved require progress.has_kept_what_fits(before, self, meeting_id)
  claim progress.is_under_way(before, self, joining)
  claim progress.adds_to(old self, self, meeting_id)
  claim progress.has_kept_what_fits(before, self, meeting_id)
  claim if joining.is_empty() and progress.is_idle(before, old self) { not result }
  claim result
    or (identical(self, old self) and every id in order {
      joining.has(id) or not progress.could_go_to(self, id, meeting_id)
    })

  // Adding up the agenda for every item that waits would take most of a refiling's time.
  var left = @meetings[meeting_id].minutes - @booked_minutes(meeting_id)
  var has_placed = false
  for at, id in order {
    invariant has_placed
      or left == @meetings[meeting_id].minutes - rules.booked_minutes(self, meeting_id)
    invariant progress.is_under_way(before, self, joining)
    invariant progress.adds_to(old self, self, meeting_id)
    invariant progress.has_kept_what_fits(before, self, meeting_id)
    invariant has_placed
      or (identical(self, old self) and every tried in order[..at] {
        joining.has(tried) or not progress.could_go_to(self, tried, meeting_id)
      })

    item = @items[id]
    if item.slot is none
        and item.needs.minutes <= left
        and @may_go(id, joining, meeting_id)
        and @obstacle(item.needs, meeting_id) is none {
      spec earlier = self

      // No old position is used again, so an item that's at its old one has never left it.
      @place(id, meeting_id, before.next_position(meeting_id))
      proof progress.kept_time_grows(before, earlier, self, meeting_id)
      left -= item.needs.minutes
      has_placed = true
    }
  }

  has_placed
}

// Business only goes forward by itself, since its papers may not be ready any sooner.
fn Plan.may_go(self, id: ItemId, joining: Joining, meeting_id: MeetingId) -> Bool {
  if joining.get(id) is some(joint_id) { return joint_id == meeting_id }
  @items[id].last_start is not some(start) or start <= @meetings[meeting_id].starts_at
}

// Moves an item to the end of an agenda, which may be its own. What depends on it may then need
// refiling. If the meeting can't take it, this fails, and leaves it on no agenda.
pub fn Plan.move_item(edit self, id: ItemId, meeting_id: MeetingId) {
  require @items.has(id), not @awaits_minutes(@items[id])
  claim if succeeds { rules.is_on(@items[id], meeting_id) }
  claim if succeeds {
    rules.suits(self, @items[id]) and rules.has_enough_time(self, meeting_id)
  }

  claim if fails {
    @items[id].slot is none and not rules.can_take(self, meeting_id, @items[id].needs)
  }

  claim rules.changes_only(old self, self, id)

  @take_off(id)
  if @obstacle(@items[id].needs, meeting_id) is some(obstacle) { fail obstacle }
  @place(id, meeting_id)
}

// Refiles the business of a meeting that's off. Its items pass by every other meeting to try the
// joint one, and those that don't get in are then refiled as usual.
pub fn Plan.combine(edit self, source_id: MeetingId, joint_id: MeetingId) {
  require not @meetings.has(source_id)
  require @items.all((_, item) => not item.is_on(source_id) or item.last_start is not none)
  claim rules.is_sound(self)
  claim rules.keeps_what_fits(old self, self)
  claim every id, was in (old self).items {
    (rules.is_on(was, source_id) and rules.is_on(@items[id], joint_id))
      or rules.went_to_first_fit(old self, self, id)
  }

  claim rules.fills_joint(old self, self, source_id, joint_id)

  var order = @by_urgency(), ids = @agenda(source_id), retried = Set<ItemId>()
  loop {
    invariant every id in ids {
      @items.get(id) is some(item) and rules.is_on(item, source_id)
    }

    invariant rules.new_business_comes_last(self, order)
    invariant every id: ItemId { order.has(id) == @items.has(id) }

    var trial = copy self
    trial.refile_in_order(order, Map.of(ids, id => (id, joint_id)))
    missed = ids.filter(id => not trial.items[id].is_on(joint_id))
    if missed.is_empty() {
      // What turned an item away in an earlier trial may since have gone elsewhere.
      passing = @passing_by(trial, order, source_id, joint_id)
      if passing.is_empty() {
        self = trial
        return
      }

      // An item's return can itself send another to take its time. So the second time, it goes
      // ahead of every other newcomer, and can't miss again.
      order = passing.filter(id => retried.has(id)) + order
      retried.extend(passing)
      ids += passing
      continue
    }

    // One that only lacks a prerequisite tries again, once that's free to go to an earlier meeting.
    hopeless = missed.filter(id => {
      trial.obstacle(Needs { ..copy @items[id].needs, prerequisites: [] }, joint_id) is not none
    })

    ids.retain(id => not if hopeless.is_empty() { missed.has(id) } else { hopeless.has(id) })
  }
}

// The combined items that `trial` has left out of the joint meeting, and that would all fit there
// beside the whole of its own agenda. An item that has or is a prerequisite isn't one of them,
// since it may have been left out for the other's sake.
fn Plan.passing_by(
  self,
  trial: Plan,
  order: [ItemId],
  source_id: MeetingId,
  joint_id: MeetingId,
) -> List<ItemId> {
  proved require rules.only_moves_items(self, trial), rules.new_business_comes_last(self, order)
  proved require every id: ItemId { order.has(id) == @items.has(id) }
  claim every id in result {
    @items.get(id) is some(item) and rules.is_on(item, source_id)
  }

  claim if result.is_empty() { rules.fills_joint(self, trial, source_id, joint_id) }

  if not @is_upcoming(joint_id) { return [] }
  (joint, ids) = (@meetings[joint_id], @items.keys())
  needed = @needed_by(ids)

  // These have a better claim to the time than the next item in the order.
  var ahead = Set.of(ids.filter(id => {
    @items[id].is_on(joint_id)
      or (trial.items[id].is_on(joint_id) and @items[id].last_start is not none)
  }))

  var passing = List<ItemId>()
  for at, id in order {
    invariant not passing.is_empty()
      or progress.are_ahead(self, trial, joint_id, ahead, order[..at])
    invariant not passing.is_empty()
      or every done in order[..at] { rules.had_its_chance(self, trial, done, source_id, joint_id) }

    proof progress.ahead_is_booked(self, trial, joint_id, ahead, order[..at], id)
    needs = @items[id].needs
    if trial.items[id].is_on(joint_id) {
      ahead.add(id)
    } else if @items[id].is_on(source_id)
        and not needed.has(id)
        and needs.prerequisites.all(first => @finished.has(first))
        and not is_too_late(joint, needs)
        and not @is_away(needs.presenter_id, joint)
        and @minutes_of(ahead) + needs.minutes <= joint.minutes {
      ahead.add(id)
      passing.push(id)
    }
  }

  passing
}

fn Plan.minutes_of(self, ids: Set<ItemId>) -> Int {
  claim result == progress.minutes_of(self, ids)

  @items.keys().sum(id => if ids.has(id) { Int(@items[id].needs.minutes) } else { 0 })
}

// The meetings that are still to come, soonest first.
pub fn Plan.calendar(self) -> List<MeetingId> {
  claim every id: MeetingId { result.has(id) == rules.is_future(self, id) }
  claim every j in 0..result.size {
    every i in 0..j {
      @meetings[result[i]].starts_at < @meetings[result[j]].starts_at
    }
  }

  @meetings.keys().filter(id => @is_upcoming(id)).sorted_by(id => @meetings[id].starts_at)
}

// ## Which item goes first

// Orders the items by deadline, and then as they stood on the agendas. Those that have never been
// on one come next, as they were added. Each one's prerequisites are brought forward to just before
// it, so they share its urgency, and keep this order among themselves.
fn Plan.by_urgency(self) -> List<ItemId> {
  claim every id: ItemId { result.has(id) == @items.has(id) }
  claim rules.new_business_comes_last(self, result)

  ranked = @items.keys().sorted_by(id => {
    item = @items[id]
    (
      item.needs.deadline is none,
      item.needs.deadline else @now,
      item.last_start is none,
      item.last_start else @now,
      item.last_position else 0,
      Int(id),
    )
  })

  var order = List<ItemId>(), seen = Set<ItemId>()
  prove every j in 0..ranked.size {
    every i in j..ranked.size { not rules.gives_way(self, ranked[j], ranked[i]) }
  }

  for at, id in ranked {
    invariant every other: ItemId {
      if seen.has(other) { order.has(other) }
    }

    invariant every other: ItemId {
      if order.has(other) { @items.has(other) }
    }

    invariant every other in ranked[..at] { order.has(other) }

    @add_after_prerequisites(id, ranked, edit order, edit seen)
  }

  order
}

// allow(may-not-terminate): Each level adds one of the plan's items to `seen`.
fn Plan.add_after_prerequisites(
  self,
  id: ItemId,
  ranked: [ItemId],
  edit order: List<ItemId>,
  edit seen: Set<ItemId>,
) {
  proved require rules.new_business_comes_last(self, order)
  proved require every other: ItemId {
    if rules.gives_way(self, id, other) { order.has(other) }
  }

  claim every other: ItemId {
    if (old order).has(other) { order.has(other) }
  }

  claim every other: ItemId {
    if order.has(other) { (old order).has(other) or @items.has(other) }
  }

  claim every other: ItemId {
    if seen.has(other) { (old seen).has(other) or order.has(other) }
  }

  claim if @items.has(id) { (old seen).has(id) or order.has(id) }
  claim rules.new_business_comes_last(self, order)

  if not @items.has(id) or seen.has(id) { return }
  seen.add(id)
  needed = @needed_by([id], except: seen)
  for first in ranked.filter(other => needed.has(other)) {
    @add_after_prerequisites(first, ranked, edit order, edit seen)
  }

  order.push(id)
}

// ## Taking items off

fn Plan.is_sound(self) -> Bool {
  claim result == rules.is_sound(self)

  @items.all((_, item) => @suits(item)) and @meetings.all((id, meeting) => {
    meeting.starts_at <= @now or @booked_minutes(id) <= meeting.minutes
  })
}

// A meeting that has begun keeps all of its items.
fn Plan.clear_agendas(edit self, except: Set<ItemId> = Set()) {
  proved require except.is_empty()
    or (rules.is_sound(self) and progress.has_prerequisites(self, except))
  claim every id, was in (old self).items {
    @items.get(id)
      == if rules.has_begun(self, was) or except.has(id) { was } else { Item { ..was, slot: none } }
  }

  claim rules.is_sound(self)

  ids = @items.keys()
  for at, id in ids {
    invariant rules.only_moves_items(old self, self)
    invariant every other, was in (old self).items {
      @items.get(other)
        == if rules.has_begun(self, was) or except.has(other) or not ids[..at].has(other) {
          was
        } else {
          Item { ..was, slot: none }
        }
    }

    if not except.has(id) and not @awaits_minutes(@items[id]) { @take_off(id) }
  }

  prove every meeting_id, _ in @meetings { rules.has_enough_time(self, meeting_id) } by {
    progress.booked_time_shrinks(old self, self, meeting_id)
  }
}

fn Plan.suits(self, item: Item) -> Bool {
  claim result == rules.suits(self, item)

  slot = item.slot else return true
  meeting = @meetings.get(slot.meeting_id) else return false
  if meeting.starts_at <= @now { return true }
  not is_too_late(meeting, item.needs)
    and not @is_away(item.needs.presenter_id, meeting)
    and @follows_prerequisites(item.needs, slot.meeting_id, slot.position)
}

fn Plan.take_off(edit self, id: ItemId) {
  proved require @items.get(id) is some(item) and not rules.has_begun(self, item)

  @items[id].slot = none
}

// ## Putting items on

// Puts an item at the end of an agenda.
fn Plan.place(edit self, id: ItemId, meeting_id: MeetingId, least_position: Int = 1) {
  proved require @items.get(id) is some(item)
    and item.slot is none
    and rules.can_take(self, meeting_id, item.needs)
  claim @items[id].slot is some(slot)
    and slot.meeting_id == meeting_id
    and slot.position >= least_position
  claim @items[id].slot is some(slot) and rules.overtakes_nothing(old self, slot)
  claim rules.suits(self, @items[id]) and rules.has_enough_time(self, meeting_id)
  claim rules.changes_only(old self, self, id)
  claim if rules.is_sound(old self) { rules.is_sound(self) }

  @put(id, Slot { meeting_id, position: max(@next_position(meeting_id), least_position) })
}

// Nothing else gives an item a slot.
fn Plan.put(edit self, id: ItemId, slot: Slot) {
  proved require @items.get(id) is some(item)
    and item.slot is none
    and rules.is_future(self, slot.meeting_id)
    and rules.suits(self, Item { ..item, slot })
    and rules.booked_minutes(self, slot.meeting_id) + item.needs.minutes
      <= @meetings[slot.meeting_id].minutes
  claim @items[id].slot == slot
  claim rules.suits(self, @items[id]) and rules.has_enough_time(self, slot.meeting_id)
  claim rules.changes_only(old self, self, id)
  claim if rules.is_sound(old self) { rules.is_sound(self) }

  @items[id].slot = slot
  @items[id].last_start = @meetings[slot.meeting_id].starts_at
  @items[id].last_position = slot.position
}

// This counts the items that have left the agenda too, since they remember their position on it.
fn Plan.next_position(self, meeting_id: MeetingId) -> Int {
  proved require @meetings.has(meeting_id)
  claim every _, item in @items {
    if item.slot is some(slot) and slot.meeting_id == meeting_id { slot.position < result }
  }

  claim rules.overtakes_nothing(self, Slot { meeting_id, position: result })

  starts_at = @meetings[meeting_id].starts_at
  var next = 1
  for _, item in @items {
    if item.last_start == starts_at and item.last_position is some(position) {
      next = max(next, position + 1)
    }
  }

  next
}
