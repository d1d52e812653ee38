// When a meeting is combined into another, its items try that joint meeting before any other. That
// takes rounds of two steps. The first turns items away until the rest get in. What kept an item
// out may by then have gone elsewhere, so the second calls back any that would now fit.
part of plan

// Refiles the business of a meeting that's off. Its items pass by every other meeting to try the
// joint one, and those that don't get in are then refiled as usual.
pub fn Plan.combine(edit self, source_id: MeetingId, joint_id: MeetingId) {
  require not @meetings.has(source_id)
  require @items.all((_, item) => not item.is_on(source_id) or item.last_start is not none)
  claim rules.is_sound(self)
  claim rules.keeps_what_fits(old self, self)
  claim every id, was in (old self).items {
    (rules.is_on(was, source_id) and rules.is_on(@items[id], joint_id))
      or rules.went_to_first_fit(old self, self, id)
  }

  claim rules.fills_joint(old self, self, source_id, joint_id)

  urgency = @by_urgency()
  var joining = @agenda(source_id)
  var recalled = Set<ItemId>()   // Those that have been called back.
  var promised = List<ItemId>()  // Those that have been called back twice.

  // Every round but the last calls an item back, and none is called back more than twice. So this
  // ends.
  loop {
    invariant combining_progress.are_combined(self, joining, source_id)

    trial = @refiled_with(edit joining, @with_first(promised, urgency), joint_id)
    passing = @passing_by(trial, urgency, source_id, joint_id)
    if passing.is_empty() {
      self = trial
      return
    }

    // An item's return can itself send another to take its time. So the second time, it goes ahead
    // of every other newcomer. It can't miss again, since `passing_by` has found time for it beside
    // the meeting's own items and all those that were promised before.
    promised = passing.filter(id => recalled.has(id)) + promised
    recalled.extend(passing)
    joining += passing
  }
}

// The order, with these items brought to the front.
fn Plan.with_first(self, ids: [ItemId], order: [ItemId]) -> List<ItemId> {
  proved require every id in ids { @items.get(id)?.last_start is not none }
  proved require rules.new_business_comes_last(self, order)
  claim rules.new_business_comes_last(self, result)
  claim every id in order { result.has(id) }

  var reordered = copy ids
  for at, id in order {
    invariant every other in order[..at] { reordered.has(other) }

    if not ids.has(id) { reordered.push(id) }
  }

  reordered
}

// ## Turning items away

// Takes items out of `joining` until all that are left get into the joint meeting, and returns the
// plan in which they do. Every trial but the last takes out at least one, so this ends.
fn Plan.refiled_with(
  self,
  edit joining: List<ItemId>,
  order: [ItemId],
  joint_id: MeetingId,
) -> Plan {
  proved require every id in joining {
    @items.get(id)?.slot is some(slot) and not @meetings.has(slot.meeting_id)
  }

  proved require every id, _ in @items { order.has(id) }
  proved require rules.new_business_comes_last(self, order)
  claim every id in joining { (old joining).has(id) }
  claim rules.only_moves_items(self, result), rules.is_sound(result)
  claim rules.keeps_what_fits(self, result)
  claim every id: ItemId {
    if joining.has(id) {
      rules.is_on(result.items[id], joint_id)
    } else {
      rules.went_to_first_fit(self, result, id)
    }
  }

  loop {
    invariant every id in joining { (old joining).has(id) }

    var trial = copy self
    trial.refile_in_order(order, Map.of(joining, id => (id, joint_id)))
    missed = joining.filter(id => not trial.items[id].is_on(joint_id))
    if missed.is_empty() { return trial }

    turned_away = trial.to_turn_away(missed, joint_id)
    joining.retain(id => not turned_away.has(id))
  }
}

// Chooses at least one of the items that missed the joint meeting. One that only lacks a
// prerequisite is spared if there are others, since that may then be free to go to an earlier
// meeting.
fn Plan.to_turn_away(self, missed: [ItemId], joint_id: MeetingId) -> List<ItemId> {
  hopeless = missed.filter(id => {
    @obstacle(Needs { ..copy @items[id].needs, prerequisites: [] }, joint_id) is not none
  })

  if hopeless.is_empty() { copy missed } else { hopeless }
}

// ## Calling items back

// The combined items that `trial` has left out of the joint meeting, and that would all fit there
// beside the whole of its own agenda. An item that has or is a prerequisite isn't one of them,
// since it may have been left out for the other's sake.
fn Plan.passing_by(
  self,
  trial: Plan,
  order: [ItemId],
  source_id: MeetingId,
  joint_id: MeetingId,
) -> List<ItemId> {
  proved require rules.only_moves_items(self, trial), rules.new_business_comes_last(self, order)
  proved require every id: ItemId { order.has(id) == @items.has(id) }
  claim combining_progress.are_combined(self, result, source_id)
  claim if result.is_empty() { rules.fills_joint(self, trial, source_id, joint_id) }

  if not @is_upcoming(joint_id) { return [] }
  (joint, ids) = (@meetings[joint_id], @items.keys())
  needed = @needed_by(ids)

  // These have a better claim to the time than the next item in the order.
  var ahead = Set.of(ids.filter(id => {
    @items[id].is_on(joint_id)
      or (trial.items[id].is_on(joint_id) and @items[id].last_start is not none)
  }))

  var passing = List<ItemId>()
  for at, id in order {
    invariant not passing.is_empty()
      or combining_progress.are_ahead(self, trial, joint_id, ahead, order[..at])
    invariant not passing.is_empty()
      or every done in order[..at] { rules.had_its_chance(self, trial, done, source_id, joint_id) }

    proof combining_progress.ahead_is_booked(self, trial, joint_id, ahead, order[..at], id)
    needs = @items[id].needs
    if trial.items[id].is_on(joint_id) {
      ahead.add(id)
    } else if @items[id].is_on(source_id)
        and not needed.has(id)
        and needs.prerequisites.all(first => @finished.has(first))
        and not is_too_late(joint, needs)
        and not @is_away(needs.presenter_id, joint)
        and @minutes_of(ahead) + needs.minutes <= joint.minutes {
      ahead.add(id)
      passing.push(id)
    }
  }

  passing
}

fn Plan.minutes_of(self, ids: Set<ItemId>) -> Int {
  claim result == combining_progress.minutes_of(self, ids)

  @items.keys().sum(id => if ids.has(id) { Int(@items[id].needs.minutes) } else { 0 })
}
