// When a meeting is combined into another, its items try that joint meeting before any other.
part of plan

// Refiles the business of a meeting that's off. Its items pass by every other meeting to try the
// joint one, and those that don't get in are then refiled as usual.
pub fn Plan.combine(edit self, source_id: MeetingId, joint_id: MeetingId) {
  require not @meetings.has(source_id)
  require @items.all((_, item) => not item.is_on(source_id) or item.last_start is not none)
  claim rules.is_sound(self)
  claim rules.keeps_what_fits(old self, self)
  claim every id, was in (old self).items {
    (rules.is_on(was, source_id) and rules.is_on(@items[id], joint_id))
      or rules.went_to_first_fit(old self, self, id)
  }

  claim rules.fills_joint(old self, self, source_id, joint_id)

  var order = @by_urgency(), ids = @agenda(source_id), retried = Set<ItemId>()
  loop {
    invariant every id in ids {
      @items.get(id) is some(item) and rules.is_on(item, source_id)
    }

    invariant rules.new_business_comes_last(self, order)
    invariant every id: ItemId { order.has(id) == @items.has(id) }

    var trial = copy self
    trial.refile_in_order(order, Map.of(ids, id => (id, joint_id)))
    missed = ids.filter(id => not trial.items[id].is_on(joint_id))
    if missed.is_empty() {
      // What turned an item away in an earlier trial may since have gone elsewhere.
      passing = @passing_by(trial, order, source_id, joint_id)
      if passing.is_empty() {
        self = trial
        return
      }

      // An item's return can itself send another to take its time. So the second time, it goes
      // ahead of every other newcomer, and can't miss again.
      order = passing.filter(id => retried.has(id)) + order
      retried.extend(passing)
      ids += passing
      continue
    }

    // One that only lacks a prerequisite tries again, once that's free to go to an earlier meeting.
    hopeless = missed.filter(id => {
      trial.obstacle(Needs { ..copy @items[id].needs, prerequisites: [] }, joint_id) is not none
    })

    ids.retain(id => not if hopeless.is_empty() { missed.has(id) } else { hopeless.has(id) })
  }
}

// The combined items that `trial` has left out of the joint meeting, and that would all fit there
// beside the whole of its own agenda. An item that has or is a prerequisite isn't one of them,
// since it may have been left out for the other's sake.
fn Plan.passing_by(
  self,
  trial: Plan,
  order: [ItemId],
  source_id: MeetingId,
  joint_id: MeetingId,
) -> List<ItemId> {
  proved require rules.only_moves_items(self, trial), rules.new_business_comes_last(self, order)
  proved require every id: ItemId { order.has(id) == @items.has(id) }
  claim every id in result {
    @items.get(id) is some(item) and rules.is_on(item, source_id)
  }

  claim if result.is_empty() { rules.fills_joint(self, trial, source_id, joint_id) }

  if not @is_upcoming(joint_id) { return [] }
  (joint, ids) = (@meetings[joint_id], @items.keys())
  needed = @needed_by(ids)

  // These have a better claim to the time than the next item in the order.
  var ahead = Set.of(ids.filter(id => {
    @items[id].is_on(joint_id)
      or (trial.items[id].is_on(joint_id) and @items[id].last_start is not none)
  }))

  var passing = List<ItemId>()
  for at, id in order {
    invariant not passing.is_empty()
      or progress.are_ahead(self, trial, joint_id, ahead, order[..at])
    invariant not passing.is_empty()
      or every done in order[..at] { rules.had_its_chance(self, trial, done, source_id, joint_id) }

    proof progress.ahead_is_booked(self, trial, joint_id, ahead, order[..at], id)
    needs = @items[id].needs
    if trial.items[id].is_on(joint_id) {
      ahead.add(id)
    } else if @items[id].is_on(source_id)
        and not needed.has(id)
        and needs.prerequisites.all(first => @finished.has(first))
        and not is_too_late(joint, needs)
        and not @is_away(needs.presenter_id, joint)
        and @minutes_of(ahead) + needs.minutes <= joint.minutes {
      ahead.add(id)
      passing.push(id)
    }
  }

  passing
}

fn Plan.minutes_of(self, ids: Set<ItemId>) -> Int {
  claim result == progress.minutes_of(self, ids)

  @items.keys().sum(id => if ids.has(id) { Int(@items[id].needs.minutes) } else { 0 })
}
