// Making room takes every item that isn't firm off its agenda, and places those that were asked
// for in the time that this frees. Refiling then gives the others their places back if it can.
part of plan

// Takes unplaced items that have deadlines, and scheduled items that mustn't change meetings.
pub fn Plan.make_room(edit self, asked: Set<ItemId>, keep: Set<ItemId>) {
  claim rules.is_at_rest(self)
  claim if rules.is_sound(old self) {
    every id: ItemId, links: Int {
      if rules.is_firm(old self, keep, id, links) { rules.is_no_worse_off(old self, self, id) }
    }
  }

  claim if rules.is_sound(old self) {
    every id: ItemId {
      if keep.has(id) { rules.keeps_place(old self, self, id) }
    }
  }

  claim if rules.is_at_rest(old self) {
    rules.moves_nothing(old self, self)
      or any id: ItemId { asked.has(id) and rules.gains_a_place(old self, self, id) }
  }

  // What follows needs agendas that fit. They already do, unless the clock has gone back.
  @refile()

  firm = @firm_items(keep)
  prove every links: Int {
    every id: ItemId {
      if rules.is_firm(old self, keep, id, links) { firm.has(id) }
    }
  } by {
    making_room_progress.has_firm_item(old self, keep, firm, links)
  }

  reserved = @reserve_places(asked, keep, firm) else return
  @refile_around(reserved)
}

// Returns a plan whose agendas have only the firm items, or none if no item gains a place by that.
fn Plan.reserve_places(self, asked: Set<ItemId>, keep: Set<ItemId>, firm: Set<ItemId>) -> Plan? {
  proved require rules.is_sound(self), refiling_progress.has_prerequisites(self, firm)
  claim if result is some(reserved) { making_room_progress.can_refile_around(self, reserved) }
  claim if result is some(reserved) {
    every id: ItemId {
      if firm.has(id) {
        rules.is_no_worse_off(self, reserved, id)
          and (not keep.has(id) or rules.keeps_place(self, reserved, id))
      }
    }
  }

  claim if result is some(reserved) {
    any id: ItemId { asked.has(id) and rules.gains_a_place(self, reserved, id) }
  }

  order = @by_urgency()
  openings = @openings(firm)
  var reserved = copy self
  reserved.clear_agendas(except: firm)

  spec cleared = reserved
  var gained: ItemId? = none
  for id in order {
    invariant rules.is_sound(reserved)
      and making_room_progress.brings_forward(cleared, reserved, keep)
    invariant if gained is some(other) {
      asked.has(other) and rules.gains_a_place(self, reserved, other)
    }

    if asked.has(id) and @items[id].slot is none and reserved.find_room(id, order, keep, openings) {
      gained = id
    }
  }

  if gained is none { none } else { reserved }
}

// Refiles as if the items that `reserved` has placed were there, and had the first call on the
// time.
fn Plan.refile_around(edit self, take reserved: Plan) {
  proved require making_room_progress.can_refile_around(self, reserved)
  claim rules.is_at_rest(self), rules.keeps_places(old reserved, self)

  overfull = @with_places_from(reserved)
  reserved.fill_agendas(overfull, overfull.by_urgency(), Map())
  self = reserved
}

// The items that never give way.
fn Plan.firm_items(self, keep: Set<ItemId>) -> Set<ItemId> {
  claim refiling_progress.has_prerequisites(self, result)
  claim every id, item in @items {
    if item.needs.deadline is not none or keep.has(id) { result.has(id) }
  }

  ids = @items.keys().filter(id => @items[id].needs.deadline is not none or keep.has(id))
  var firm = @needed_by(ids)
  firm.extend(ids)
  firm
}

// The plan as it would be if each item that has a place in `other` had that one.
fn Plan.with_places_from(self, other: Plan) -> Plan {
  proved require rules.only_moves_items(self, other)
  claim rules.only_moves_items(self, result)
  claim every id, item in other.items {
    result.items.get(id) == if item.slot is none { @items[id] } else { item }
  }

  var plan = copy self
  for id, item in other.items {
    if item.slot is not none { plan.items[id] = item }
  }

  plan
}

// ## Placing one item

// Puts the item, with any prerequisites that have to come too, on the first meeting that can take
// them all. Returns whether there was one.
fn Plan.find_room(
  edit self,
  id: ItemId,
  order: [ItemId],
  keep: Set<ItemId>,
  openings: Openings,
) -> Bool {
  proved require rules.is_sound(self), order.has(id)
  claim rules.is_sound(self), making_room_progress.brings_forward(old self, self, keep)
  claim if result { @items.get(id)?.slot is not none }

  needed = @needed_by([id])
  chain = order.filter(other => other == id or needed.has(other))
  for meeting_id in @meetings_to_try(chain) {
    group = chain.filter(other => not @is_placed_by(other, meeting_id))
    if group.any(other => keep.has(other)) { continue }
    if not @is_worth_trying(group, meeting_id, openings) { continue }

    prove every other in chain {
      if keep.has(other) {
        not making_room_progress.is_behind(self, @items[other], meeting_id)
      }
    }

    var trial = copy self
    trial.bring_forward(chain, meeting_id) catch _ { continue }
    self = trial
    return true
  }

  false
}

// Going back comes last, and as little as possible, since papers may not be ready any sooner.
fn Plan.meetings_to_try(self, ids: [ItemId]) -> List<MeetingId> {
  calendar = @calendar()
  latest = ids.filter_map(id => @items[id].last_start).max() else return calendar
  later = calendar.filter(id => @meetings[id].starts_at >= latest)
  earlier = calendar.filter(id => @meetings[id].starts_at < latest)
  later + earlier.reversed()
}

// Whether the item is at this meeting or an earlier one, which may have begun.
fn Plan.is_placed_by(self, id: ItemId, meeting_id: MeetingId) -> Bool {
  slot = @items[id].slot else return false
  @meetings[slot.meeting_id].starts_at <= @meetings[meeting_id].starts_at
}

// Moves those that are unplaced, or at a later meeting, to the end of this one's agenda.
fn Plan.bring_forward(edit self, ids: [ItemId], meeting_id: MeetingId) {
  proved require rules.is_sound(self), rules.is_future(self, meeting_id)
  claim if succeeds {
    rules.is_sound(self) and making_room_progress.brings_to(old self, self, ids, meeting_id)
  }

  claim if succeeds {
    every id in ids { @items.get(id)?.slot is not none }
  }

  for at, id in ids {
    invariant rules.is_sound(self)
      and making_room_progress.brings_to(old self, self, ids, meeting_id)
    invariant every done in ids[..at] { @items.get(done)?.slot is not none }

    if not @is_placed_by(id, meeting_id) {
      spec earlier = self
      @move_item(id, meeting_id)
      proof making_room_progress.stays_sound(earlier, self, id, meeting_id)
    }
  }
}

// ## Ruling meetings out
// With every quota full, a trial of each meeting for each item would take minutes. These find the
// ones that would fail, without moving anything.

// For each future meeting, the items that it could take if it had time, and their unfinished
// prerequisites came too.
type Openings = Map<MeetingId, Set<ItemId>>

fn Plan.openings(self, ids: Set<ItemId>) -> Openings {
  ready = ids.keys().filter(id => {
    @items[id].needs.prerequisites.all(first => @items.has(first) or @finished.has(first))
  })

  Map.of(@calendar(), meeting_id => {
    meeting = @meetings[meeting_id]
    suited = ready.filter(id => {
      needs = @items[id].needs
      not is_too_late(meeting, needs) and not @is_away(needs.presenter_id, meeting)
    })

    (meeting_id, Set.of(suited))
  })
}

fn Plan.is_worth_trying(self, ids: [ItemId], meeting_id: MeetingId, openings: Openings) -> Bool {
  suited = openings[meeting_id]
  ids.all(id => suited.has(id))
    and @booked_minutes(meeting_id) + ids.sum(id => Int(@items[id].needs.minutes))
      <= @meetings[meeting_id].minutes
}
