// Making room takes every item that isn't firm off its agenda, and places those that were asked
// for in the time that this frees. Refiling then gives the others their places back if it can.
part of plan

// Takes unplaced items that have deadlines, and scheduled items that mustn't change meetings.
pub fn Plan.make_room(edit self, asked: Set<ItemId>, keep: Set<ItemId>) {
  // What follows needs agendas that fit. They already do, unless the clock has gone back.
  @refile()

  firm = @firm_items(keep)
  order = @by_urgency()
  openings = @openings(firm)
  var cleared = copy self
  cleared.clear_agendas(except: firm)

  var has_placed = false
  for id in order {
    if asked.has(id) and cleared.items[id].slot is none {
      if cleared.find_room(id, order, keep, openings) { has_placed = true }
    }
  }

  if not has_placed { return }

  overfull = @with_places_from(cleared, firm)
  cleared.fill_agendas(overfull, overfull.by_urgency(), Map())
  self = cleared
}

// The items that never give way.
fn Plan.firm_items(self, keep: Set<ItemId>) -> Set<ItemId> {
  ids = @items.keys().filter(id => @items[id].needs.deadline is not none or keep.has(id))
  var firm = @needed_by(ids)
  firm.extend(ids)
  firm
}

// The plan as it would be if these items were where `other` has them, and no others had moved.
fn Plan.with_places_from(self, other: Plan, ids: Set<ItemId>) -> Plan {
  var plan = copy self
  for id in ids { plan.items[id] = other.items[id] }
  plan
}

// ## Placing one item

// Puts the item, with any prerequisites that have to come too, on the first meeting that can take
// them all. Returns whether there was one.
fn Plan.find_room(
  edit self,
  id: ItemId,
  order: [ItemId],
  keep: Set<ItemId>,
  openings: Openings,
) -> Bool {
  needed = @needed_by([id])
  chain = order.filter(other => other == id or needed.has(other))
  for meeting_id in @meetings_to_try(chain) {
    group = chain.filter(other => not @is_placed_by(other, meeting_id))
    if group.any(other => keep.has(other)) { continue }
    if not @is_worth_trying(group, meeting_id, openings) { continue }

    var trial = copy self
    trial.bring_forward(group, meeting_id) catch _ { continue }
    self = trial
    return true
  }

  false
}

// Going back comes last, and as little as possible, since papers may not be ready any sooner.
fn Plan.meetings_to_try(self, ids: [ItemId]) -> List<MeetingId> {
  calendar = @calendar()
  latest = ids.filter_map(id => @items[id].not_before).max() else return calendar
  later = calendar.filter(id => @meetings[id].starts_at >= latest)
  earlier = calendar.filter(id => @meetings[id].starts_at < latest)
  later + earlier.reversed()
}

// Whether the item is at this meeting or an earlier one, which may have begun.
fn Plan.is_placed_by(self, id: ItemId, meeting_id: MeetingId) -> Bool {
  slot = @items[id].slot else return false
  @meetings[slot.meeting_id].starts_at <= @meetings[meeting_id].starts_at
}

fn Plan.bring_forward(edit self, ids: [ItemId], meeting_id: MeetingId) {
  for id in ids { @move_item(id, meeting_id) }
}

// ## Ruling meetings out
// With every quota full, a trial of each meeting for each item would take minutes. These find the
// ones that would fail, without moving anything.

// For each future meeting, the items that it could take if it had time, and their unfinished
// prerequisites came too.
type Openings = Map<MeetingId, Set<ItemId>>

fn Plan.openings(self, ids: Set<ItemId>) -> Openings {
  ready = ids.keys().filter(id => {
    @items[id].needs.prerequisites.all(first => @items.has(first) or @finished.has(first))
  })

  Map.of(@calendar(), meeting_id => {
    meeting = @meetings[meeting_id]
    suited = ready.filter(id => {
      needs = @items[id].needs
      not is_too_late(meeting, needs) and not @is_away(needs.presenter_id, meeting)
    })

    (meeting_id, Set.of(suited))
  })
}

fn Plan.is_worth_trying(self, ids: [ItemId], meeting_id: MeetingId, openings: Openings) -> Bool {
  suited = openings[meeting_id]
  ids.all(id => suited.has(id))
    and @booked_minutes(meeting_id) + ids.sum(id => Int(@items[id].needs.minutes))
      <= @meetings[meeting_id].minutes
}
