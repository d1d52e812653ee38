// When two topics are merged, their next discussions become one.
part of plan

// Takes each topic's items. Those on the two topics' next agendas go together to the later of those
// meetings, or to the first after it that can take them all. Nothing moves if none can, or if any
// item would be left unplaced.
pub fn Plan.gather(edit self, first: [ItemId], second: [ItemId]) {
  claim rules.unplaces_nothing(old self, self)
  claim rules.nothing_goes_back(old self, self)

  calendar = @calendar()
  first_at = calendar.find_where(meeting_id => @has_any_on(first, meeting_id)) else return
  second_at = calendar.find_where(meeting_id => @has_any_on(second, meeting_id)) else return
  if first_at == second_at { return }

  ours = @agenda(calendar[first_at]).filter(id => first.has(id))
  theirs = @agenda(calendar[second_at]).filter(id => second.has(id))

  later = @meetings[calendar[max(first_at, second_at)]].starts_at
  in_order = @business_until(later)
  together = @with_items_between(ours + theirs, in_order)
  group = in_order.filter(id => together.has(id))

  for meeting_id in calendar[max(first_at, second_at)..] {
    prove later <= @meetings[meeting_id].starts_at
    var trial = copy self
    trial.move_all(group, meeting_id) catch _ { continue }
    trial.refile()
    if trial.places_all_of(self) { self = trial }

    return
  }
}

// The items of the future meetings that start by this time. They're in the order of discussion,
// which puts prerequisites first.
fn Plan.business_until(self, time: Moment) -> List<ItemId> {
  claim every id in result { @items.get(id)?.last_start is some(start) and start <= time }

  var ids = List<ItemId>()
  for meeting_id in @calendar() {
    if @meetings[meeting_id].starts_at <= time { ids += @agenda(meeting_id) }
  }

  ids
}

// An item that waits for one of these, and that another of them waits for, has to go wherever they
// do.
fn Plan.with_items_between(self, ids: [ItemId], in_order: [ItemId]) -> Set<ItemId> {
  needed = @needed_by(ids)
  var together = Set.of(ids)
  for id in in_order {
    follows_one = @items[id].needs.prerequisites.any(first => together.has(first))
    if follows_one and needed.has(id) { together.add(id) }
  }

  together
}

fn Plan.has_any_on(self, ids: [ItemId], meeting_id: MeetingId) -> Bool {
  ids.any(id => @items.get(id) is some(item) and item.is_on(meeting_id))
}

fn Plan.move_all(edit self, ids: [ItemId], meeting_id: MeetingId) {
  proved require @meetings.has(meeting_id)
  proved require every id in ids {
    @items.get(id)?.last_start is some(start) and start <= @meetings[meeting_id].starts_at
  }

  claim if succeeds { rules.nothing_goes_back(old self, self) }

  for id in ids {
    invariant rules.only_moves_items(old self, self)
    invariant rules.nothing_goes_back(old self, self)

    @move_item(id, meeting_id)
  }
}

fn Plan.places_all_of(self, before: Plan) -> Bool {
  before.items.all((id, was) => was.slot is none or @items.get(id)?.slot is not none)
}
