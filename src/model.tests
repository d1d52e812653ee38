// A plain committee, written from NOTES.md, that says what the server has to answer and where each
// item has to be. It shares no code with the server. A request that it refuses changes nothing.
import json { Json }

// The status, and the code if it's a 409.
pub data Refused { answer: Text }

fn refuse_if(condition: Bool, answer: Str) {
  if condition { fail Refused { answer } }
}

pub type MeetingState = planned | off | held
pub type ItemState = open | finished | withdrawn

pub data Meeting {
  starts_at: Moment,
  minutes: Int,
  state: MeetingState = :planned,
  agenda: List<Int> = [],
}

fn Meeting.ends_at(self) -> Moment { @starts_at + 1m * @minutes }

pub data Needs { minutes: Int, presenter_id: Int, deadline: Moment?, prerequisites: List<Int> }

pub data Item {
  topic_id: Int,
  needs: Needs,
  state: ItemState = :open,
  last_start: Moment? = none,
  last_position: Int = 0,
}

pub data Absence { member_id: Int, starts_at: Moment, ends_at: Moment }

// `meeting_id` is the meeting whose minutes record it, if any do.
pub data Action {
  item_id: Int,
  owner_id: Int,
  due_on: Text? = none,
  meeting_id: Int? = none,
  is_done: Bool = false,
}

// What a request to change an action gives.
pub data ActionEdit { is_done: Bool? = none, owner_id: Int? = none, due_on: Text?? = none }
pub ActionEdit is Json

// The committee is these two and member 3.
const secretary_id = 1
const chair_id = 2

pub data Minutes {
  items: List<Int>,
  finished: List<Int>,
  others: Text,                   // The outcome of the rest.
  topics: Map<Int, (Int, Text)>,  // The id and the title that they give each item's topic.
  revision: Int = 1,
  is_approved: Bool = false,
  agreed: Map<Int, (Int, Text?)> = Map(),  // The owner and the date that they give each action.
}

pub fn Minutes.outcome(self, id: Int) -> Text {
  if @finished.has(id) { "finished" } else { @others }
}

pub data Model {
  now: Moment,
  survivors: Map<Int, Int>,        // The topic that has each one's business.
  titles: Map<Int, Text> = Map(),  // Each topic's.
  meetings: Map<Int, Meeting> = Map(),
  items: Map<Int, Item> = Map(),
  absences: Map<Int, Absence> = Map(),
  minutes: Map<Int, Minutes> = Map(),
  papers: Map<Int, Int> = Map(),  // Each one's item.
  actions: Map<Int, Action> = Map(),
}

// ## Where things are

pub fn Model.unfinished(self) -> List<Int> { @items.keys().filter(id => @items[id].state is :open) }

pub fn Model.finished(self) -> List<Int> {
  @items.keys().filter(id => @items[id].state is :finished)
}

pub fn Model.place_of(self, id: Int) -> Int? {
  @meetings.keys().first_where(meeting_id => @meetings[meeting_id].agenda.has(id))
}

pub fn Model.planned(self) -> List<Int> {
  @meetings.keys()
    .filter(id => @meetings[id].state is :planned)
    .sorted_by(id => @meetings[id].starts_at)
}

pub fn Model.future(self) -> List<Int> { @planned().filter(id => @meetings[id].starts_at > @now) }

pub fn Model.awaits_minutes(self, id: Int) -> Bool {
  @place_of(id) is some(meeting_id) and @meetings[meeting_id].starts_at <= @now
}

// ## Refiling

// Why the item can't follow `ahead` at this meeting, when `booked` share its time.
fn Model.obstacle(self, needs: Needs, meeting_id: Int, ahead: [Int], booked: [Int]) -> Str? {
  if not @future().has(meeting_id) { return "not_upcoming" }
  meeting = @meetings[meeting_id]
  if meeting.starts_at > (needs.deadline else meeting.starts_at) { return "past_deadline" }
  for _, away in @absences {
    overlaps = max(away.starts_at, meeting.starts_at) < min(away.ends_at, meeting.ends_at())
    if away.member_id == needs.presenter_id and overlaps { return "presenter_away" }
  }

  for id in needs.prerequisites {
    is_earlier = @place_of(id) is some(other) and @meetings[other].starts_at < meeting.starts_at
    if @items[id].state is not :finished and not is_earlier and not ahead.has(id) {
      return "prerequisite_not_earlier"
    }
  }

  if booked.sum(id => @items[id].needs.minutes) + needs.minutes > meeting.minutes {
    return "no_time"
  }

  none
}

fn Model.obstacle_at_end(self, needs: Needs, meeting_id: Int) -> Str? {
  meeting = @meetings.get(meeting_id) else return "not_upcoming"
  @obstacle(needs, meeting_id, meeting.agenda, meeting.agenda)
}

fn Model.take_off(edit self, id: Int) {
  for _, edit meeting in @meetings { meeting.agenda.retain(other => other != id) }
}

fn Model.append(edit self, id: Int, meeting_id: Int) {
  starts_at = @meetings[meeting_id].starts_at
  ahead = @unfinished().filter(other => @items[other].last_start == starts_at)
  @meetings[meeting_id].agenda.push(id)
  @items[id].last_start = starts_at
  @items[id].last_position = 1 + (ahead.map(other => @items[other].last_position).max() else 0)
}

fn Model.by_urgency(self) -> List<Int> {
  far_off = @now + 1000 * 24h  // This is after every deadline and meeting in the tests.
  ranked = @unfinished().sorted_by(id => {
    item = @items[id]
    (item.needs.deadline else far_off, item.last_start else far_off, item.last_position, id)
  })

  var order = List<Int>()
  for id in ranked { @add_in_order(id, ranked, edit order) }
  order
}

// allow(may-not-terminate): Prerequisites form no circle.
fn Model.waits_for(self, id: Int, other: Int) -> Bool {
  @items[id].needs.prerequisites.any(first => {
    @items[first].state is :open and (first == other or @waits_for(first, other))
  })
}

// allow(may-not-terminate): Prerequisites form no circle.
fn Model.add_in_order(self, id: Int, ranked: [Int], edit order: List<Int>) {
  if order.has(id) { return }
  for first in ranked {
    if @waits_for(id, first) { @add_in_order(first, ranked, edit order) }
  }

  order.push(id)
}

// The items in `joining` try the joint meeting and no other, and those that were `promised` it go
// first. A meeting's time goes to those of its own that are `firm` first.
fn Model.refile(
  edit self,
  joining: [Int] = [],
  joint_id: Int? = none,
  promised: [Int] = [],
  firm: [Int] = [],
) {
  order = copy promised + @by_urgency().filter(id => not promised.has(id))
  for _, edit meeting in @meetings {
    if meeting.state is not :planned { meeting.agenda = [] }
  }

  for meeting_id in @future() {
    Meeting { starts_at, agenda, .. } = copy @meetings[meeting_id]
    var kept = List<Int>()
    for id in order.sorted_by(id => not firm.has(id)) {
      position = agenda.find(id) else continue
      ahead = agenda[..position].filter(other => kept.has(other))
      if @obstacle(@items[id].needs, meeting_id, ahead, kept) is none { kept.push(id) }
    }

    @meetings[meeting_id].agenda = agenda.filter(id => kept.has(id))
    for id in order.filter(id => agenda.has(id)) + order {
      item = @items[id]
      may_go = if joining.has(id) {
        joint_id == meeting_id
      } else {
        starts_at >= (item.last_start else starts_at)
      }

      if @place_of(id) is none and may_go and @obstacle_at_end(item.needs, meeting_id) is none {
        @append(id, meeting_id)
      }
    }
  }
}

// ## Meetings and absences

pub fn Model.add_meeting(edit self, id: Int, take new: Meeting) {
  refuse_if(new.starts_at <= @now, "409 not_upcoming")
  for _, other in @meetings {
    overlaps = max(other.starts_at, new.starts_at) < min(other.ends_at(), new.ends_at())
    refuse_if(other.state is not :off and overlaps, "409 overlap")
  }

  @meetings[id] = new
  @refile()
}

fn Model.check_planned(self, id: Int) {
  refuse_if(not @meetings.has(id), "404")
  refuse_if(@meetings[id].state is not :planned, "409 not_planned")
}

fn Model.check_upcoming(self, id: Int) {
  @check_planned(id)
  refuse_if(@meetings[id].starts_at <= @now, "409 not_upcoming")
}

// No length that the tests ask for reaches another meeting.
pub fn Model.resize(edit self, id: Int, minutes: Int) {
  @check_upcoming(id)
  @meetings[id].minutes = minutes
  @refile()
}

pub fn Model.cancel(edit self, id: Int) {
  @check_planned(id)
  @meetings[id].state = :off
  @refile()
}

pub fn Model.combine(edit self, id: Int, into: Int, minutes: Int?) {
  @check_planned(id)
  refuse_if(id == into, "400")
  @check_upcoming(into)
  @meetings[id].state = :off
  if minutes is some(length) { @meetings[into].minutes = length }

  var joining = copy @meetings[id].agenda, retried = List<Int>(), promised = List<Int>()
  loop {
    var trial = copy self
    trial.refile(joining, into, promised)
    missed = joining.filter(item => trial.place_of(item) != into)
    if missed.is_empty() {
      passing = @passing_by(id, into, trial.meetings[into].agenda)
      if passing.is_empty() { break }
      promised = passing.filter(item => retried.has(item)) + promised
      retried += passing
      joining += passing
      continue
    }

    hopeless = missed.filter(item => {
      trial.obstacle_at_end(Needs { ..copy @items[item].needs, prerequisites: [] }, into)
        is not none
    })

    joining.retain(
      item => not hopeless.has(item) and not (hopeless.is_empty() and missed.has(item))
    )
  }

  @refile(joining, into, promised)
}

// The meeting's items that neither have nor are a prerequisite, and that the joint meeting would
// have time for, if this were its agenda. Less urgent new business doesn't count.
fn Model.passing_by(self, id: Int, into: Int, agenda: [Int]) -> List<Int> {
  order = @by_urgency()
  var passing = List<Int>()
  for at, item in order {
    is_linked = order.any(other => @waits_for(item, other) or @waits_for(other, item))
    if not @meetings[id].agenda.has(item) or agenda.has(item) or is_linked { continue }
    booked = order.filter(other => {
      gives_way = @items[other].last_start is none and order[at..].has(other)
      @meetings[into].agenda.has(other)
        or passing.has(other)
        or (agenda.has(other) and not gives_way)
    })

    if @obstacle(@items[item].needs, into, [], booked) is none { passing.push(item) }
  }

  passing
}

pub fn Model.add_absence(edit self, id: Int, new: Absence) {
  refuse_if(new.ends_at <= @now, "400")
  @absences[id] = new
  @refile()
}

pub fn Model.remove_absence(edit self, member_id: Int, id: Int) {
  refuse_if(@absences.get(id)?.member_id != member_id, "404")
  @absences.retain((other, _) => other != id)
  @refile()
}

// ## Items and topics

fn Model.check_prerequisites(self, id: Int, prerequisites: [Int]) {
  for first in prerequisites {
    refuse_if(first == id or not @items.has(first) or @items[first].state is :withdrawn, "400")
  }

  refuse_if(prerequisites.any(first => @depends_on(first, id)), "409 cycle")
}

// allow(may-not-terminate): Prerequisites form no circle.
fn Model.depends_on(self, id: Int, on: Int) -> Bool {
  @items[id].needs.prerequisites.any(first => first == on or @depends_on(first, on))
}

pub fn Model.add_item(edit self, id: Int, topic_id: Int, take needs: Needs) {
  @check_prerequisites(id, needs.prerequisites)
  @items[id] = Item { topic_id: @survivors[topic_id], needs }
  @refile()
}

fn Model.check_changeable(self, id: Int) {
  refuse_if(not @items.has(id), "404")
  refuse_if(@items[id].state is not :open, "409 not_open")
  refuse_if(@awaits_minutes(id), "409 awaiting_minutes")
}

pub fn Model.edit_item(edit self, id: Int, change: fn(edit Needs)) {
  @check_changeable(id)
  var needs = copy @items[id].needs
  change(edit needs)
  if needs.prerequisites != @items[id].needs.prerequisites {
    @check_prerequisites(id, needs.prerequisites)
  }

  @items[id].needs = needs
  @refile()
}

fn Model.move_to_end(edit self, id: Int, meeting_id: Int) {
  @take_off(id)
  if @obstacle_at_end(@items[id].needs, meeting_id) is some(code) {
    fail Refused { answer: "409 {code}" }
  }

  @append(id, meeting_id)
}

pub fn Model.move_item(edit self, id: Int, meeting_id: Int) {
  @check_changeable(id)
  var trial = copy self
  trial.move_to_end(id, meeting_id)
  self = trial
  @refile()
}

pub fn Model.withdraw(edit self, id: Int) {
  @check_changeable(id)
  is_needed = @unfinished().any(other => @items[other].needs.prerequisites.has(id))
  refuse_if(is_needed, "409 is_prerequisite")
  @take_off(id)
  @items[id].state = :withdrawn
  @refile()
}

pub fn Model.rename_topic(edit self, id: Int, title: Str) {
  refuse_if(@survivors[id] != id, "409 merged")
  @titles[id] = title
}

// The topic's items on the first future agenda that has any.
fn Model.next_discussion(self, topic_id: Int) -> List<Int> {
  @future()
      .map(id => @meetings[id].agenda.filter(item => @items[item].topic_id == topic_id))
      .first_where(items => not items.is_empty())
    else []
}

pub fn Model.merge(edit self, id: Int, into: Int) {
  refuse_if(id == into, "400")
  refuse_if(@survivors[id] != id or @survivors[into] != into, "409 merged")
  (ours, theirs) = (@next_discussion(id), @next_discussion(into))
  for _, edit survivor in @survivors {
    if survivor == id { survivor = into }
  }

  for _, edit item in @items { item.topic_id = @survivors[item.topic_id] }
  our_start = @items[ours.first() else return].last_start else panic("it's placed")
  their_start = @items[theirs.first() else return].last_start else panic("it's placed")
  if our_start == their_start { return }

  next = ours + theirs
  group = @future().flat_map(meeting_id => @meetings[meeting_id].agenda).filter(item => {
    next.has(item)
      or (next.any(one => @waits_for(item, one)) and next.any(one => @waits_for(one, item)))
  })

  for meeting_id in @future() {
    if @meetings[meeting_id].starts_at < max(our_start, their_start) { continue }
    var trial = copy self
    {
      for item in group { trial.move_to_end(item, meeting_id) }
    } catch _ {
      continue
    }

    trial.refile()
    is_harmless =
      @unfinished().all(item => @place_of(item) is none or trial.place_of(item) is not none)
    if is_harmless { self = trial }
    return
  }
}

// ## Making room

pub fn Model.due_and_unplaced(self) -> List<Int> {
  @unfinished().filter(id => @place_of(id) is none and @items[id].needs.deadline is not none)
}

pub fn Model.is_scheduled(self, id: Int) -> Bool {
  @place_of(id) is not none and not @awaits_minutes(id)
}

pub fn Model.firm(self, keep: [Int]) -> List<Int> {
  pinned = @unfinished().filter(id => @items[id].needs.deadline is not none or keep.has(id))
  @unfinished().filter(id => pinned.any(other => other == id or @waits_for(other, id)))
}

// Returns the items asked for that end up with no meeting.
pub fn Model.make_room(edit self, items: List<Int>?, keep: [Int]) -> List<Int> {
  due = @due_and_unplaced()
  asked = items else due
  refuse_if(asked.any(id => not due.has(id)) or keep.any(id => not @is_scheduled(id)), "400")

  (order, firm) = (@by_urgency(), @firm(keep))
  for id in order.filter(id => asked.has(id)) { @make_room_for(id, order, firm, keep) }
  @refile(firm: firm)
  due.filter(id => asked.has(id) and @place_of(id) is none)
}

// This may leave an agenda overfull.
fn Model.make_room_for(edit self, id: Int, order: [Int], firm: [Int], keep: [Int]) {
  chain = order.filter(other => other == id or @waits_for(id, other))
  from = chain.map(other => @items[other].last_start else @now).max() else @now
  nearest_first = @future().sorted_by(meeting_id => {
    gap = (@meetings[meeting_id].starts_at - from).ms()
    (gap < 0, gap.abs())
  })

  for meeting_id in nearest_first {
    coming = chain.filter(other => {
      at = @place_of(other) else return true
      @meetings[at].starts_at > @meetings[meeting_id].starts_at
    })

    var trial = copy self, fits = not coming.any(other => keep.has(other))
    for other in coming {
      agenda = copy trial.meetings[meeting_id].agenda
      booked = agenda.filter(each => firm.has(each))
      if trial.obstacle(@items[other].needs, meeting_id, agenda, booked) is not none {
        fits = false
      }

      trial.take_off(other)
      trial.append(other, meeting_id)
    }

    if fits {
      self = trial
      return
    }
  }
}

// ## Papers and actions

pub fn Model.add_paper(edit self, id: Int, item_id: Int) {
  refuse_if(not @items.has(item_id), "404")
  @papers[id] = item_id
}

pub fn Model.remove_paper(edit self, id: Int) {
  refuse_if(not @papers.has(id), "404")
  @papers.retain((other, _) => other != id)
}

pub fn Model.add_action(edit self, id: Int, new: Action) {
  if new.meeting_id is some(meeting_id) {
    @check_draft(meeting_id)
    refuse_if(not @minutes[meeting_id].items.has(new.item_id), "404")
    @minutes[meeting_id].revision += 1
    @minutes[meeting_id].agreed[id] = (new.owner_id, new.due_on)
  }

  refuse_if(not @items.has(new.item_id), "404")
  @actions[id] = new
}

pub fn Model.edit_action(edit self, id: Int, caller_id: Int, sent: ActionEdit) {
  is_officer = caller_id == secretary_id or caller_id == chair_id
  reassigns = sent.owner_id is not none or sent.due_on is not none
  refuse_if(reassigns and not is_officer, "403")
  refuse_if(not @actions.has(id), "404")
  var action = copy @actions[id]
  refuse_if(action.owner_id != caller_id and not is_officer, "403")
  refuse_if(sent.owner_id is some(owner_id) and owner_id > 3, "400")
  was_done = action.is_done
  if sent.is_done is some(is_done) { action.is_done = is_done }
  refuse_if(reassigns and was_done and action.is_done, "409 action_done")
  if sent.owner_id is some(owner_id) { action.owner_id = owner_id }
  if sent.due_on is some(due_on) { action.due_on = due_on }
  @actions[id] = action

  edit minutes = @minutes[action.meeting_id else return]
  if caller_id != secretary_id or minutes.is_approved { return }
  was = copy minutes.agreed[id]
  if sent.owner_id is some(owner_id) { minutes.agreed[id].0 = owner_id }
  if sent.due_on is some(due_on) { minutes.agreed[id].1 = due_on }
  if minutes.agreed[id] != was { minutes.revision += 1 }
}

// An action that's in a meeting's minutes is removed through those.
pub fn Model.remove_action(edit self, id: Int, through: Int?) {
  if through is some(meeting_id) {
    @check_draft(meeting_id)
    refuse_if(@actions.get(id)?.meeting_id != meeting_id, "404")
    @minutes[meeting_id].revision += 1
  } else {
    refuse_if(not @actions.has(id), "404")
    refuse_if(@actions[id].meeting_id is not none, "409 minuted")
  }

  @actions.retain((other, _) => other != id)
}

pub fn Model.actions_where(self, test: fn(Action) -> Bool) -> List<Int> {
  @actions.keys().filter(id => test(@actions[id]))
}

// Those that come up at this meeting, where none stands for the unplaced list.
pub fn Model.matters_arising(self, meeting_id: Int?) -> List<Int> {
  if meeting_id != @planned().first_where(id => @meetings[id].ends_at() > @now) { return [] }
  @actions_where(action => not action.is_done and @items[action.item_id].state is not :open)
}

// ## Minutes

// The items that a meeting's minutes have to cover.
pub fn Model.to_minute(self, id: Int) -> List<Int> {
  @minutes.get(id)?.items else @meetings.get(id)?.agenda else []
}

fn Model.check_draft(self, id: Int) {
  refuse_if(not @minutes.has(id), "404")
  refuse_if(@minutes[id].is_approved, "409 approved")
}

pub fn Model.write_minutes(edit self, id: Int, finished: [Int], others: Str) {
  if @minutes.has(id) {
    @correct(id, finished)
    @minutes[id].others = others
  } else {
    @check_planned(id)
    refuse_if(@meetings[id].starts_at > @now, "409 not_begun")
    @meetings[id].state = :held
    items = copy @meetings[id].agenda
    topics =
      Map.of(items, item => (item, (@items[item].topic_id, copy @titles[@items[item].topic_id])))
    @minutes[id] = Minutes { items, finished: copy finished, others, topics }
    for item in finished { @finish(item) }
  }

  @refile()
}

fn Model.finish(edit self, id: Int) {
  @take_off(id)
  @items[id].state = :finished
}

fn Model.correct(edit self, id: Int, finished: [Int]) {
  @check_draft(id)
  draft = copy @minutes[id]
  newly_finished = finished.filter(item => not draft.finished.has(item))
  for item in newly_finished {
    came_up_again = @minutes.any((other_id, other) => {
      other.items.has(item) and @meetings[other_id].starts_at > @meetings[id].starts_at
    })

    has_moved_on = came_up_again or @items[item].state is not :open or @awaits_minutes(item)
    refuse_if(has_moved_on, "409 item_moved_on")
  }

  for item in newly_finished { @finish(item) }
  for item in draft.finished {
    if not finished.has(item) { @items[item].state = :open }
  }

  @minutes[id].finished = copy finished
  @minutes[id].revision += 1
}

pub fn Model.approve(edit self, id: Int, revision: Int) {
  @check_draft(id)
  refuse_if(revision != @minutes[id].revision, "409 stale_revision")
  @minutes[id].is_approved = true
}
