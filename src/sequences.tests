// Sends the same requests to the server and to the plain model, and compares the two after each.
import json { Json }
import time
import server/scenarios { Reply }
import ./audit { Seen }
import ./ledger { Event, Move }
import ./model { Absence, Action, ActionEdit, Meeting, Model, Needs }
import ./scenes { Committee, away, item_body, minutes_body, skip, stored, with_committee }

// A run starts with four meetings and six items, so most of these name something.
type MeetingPick = Int where 1 <= it <= 6
type ItemPick = Int where 1 <= it <= 8
type AttachedPick = Int where 1 <= it <= 9  // A paper or an action.
type TopicPick = Int where 1 <= it <= 3
type Presenter = Int where 2 <= it <= 3
type Caller = Int where 1 <= it <= 3
type Owner = Int where 1 <= it <= 4   // Nobody is member 4.
type Length = Int where 1 <= it <= 8  // In tens of minutes.
type Day = Int where 2 <= it <= 28

// Which of a meeting's items were finished.
pub type Finished = even | odd | all | nothing

// What became of the rest.
pub type Others = carried_over | not_reached

// Who asks to change an action, and what they send.
pub data Edit { caller_id: Caller, is_done: Bool?, owner_id: Owner?, due_on: Day?? }

pub type Step =
  | add_meeting(Day, Length)
  | cancel(MeetingPick)
  | combine(MeetingPick, MeetingPick, Length?)
  | resize(MeetingPick, Length)
  | add_item(TopicPick, Length, Presenter, ItemPick?, Day?)
  | depend(ItemPick, ItemPick)
  | stop_depending(ItemPick)
  | set_presenter(ItemPick, Presenter)
  | set_deadline(ItemPick, Day?)
  | lengthen(ItemPick, Length)
  | move(ItemPick, MeetingPick)
  | withdraw(ItemPick)
  | go_away(Presenter, Day)
  | come_back(Presenter)
  | merge(TopicPick, TopicPick)
  | make_room(ItemPick?, ItemPick?)  // The only item to ask for, and one to keep.
  | rename_topic(TopicPick)
  | add_paper(ItemPick)
  | remove_paper(AttachedPick)
  | add_action(ItemPick, Presenter)
  | set_done(AttachedPick, Bool, Presenter)
  | edit_action(AttachedPick, Edit)
  | remove_action(AttachedPick)
  | pass_days
  | begin_next_meeting
  | write_minutes(MeetingPick, Finished, Others)
  | agree_action(MeetingPick, ItemPick, Presenter)
  | strike_action(MeetingPick)
  | approve(MeetingPick)
  | approve_first_draft(MeetingPick)

// What the history gives as the cause of the step's moves. A step that has none moves nothing.
fn cause_of(step: Step) -> Str? {
  match step {
    :add_meeting(_, _) => "meeting_added"
    :cancel(_) => "meeting_canceled"
    :combine(_, _, _) => "meetings_combined"
    :resize(_, _) => "length_changed"
    :add_item(_, _, _, _, _) => "item_added"
    :depend(_, _) | :stop_depending(_) | :lengthen(_, _) => "item_edited"
    :set_presenter(_, _) | :set_deadline(_, _) => "item_edited"
    :move(_, _) => "item_moved"
    :withdraw(_) => "item_withdrawn"
    :go_away(_, _) | :come_back(_) => "absences_changed"
    :merge(_, _) => "topics_merged"
    :make_room(_, _) => "room_made"
    :write_minutes(_, _, _) => "minutes_written"
    else => none
  }
}

fn march(day: Int) -> Moment {
  time.parse(scenes.march(day)) else panic("March has that day")
}

fn with_int(name: Str, n: Int) -> Text { json.object().put(name, n).finish() }

const paper_body: Str = `{"title":"Survey","url":"https://example.org"}`

fn action_body(owner_id: Int) -> Text {
  json.object().put("text", "Ask").put("owner_id", owner_id).finish()
}

// If the server refused, any id that's not in use will do for the model.
fn new_id(reply: Reply) -> Int {
  if reply.status() == 201 { reply.int_at("id") } else { 1000 }
}

data Run {
  committee: Committee,
  model: Model,
  reply: Reply? = none,              // The server's, to the latest step.
  approved: Map<Int, Text> = Map(),  // The minutes, as they read when they were approved.
  events: List<Event> = [],          // What the topics' histories have to hold between them.
}

fn Run.note(edit self, take reply: Reply) -> Int {
  id = new_id(reply)
  @reply = reply
  id
}

// Sends the step's request, and then gives it to the model, which fails if it should be refused.
fn Run.send(edit self, step: Step) {
  Committee { secretary, chair, .. } = copy @committee
  match step {
    :add_meeting(on, length) => {
      body = json.object().put("starts_at", scenes.march(on)).put("minutes", length * 10)
      id = @note(secretary.post("/meetings", body.finish()))
      @model.add_meeting(id, Meeting { starts_at: march(on), minutes: length * 10 })
    }
    :cancel(id) => {
      @reply = chair.post("/meetings/{id}/cancel", "")
      @model.cancel(id)
    }
    :combine(id, into, length) => {
      minutes = length.map(tens => tens * 10)
      body = json.object().put("into", into).put("minutes", minutes)
      @reply = chair.post("/meetings/{id}/combine", body.finish())
      @model.combine(id, into, minutes)
    }
    :resize(id, length) => {
      @reply = chair.patch("/meetings/{id}", with_int("minutes", length * 10))
      @model.resize(id, length * 10)
    }
    :add_item(topic, length, presenter_id, first, by_day) => {
      prerequisites: List<Int> = if first is some(id) { [id] } else { [] }
      var body = item_body(topic, length * 10, prerequisites, presenter_id)
      if by_day is some(on) { body = body.put("deadline", scenes.march(on)) }
      id = @note(secretary.post("/items", body.finish()))
      deadline = by_day.map(on => march(on))
      @model.add_item(id, topic, Needs {
        minutes: length * 10,
        presenter_id,
        deadline,
        prerequisites,
      })

      @model.add_paper(secretary.post("/items/{id}/papers", paper_body).int_at("id"), id)
      action_id = secretary.post("/items/{id}/actions", action_body(3)).int_at("id")
      @model.add_action(action_id, Action { item_id: id, owner_id: 3 })
    }
    :depend(id, first) => {
      var ids = copy @model.items.get(id)?.needs.prerequisites else []
      ids.push_unique(first)
      ids.sort()
      @reply = secretary.patch("/items/{id}", json.object().put("prerequisites", ids).finish())
      @model.edit_item(id, needs => needs.prerequisites = ids)
    }
    :stop_depending(id) => {
      @reply = secretary.patch("/items/{id}", `{"title":"By itself","prerequisites":[]}`)
      @model.edit_item(id, needs => needs.prerequisites = [])
    }
    :set_presenter(id, presenter_id) => {
      @reply = secretary.patch("/items/{id}", with_int("presenter_id", presenter_id))
      @model.edit_item(id, needs => needs.presenter_id = presenter_id)
    }
    :set_deadline(id, by_day) => {
      deadline = by_day.map(on => json.quote(scenes.march(on))) else "null"
      @reply = secretary.patch("/items/{id}", "\{\"deadline\":{deadline}}")
      @model.edit_item(id, needs => needs.deadline = by_day.map(on => march(on)))
    }
    :lengthen(id, length) => {
      @reply = secretary.patch("/items/{id}", with_int("minutes", length * 10))
      @model.edit_item(id, needs => needs.minutes = length * 10)
    }
    :move(id, to) => {
      @reply = secretary.post("/items/{id}/move", with_int("meeting_id", to))
      @model.move_item(id, to)
    }
    :withdraw(id) => {
      @reply = secretary.post("/items/{id}/withdraw", "")
      @model.withdraw(id)
    }
    :go_away(member_id, on) => {
      id = @note(@member(member_id).post("/members/{member_id}/absences", away(on, on + 3)))
      @model.add_absence(id, Absence { member_id, starts_at: march(on), ends_at: march(on + 3) })
    }
    :come_back(member_id) => {
      id = @model.absences.keys().first() else 1
      @reply = @member(member_id).delete("/members/{member_id}/absences/{id}")
      @model.remove_absence(member_id, id)
    }
    :merge(id, into) => {
      @reply = chair.post("/topics/{id}/merge", with_int("into", into))
      @model.merge(id, into)
    }
    :make_room(only, kept) => @make_room(only, kept)
    :rename_topic(id) => {
      @reply = chair.patch("/topics/{id}", `{"title":"Renamed"}`)
      @model.rename_topic(id, "Renamed")
    }
    :add_paper(item_id) => {
      id = @note(chair.post("/items/{item_id}/papers", paper_body))
      @model.add_paper(id, item_id)
    }
    :remove_paper(id) => {
      @reply = chair.delete("/papers/{id}")
      @model.remove_paper(id)
    }
    :add_action(item_id, owner_id) => {
      id = @note(chair.post("/items/{item_id}/actions", action_body(owner_id)))
      @model.add_action(id, Action { item_id, owner_id })
    }
    :set_done(id, is_done, caller_id) => {
      body = json.object().put("is_done", is_done).finish()
      @reply = @member(caller_id).patch("/actions/{id}", body)
      @model.edit_action(id, caller_id, ActionEdit { is_done })
    }
    :edit_action(id, asked) => @edit_action(id, asked)
    :remove_action(id) => {
      @reply = chair.delete("/actions/{id}")
      @model.remove_action(id, none)
    }
    :pass_days => skip(4 * 24h)
    :begin_next_meeting => if @model.future().first() is some(id) {
      skip(@model.meetings[id].starts_at + 5m - Clock.now())
    }
    :write_minutes(id, which, others) => {
      ids = @model.to_minute(id)
      finished =
        ids.filter(item => which is :all or which == if item % 2 == 0 { :even } else { :odd })
      outcomes = ids.map(item => (item, if finished.has(item) { "finished" } else { others.name }))
      @reply = secretary.put("/meetings/{id}/minutes", minutes_body(outcomes))
      @model.write_minutes(id, finished, others.name)
    }
    :agree_action(meeting_id, item_id, owner_id) => {
      path = "/meetings/{meeting_id}/minutes/items/{item_id}/actions"
      id = @note(secretary.post(path, action_body(owner_id)))
      @model.add_action(id, Action { item_id, owner_id, meeting_id })
    }
    :strike_action(meeting_id) => {
      id = @model.actions_where(action => action.meeting_id is not none).last() else 1
      @reply = secretary.delete("/meetings/{meeting_id}/minutes/actions/{id}")
      @model.remove_action(id, meeting_id)
    }
    :approve(id) | :approve_first_draft(id) => {
      revision = if step is :approve(_) { @model.minutes.get(id)?.revision else 1 } else { 1 }
      @reply = chair.post("/meetings/{id}/minutes/approve", with_int("revision", revision))
      @model.approve(id, revision)
      @approved[id] = chair.get("/meetings/{id}/minutes").body
    }
  }
}

// A preview comes first, and has to give the same reply.
fn Run.make_room(edit self, only: Int?, kept: Int?) {
  items: List<Int>? = if only is some(id) { [id] } else { none }
  keep: List<Int> = if kept is some(id) { [id] } else { [] }
  (chair, path) = (copy @committee.chair, "/unplaced/make-room")
  body = json.object().put("items", items).put("keep", keep)
  preview = chair.post(path, body.put("preview", true).finish())
  reply = chair.post(path, body.finish())
  expect reply.body == preview.body

  @reply = reply
  left = @model.make_room(items, keep)
  expect reply.json_at("still_unplaced") == json.encode(left)
}

fn Run.edit_action(edit self, id: Int, asked: Edit) {
  due_on: Text?? = asked.due_on.map(given => given.map(on => "2040-03-{on.zero_pad(2)}"))
  sent = ActionEdit { is_done: asked.is_done, owner_id: asked.owner_id, due_on }
  @reply = @member(asked.caller_id).patch("/actions/{id}", json.encode(sent))
  @model.edit_action(id, asked.caller_id, sent)
}

fn Run.member(self, id: Caller) -> scenarios.TestClient {
  match id {
    1 => @committee.secretary
    2 => @committee.chair
    else => @committee.nurse
  }
}

fn answer_of(reply: Reply) -> Text {
  match reply.status() {
    200..=204 => "accepted"
    409 => scenes.refusal(reply)
    else => "{reply.status()}"
  }
}

// The server has to refuse it as the model does, or report the same moves. Returns whether they
// accepted it.
fn Run.take_step(edit self, step: Step) -> Bool {
  before = copy @model
  @reply = none
  var expected: Text = "accepted"
  @send(step) catch model.Refused(refused) { expected = refused.answer }
  @model.now = Clock.now()
  if @reply is some(reply) {
    expect answer_of(reply) == expected
    if expected == "accepted" and cause_of(step) is not none {
      expect json.decode<List<Move>>(reply.json_at("moves")) == ledger.moves_between(before, @model)
    }
  }

  @events += ledger.events_between(before, @model, cause_of(step))
  expected == "accepted"
}

// ## Comparing

fn Run.compare(self, seen: Seen) {
  expect seen.meetings.map(meeting => meeting.id) == @model.planned()
  for meeting in seen.meetings {
    expect meeting.minutes == @model.meetings[meeting.id].minutes
    expect meeting.agenda.map(item => item.id) == @model.meetings[meeting.id].agenda
    expect ids_of(meeting.matters_arising) == @model.matters_arising(meeting.id)
  }

  expect ids_of(seen.unplaced.matters_arising) == @model.matters_arising(none)
  expect seen.absences.map(absence => absence.id).sorted()
    == @model.absences.keys().filter(id => @model.absences[id].ends_at > @model.now)

  for item in seen.listed() {
    audit.Item { minutes, presenter_id, deadline, prerequisites, .. } = copy item
    expect Needs { minutes, presenter_id, deadline, prerequisites } == @model.items[item.id].needs
    expect item.meeting_id == @model.place_of(item.id)
    expect (item.status == "awaiting_minutes") == @model.awaits_minutes(item.id)
    expect item.papers.map(paper => paper.id)
      == @model.papers.keys().filter(id => @model.papers[id] == item.id)
    expect ids_of(item.open_actions)
      == @model.actions_where(action => action.item_id == item.id and not action.is_done)
  }

  expect ids_of(seen.open_actions()) == @model.actions_where(action => not action.is_done)
  for shown in seen.open_actions() {
    action = @model.actions[shown.id]
    expect shown.owner_id == action.owner_id and shown.due_on == action.due_on
  }

  for id in @model.minutes.keys() { @compare_minutes(id) }
}

fn ids_of(actions: [audit.Action]) -> List<Int> { actions.map(action => action.id) }

data Entry is Json { item_id: Int, outcome: Text, actions: List<audit.Action> }
data Document is Json { revision: Int, approved_by: Int?, entries: List<Entry> }

fn Run.compare_minutes(self, id: Int) {
  body = @committee.nurse.get("/meetings/{id}/minutes").body
  if @approved.get(id) is some(approved) { expect body == approved }

  (shown, minutes) = (json.decode<Document>(body), @model.minutes[id])
  expect shown.revision == minutes.revision
  expect (shown.approved_by is not none) == minutes.is_approved
  expect shown.entries.map(entry => entry.item_id) == minutes.items
  for entry in shown.entries {
    expect entry.outcome == minutes.outcome(entry.item_id)
    expect ids_of(entry.actions)
      == @model.actions_where(action => action.meeting_id == id and action.item_id == entry.item_id)
    for action in entry.actions {
      expect (action.owner_id, action.due_on) == minutes.agreed[action.id]
    }
  }
}

fn Run.compare_histories(self) {
  events = ledger.as_shown(@events, @model)
  for topic_id, survivor in @model.survivors {
    expect ledger.read_history(@committee.nurse, topic_id).map(event => event.as_modeled())
      == events.filter(event => @model.survivors[event.topic_id] == survivor)
  }
}

// Only a move by hand, a joint meeting or making room may take an item back in time.
fn note_starts(edit last_starts: Map<Int, Moment>, seen: Seen, may_go_back: Bool) {
  for meeting in seen.meetings {
    for item in meeting.agenda {
      if last_starts.get(item.id) is some(last) { expect may_go_back or last <= meeting.starts_at }
      last_starts[item.id] = meeting.starts_at
    }
  }
}

const opening: List<Step> = [
  :add_meeting(2, 6),
  :add_meeting(4, 6),
  :add_meeting(9, 6),
  :add_meeting(16, 6),
  :add_item(2, 3, 3, none, none),
  :add_item(3, 2, 2, none, none),
  :add_item(1, 3, 3, 1, none),
  :add_item(2, 2, 2, none, none),
  :add_item(3, 3, 3, none, none),
  :add_item(1, 2, 2, 4, none),
]

// The brief's rules are checked on what the server shows too, in case the model shares a mistake.
pub fn run_steps(steps: [Step]) {
  with_committee(committee => {
    titles: Map<Int, Text> =
      Map.of(["Doors", "Alarms", "Bins"], title => (committee.add_topic(title), "{title}"))
    var run = Run {
      committee,
      model: Model { now: Clock.now(), survivors: Map.of(titles.keys(), id => (id, id)), titles },
    }

    for step in opening { expect run.take_step(step) }

    var last_starts = Map<Int, Moment>()
    note_starts(edit last_starts, audit.look(committee), false)
    for step in steps {
      before = stored()
      is_accepted = run.take_step(step)
      if not is_accepted { expect stored() == before }

      seen = audit.look(committee)
      run.compare(seen)
      note_starts(
        edit last_starts,
        seen,
        step is :move(_, _) | :combine(_, _, _) | :make_room(_, _),
      )
      seen.check(run.model.unfinished(), last_starts, run.model.finished())
    }

    run.compare_histories()
  })
}
