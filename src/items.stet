// The routes that add and change agenda items.
import error
import json { Json }
import sql { Row }
import server/db { Tx }
import server/http { Created }
import server/row
import server/verbs { Verbs }
import ./access { Officer }
import ./fields { ItemId, MeetingId, MemberId, Minutes, Time, Title, TopicId }
import ./history
import ./members
import ./plan { Obstacle }
import ./plan_store { Move, Refiled }
import ./quotas
import ./topics
import ./writes { NoBody }

pub fn add_routes(edit router: http.Router<Text>) {
  router.change("POST /items", add_item)
  router.change("PATCH /items/:id", edit_item)
  router.change("POST /items/:id/withdraw", withdraw)
  router.change("POST /items/:id/move", move_item)
}

pub type State = open | finished | withdrawn
pub State is Json, Row

type Prerequisites = List<ItemId> where it.size <= 50, "can have 50 items at most"

data NewItem is Json {
  topic_id: TopicId,
  title: Title,
  minutes: Minutes,
  presenter_id: MemberId,
  deadline: Time? = none,
  prerequisites: Prerequisites = [],
}

data Added is Json { id: ItemId, moves: List<Move> }

fn add_item(officer: Officer, edit tx: Tx, new: NewItem) -> Created<Added> {
  claim if succeeds { plan_store.ends_by_refiling(result.value.moves) }

  topic = topics.survivor_of(edit tx, new.topic_id)
  topic_id = error.check_field("topic_id", topic, "isn't a topic")
  members.check_exists(edit tx, "presenter_id", new.presenter_id)
  id = row.required(tx.execute_one<ItemId>("""
    insert into {officer.items()} (topic_id, title, minutes, presenter_id, deadline)
    values ({topic_id}, {new.title}, {new.minutes}, {new.presenter_id}, {new.deadline})
    returning id
    """))
  add_prerequisites(officer, edit tx, id, new.prerequisites)
  check_quota(edit tx)
  history.record(edit tx, :added, id)
  Created(Added { id, moves: plan_store.refile(edit tx, :item_added) })
}

pub fn check_quota(edit tx: Tx) {
  count = tx.one<Int>("select count(*) from {access.items()} where state = 'open'")
  quotas.check(count, quotas.open_items, "too many items are unfinished")
}

// Fails with 404 if there's no such item.
pub fn find_state(edit tx: Tx, id: ItemId) -> State {
  error.found(tx.one<State>("select state from {access.items()} where id = {id}"))
}

// Fails unless the item is unfinished, and free of any meeting that has begun. The minutes have to
// describe the item that the meeting had before it.
fn check_changeable(edit tx: Tx, id: ItemId) {
  if find_state(edit tx, id) is not :open {
    fail error.conflict("the item is finished or withdrawn", code: "not_open")
  }

  if awaits_minutes(edit tx, id) {
    fail error.conflict("the item's meeting has begun", code: "awaiting_minutes")
  }
}

pub fn awaits_minutes(edit tx: Tx, id: ItemId) -> Bool {
  tx.one<ItemId>("""
    select item.id from {access.items()} join {access.meetings()} on meeting.id = item.meeting_id
    where item.id = {id} and meeting.starts_at <= now()
    """)
    is not none
}

data Editable is Json {
  title: Title,
  minutes: Minutes,
  presenter_id: MemberId,
  deadline: Time?? = none,  // This is none unless the request gives it.
  prerequisites: Prerequisites,
}

// The stored deadline needn't be a Time, and mustn't stop an edit.
Editable is Row { skip deadline }

fn edit_item(officer: Officer, edit tx: Tx, id: ItemId, patch: http.Patch<Editable>) -> Refiled {
  claim if succeeds { plan_store.ends_by_refiling(result.moves) }

  check_changeable(edit tx, id)
  was = row.required(tx.one<Editable>("""
    select item.*, array(
      select first_id from {access.prerequisites()} where item_id = item.id order by first_id
    ) as prerequisites
    from {access.items()} where id = {id}
    """))
  new = patch.applied_to(was)
  members.check_exists(edit tx, "presenter_id", new.presenter_id)
  tx.must_change("""
    update {officer.items()} set title = {new.title}, minutes = {new.minutes},
      presenter_id = {new.presenter_id}
    where id = {id}
    """)
  if new.deadline is some(deadline) {
    tx.must_change("update {officer.items()} set deadline = {deadline} where id = {id}")
  }

  if new.prerequisites != was.prerequisites {
    tx.execute("delete from {officer.prerequisites()} where item_id = {id}")
    add_prerequisites(officer, edit tx, id, new.prerequisites)
    check_no_cycle(edit tx, id)
  }

  Refiled { moves: plan_store.refile(edit tx, :item_edited) }
}

data Destination is Json { meeting_id: MeetingId }

fn move_item(_: Officer, edit tx: Tx, id: ItemId, to: Destination) -> Refiled {
  claim if succeeds { plan_store.ends_by_refiling(result.moves) }

  check_changeable(edit tx, id)
  moves = plan_store.move_and_refile(edit tx, :item_moved, plan => {
    plan.move_item(id, to.meeting_id) catch obstacle { fail error_for(obstacle) }
  })

  Refiled { moves }
}

table error_for(obstacle: Obstacle) -> error.Error {
  :not_upcoming             => error.conflict("that isn't a future meeting", code: "not_upcoming")
  :past_deadline            => error.conflict("the meeting is after the deadline", code: "past_deadline")
  :presenter_away           => error.conflict("the presenter is away", code: "presenter_away")
  :prerequisite_not_earlier => error.conflict("a prerequisite isn't placed earlier", code: "prerequisite_not_earlier")
  :no_time                  => error.conflict("the meeting hasn't enough time left", code: "no_time")
}

// An item that must be discussed first can't just be dropped from under those that wait for it.
fn withdraw(officer: Officer, edit tx: Tx, id: ItemId, _: NoBody) -> Refiled {
  claim if succeeds { plan_store.ends_by_refiling(result.moves) }

  check_changeable(edit tx, id)
  waiting = tx.one<ItemId>("""
    select item.id from {access.items()} join {access.prerequisites()} on item_id = item.id
    where first_id = {id} and item.state = 'open' limit 1
    """)
  if waiting is not none {
    fail error.conflict("an unfinished item has it as a prerequisite", code: "is_prerequisite")
  }

  set_state(officer, edit tx, id, :withdrawn)
  history.record(edit tx, :withdrawn, id)
  Refiled { moves: plan_store.refile(edit tx, :item_withdrawn) }
}

// This also takes it off its agenda. It keeps its position, since a correction may reopen it.
pub fn set_state(officer: Officer, edit tx: Tx, id: ItemId, state: State) {
  tx.must_change("update {officer.items()} set state = {state}, meeting_id = null where id = {id}")
}

// ## Prerequisites

data Prerequisite is Row { item_id: ItemId, first_id: ItemId }

fn add_prerequisites(officer: Officer, edit tx: Tx, item_id: ItemId, ids: [ItemId]) {
  found = tx.all<ItemId>("""
    select id from {access.items()} where id = any({ids}) and id <> {item_id} and state <> 'withdrawn'
    """)
  if not ids.all(id => found.has(id)) {
    reason = error.bad_request("a prerequisite has to be another item, and not a withdrawn one")
    fail error.with_field(reason, "prerequisites")
  }

  _ = tx.insert_all(
    officer.prerequisites(),
    found.map(first_id => Prerequisite { item_id, first_id }),
  )
}

fn check_no_cycle(edit tx: Tx, id: ItemId) {
  found = tx.one<ItemId>("""
    with recursive needed (id) as (
      select first_id from {access.prerequisites()} where item_id = {id}
      union
      select first_id from {access.prerequisites()} join needed on item_id = needed.id
    )
    select id from needed where id = {id}
    """)
  if found is not none {
    fail error.conflict("the item would have to follow itself", code: "cycle")
  }
}
