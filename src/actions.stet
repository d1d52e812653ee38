// The routes for actions. An open action is reviewed along with its item, wherever that goes. Once
// the item is finished or withdrawn, the action is a matter arising at the next meeting.
import error
import format { Flat }
import json { Json }
import sql { Row }
import time { Date }
import server/db { Page, Tx }
import server/http { Created }
import server/row
import server/verbs { Verbs }
import ./access { ActionEditor, Contributor, Member, Officer }
import ./fields { ItemId, MeetingId, MemberId, Paging }
import ./items
import ./members
import ./minutes
import ./quotas
import ./writes { NoBody }

pub fn add_routes(edit router: http.Router<Text>) {
  router.query("GET /actions", list_actions)
  router.change("POST /items/:item_id/actions", add_action)
  router.change("PATCH /actions/:id", edit_action)
  router.change("DELETE /actions/:id", remove_action)
}

// Who is to do an action, and by when. Minutes keep a copy of their own (agreed_actions.stet).
pub data Assignment is Row { owner_id: MemberId, due_on: Date? }
pub Assignment is Json { writes_null = true }

pub data Action is Row {
  id: Int,
  item_id: ItemId,
  text: Text,
  assignment: Flat<Assignment>,
  is_done: Bool,
  meeting_id: MeetingId?,  // The meeting whose minutes record it, if any do.
}

pub Action is Json { writes_null = true }

data Filter is http.Query {
  item_id: ItemId? = none,
  owner_id: MemberId? = none,
  is_done: Bool? = none,
}

fn list_actions(_: Member, edit tx: Tx, filter: Filter, paging: Paging) -> Page<Action> {
  var rows = access.actions()
  if filter.item_id is some(id) { rows = rows.where("item_id = {id}") }
  if filter.owner_id is some(id) { rows = rows.where("owner_id = {id}") }
  if filter.is_done is some(is_done) { rows = rows.where("is_done = {is_done}") }
  tx.page<Action>(rows, "id", paging.page())
}

type Task = Text
  where it.char_count() <= 1000 and not it.is_blank(), "must have 1 to 1,000 characters"

// The database has no year 0000, and wouldn't name the field.
type DueOn = Date where it.year >= 1, "must be in the years 0001 to 9999"

pub data NewAction is Json { text: Task, owner_id: MemberId, due_on: DueOn? = none }

// Fails with 400 if its owner isn't a member.
pub fn NewAction.checked_assignment(self, edit tx: Tx) -> Assignment {
  members.check_exists(edit tx, "owner_id", @owner_id)
  Assignment { owner_id: @owner_id, due_on: @due_on }
}

data Added is Json { id: Int }

fn add_action(officer: Officer, edit tx: Tx, item_id: ItemId, new: NewAction) -> Created<Added> {
  _ = items.find_state(edit tx, item_id)
  assignment = new.checked_assignment(edit tx)
  id = row.required(tx.execute_one<Int>("""
    insert into {officer.actions()} (item_id, text, owner_id, due_on)
    values ({item_id}, {new.text}, {assignment.owner_id}, {assignment.due_on}) returning id
    """))
  check_quota(edit tx)
  Created(Added { id })
}

pub fn check_quota(edit tx: Tx) {
  count = tx.one<Int>("select count(*) from {access.actions()} where not is_done")
  quotas.check(count, quotas.open_actions, "too many actions are open")
}

// Each is none if it's left out. Only `due_on` may be null.
pub data Changes { is_done: Bool? = none, owner_id: MemberId? = none, due_on: DueOn?? = none }
Changes is Json { null_is_none = false }

pub fn Changes.applied_to(self, was: Assignment) -> Assignment {
  Assignment {
    owner_id: @owner_id else was.owner_id,
    due_on: match @due_on {
      some(due_on) => due_on
      none => was.due_on
    },
  }
}

// The body of a request to change an action. Its caller's role depends on which fields it names,
// whatever their values, so what's wrong with it is held back until they've been admitted.
data SentChanges { names_owner_or_date: Bool, reading: Reading }
type Reading = valid(Changes) | invalid(error.Error)

SentChanges is http.Input {
  source = :body
  fn read(request: http.Request, _name: Str) -> SentChanges {
    sent = request.any_sent()
    doc = sent.read<json.Doc>() catch not_json {
      return SentChanges { names_owner_or_date: false, reading: :invalid(not_json) }
    }

    SentChanges {
      names_owner_or_date: ["owner_id", "due_on"].any(name => doc.root().get(name) is not none),
      reading: Reading.valid(sent.read<Changes>()) catch refusal { Reading.invalid(refusal) },
    }
  }
}

fn edit_action(
  editor: ActionEditor,
  edit tx: Tx,
  id: Int,
  request: http.Request,
  sent: SentChanges,
) {
  caller = editor.finish_admitting(request, needs_officer: sent.names_owner_or_date)
  match sent.reading {
    :valid(changes) => apply(caller, edit tx, id, changes)
    :invalid(refusal) => fail refusal
  }
}

fn apply(caller: Contributor, edit tx: Tx, id: Int, changes: Changes) {
  // A member who isn't an officer never gets to write an owner or a date.
  claim if caller.role is :member { access.Officer.actions never called }
  claim if caller.role is :member and succeeds {
    changes.owner_id is none and changes.due_on is none
  }

  // Nobody but the secretary reaches the minutes this way.
  claim if caller.role is not :secretary { minutes.amend_agreed_action never called }
  claim never uses access.events_to_add

  action = error.found(tx.find<Action>(access.actions(), id))
  tx.must_change(
    caller.ticking(id, action.assignment.value.owner_id, changes.is_done else action.is_done)
  )
  if changes.owner_id is not none or changes.due_on is not none {
    reassign(caller.as_officer(), edit tx, action, changes)

    // Only the secretary writes the minutes, so the chair's change leaves them alone.
    if action.meeting_id is some(meeting_id) and caller.as_secretary() is some(secretary) {
      minutes.amend_agreed_action(secretary, edit tx, meeting_id, id, changes)
    }
  }

  check_quota(edit tx)
}

// `action` is as it was before the request.
fn reassign(officer: Officer, edit tx: Tx, action: Action, changes: Changes) {
  if changes.owner_id is some(owner_id) { members.check_exists(edit tx, "owner_id", owner_id) }
  if action.is_done and changes.is_done != false {
    fail error.conflict("the action is done", code: "action_done")
  }

  assignment = Flat(changes.applied_to(action.assignment.value))
  tx.save(officer.actions(), action, Action { ..copy action, assignment })
}

fn remove_action(officer: Officer, edit tx: Tx, id: Int, _: NoBody) {
  if error.found(tx.find<Action>(access.actions(), id)).meeting_id is not none {
    fail error.conflict("the action is part of a meeting's minutes", code: "minuted")
  }

  tx.must_change("delete from {officer.actions()} where id = {id}")
}

pub fn open_of_items(edit tx: Tx, ids: [ItemId]) -> Map<ItemId, List<Action>> {
  tx.all<Action>("""
    select * from {access.actions()} where item_id = any({ids}) and not is_done order by id
    """)
    .group_by(action => action.item_id)
}

// The open actions whose items are on no agenda any more.
pub fn matters_arising(edit tx: Tx) -> List<Action> {
  tx.all<Action>("""
    select action.* from {access.actions()} join {access.items()} on item.id = action.item_id
    where not action.is_done and item.state <> 'open' order by action.id
    """)
}
