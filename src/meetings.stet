// The routes for the committee's meetings.
import error
import json { Json }
import sql { Row }
import server/db { Page, Tx }
import server/http { Created }
import server/verbs { Verbs }
import ./access { Member, Officer }
import ./fields { MeetingId, Minutes, Paging, Time }
import ./plan_store { Move, Refiled }
import ./quotas
import ./writes { NoBody }

pub fn add_routes(edit router: http.Router<Text>) {
  router.query("GET /meetings", list_meetings)
  router.change("POST /meetings", add_meeting)
  router.change("PATCH /meetings/:id", change_length)
  router.change("POST /meetings/:id/cancel", cancel)
  router.change("POST /meetings/:id/combine", combine)
}

// A meeting stays planned after it has begun, until its minutes are written or it's called off.
pub type State = planned | canceled | combined | held
pub State is Json, Row

pub data Summary is Row {
  id: MeetingId,
  starts_at: Moment,
  minutes: Minutes,
  state: State,
  combined_into: MeetingId?,
}

pub Summary is Json { writes_null = true }

data Filter is http.Query { state: State? = none }

fn list_meetings(_: Member, edit tx: Tx, filter: Filter, paging: Paging) -> Page<Summary> {
  var rows = access.meetings()
  if filter.state is some(state) { rows = rows.where("state = {state}") }
  tx.page<Summary>(rows, "starts_at, id", paging.page())
}

data NewMeeting is Json { starts_at: Time, minutes: Minutes }
data Added is Json { id: MeetingId, moves: List<Move> }

fn add_meeting(officer: Officer, edit tx: Tx, new: NewMeeting) -> Created<Added> {
  claim if succeeds { plan_store.ends_by_refiling(result.value.moves) }

  if new.starts_at <= plan_store.now(edit tx) {
    fail error.conflict("a new meeting has to be in the future", code: "not_upcoming")
  }

  id = tx.execute_one<MeetingId>("""
    insert into {officer.meetings()} (starts_at, minutes) values ({new.starts_at}, {new.minutes})
    on conflict do nothing returning id
    """)
    else fail overlap()
  quotas.check(
    tx.one<Int>("select count(*) from {access.meetings()} where state = 'planned'"),
    quotas.planned_meetings,
    "too many meetings are planned",
  )
  Created(Added { id, moves: plan_store.refile(edit tx, :meeting_added) })
}

pub fn find(edit tx: Tx, id: MeetingId) -> Summary {
  error.found(tx.find<Summary>(access.meetings(), id))
}

fn find_planned(edit tx: Tx, id: MeetingId) -> Summary {
  meeting = find(edit tx, id)
  if meeting.state is not :planned {
    fail error.conflict("the meeting has been called off or minuted", code: "not_planned")
  }

  meeting
}

fn find_upcoming(edit tx: Tx, id: MeetingId) -> Summary {
  meeting = find_planned(edit tx, id)
  if meeting.starts_at <= plan_store.now(edit tx) {
    fail error.conflict("the meeting has begun", code: "not_upcoming")
  }

  meeting
}

data NewLength is Json { minutes: Minutes }

fn change_length(officer: Officer, edit tx: Tx, id: MeetingId, new: NewLength) -> Refiled {
  claim if succeeds { plan_store.ends_by_refiling(result.moves) }

  set_length(officer, edit tx, find_upcoming(edit tx, id), new.minutes)
  Refiled { moves: plan_store.refile(edit tx, :length_changed) }
}

fn set_length(officer: Officer, edit tx: Tx, meeting: Summary, minutes: Minutes) {
  overlapped = tx.one<MeetingId>("""
    select id from {access.meetings()}
    where state in ('planned', 'held') and starts_at > {meeting.starts_at}
      and starts_at - {1m * minutes}::interval < {meeting.starts_at}
    limit 1
    """)
  if overlapped is not none { fail overlap() }
  tx.save(officer.meetings(), meeting, Summary { ..meeting, minutes })
}

fn overlap() -> error.Error {
  error.conflict("it would overlap another meeting", code: "overlap")
}

// A meeting can be canceled after its start too, as when too few members came.
fn cancel(officer: Officer, edit tx: Tx, id: MeetingId, _: NoBody) -> Refiled {
  claim if succeeds { plan_store.ends_by_refiling(result.moves) }

  meeting = find_planned(edit tx, id)
  tx.save(officer.meetings(), meeting, Summary { ..meeting, state: :canceled })
  Refiled { moves: plan_store.refile(edit tx, :meeting_canceled) }
}

// `minutes` is the joint meeting's new length, if it's to have one.
data Combination is Json { into: MeetingId, minutes: Minutes? = none }

fn combine(officer: Officer, edit tx: Tx, id: MeetingId, asked: Combination) -> Refiled {
  claim if succeeds { plan_store.ends_by_refiling(result.moves) }

  meeting = find_planned(edit tx, id)
  if asked.into == id {
    fail error.with_field(error.bad_request("a meeting can't be combined with itself"), "into")
  }

  joint = find_upcoming(edit tx, asked.into)
  tx.save(officer.meetings(), meeting, Summary {
    ..meeting,
    state: :combined,
    combined_into: joint.id,
  })

  if asked.minutes is some(minutes) { set_length(officer, edit tx, joint, minutes) }
  Refiled {
    moves: plan_store.move_and_refile(
      edit tx,
      :meetings_combined,
      plan => plan.combine(id, joint.id),
    ),
  }
}

pub fn mark_held(officer: Officer, edit tx: Tx, id: MeetingId) -> Summary {
  meeting = find_planned(edit tx, id)
  if meeting.starts_at > plan_store.now(edit tx) {
    fail error.conflict("the meeting hasn't begun", code: "not_begun")
  }

  held = Summary { ..meeting, state: :held }
  tx.save(officer.meetings(), meeting, held)
  held
}
