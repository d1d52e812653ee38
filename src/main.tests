// Tests of the whole server against the rules in NOTES.md.
import keys
import tasks
import server/scenarios { wait }
import ./audit
import ./scenes { Committee, away, item_body, minutes_body, with_business, with_committee }
import ./sequences { Step, run_steps }

with scenarios
with Keys, keys.KeyChecks = scenes.fake_keys()

// ## Any sequence of requests

type Steps = List<Step> where it.size <= 14

test "the rules hold after any requests" (steps: Steps) {
  set_time_limit(10m)
  run_steps(steps)
}

// Random steps seldom get as far as a draft, so this starts from one.
test "the rules hold after any requests that follow draft minutes" (steps: Steps) {
  set_time_limit(10m)
  start: List<Step> = [
    :begin_next_meeting,
    :write_minutes(1, :even, :carried_over),
    :agree_action(1, 1, 2),
  ]
  run_steps(start + steps)
}

// Random steps seldom get as far as an approval, so this starts from one.
test "the rules hold after any requests that follow approved minutes" (steps: Steps) {
  set_time_limit(10m)
  start: List<Step> = [
    :pass_days,
    :write_minutes(1, :even, :carried_over),
    :agree_action(1, 2, 3),
    :approve(1),
  ]
  run_steps(start + steps)
}

// Random steps seldom leave an item that's due waiting behind others, as this start does.
test "the rules hold when room is made after any requests" (steps: Steps) {
  set_time_limit(10m)
  start: List<Step> = [:add_item(1, 3, 2, none, 4), :add_item(2, 4, 3, 6, 9), :cancel(3)]
  run_steps(start + steps + [:make_room(none, none)])
}

type FewSteps = List<Step> where it.size <= 3

// Random steps seldom leave a joint meeting's item waiting for one that can't join it. Here item 3
// waits for item 1, and leaves time for item 2, but not for item 7.
test "the rules hold when a joint meeting has room for only some of the combined items" (
  steps: FewSteps,
) {
  set_time_limit(10m)
  start: List<Step> = [
    :lengthen(1, 1),
    :set_deadline(1, 9),
    :resize(1, 7),
    :add_item(1, 4, 2, none, none),
    :move(2, 1),
    :move(3, 4),
    :resize(2, 8),
    :resize(3, 8),
  ]
  run_steps(start + steps + [:combine(1, 4, 5)])
}

data Correction {
  meanwhile: Step,
  is_merged: Bool,
  finished: sequences.Finished,
  others: sequences.Others,
}

type Corrections = List<Correction> where it.size <= 4

// Random steps seldom correct a draft more than once, with other things happening in between.
test "the rules hold after any corrections to a draft, and its approval" (
  corrections: Corrections,
) {
  set_time_limit(10m)
  var steps: List<Step> = [:begin_next_meeting, :write_minutes(1, :even, :carried_over)]
  for Correction { meanwhile, is_merged, finished, others } in corrections {
    steps.push(meanwhile)
    if is_merged { steps.push(:merge(2, 1)) }
    steps.push(:write_minutes(1, finished, others))
  }

  run_steps(steps + [:approve(1)])
}

type Edits = List<sequences.Edit> where it.size <= 5

// Random steps seldom change one action twice. Action 7 is in the minutes, and action 1 isn't.
test "the rules hold after any changes to an action, before and after its minutes are approved" (
  in_draft: Edits,
  afterward: Edits,
) {
  set_time_limit(10m)
  var steps: List<Step> = [
    :pass_days,
    :write_minutes(1, :even, :carried_over),
    :agree_action(1, 2, 3),
  ]
  for asked in in_draft { steps += [:edit_action(7, asked), :edit_action(1, asked)] }
  steps.push(:approve(1))
  for asked in afterward { steps.push(:edit_action(7, asked)) }
  run_steps(steps)
}

test "the rules hold whatever the secretary sends of an action that the chair has changed" {
  set_time_limit(10m)
  owner_id: Int? = each(none, 2, 3)
  due_on: Int?? = each(none, some(none), some(some(9)))
  run_steps([
    :pass_days,
    :write_minutes(1, :even, :carried_over),
    :agree_action(1, 2, 3),
    :edit_action(7, sequences.Edit {
      caller_id: 2,
      is_done: none,
      owner_id: 2,
      due_on: some(some(9)),
    }),
    :edit_action(7, sequences.Edit { caller_id: 1, is_done: none, owner_id, due_on }),
  ])
}

// ## Requests at the same time, and failures

// Two items of 30 minutes fill the first of these, and each of the others has time for one.
const three_meetings = [(1, 60), (9, 30), (16, 30)]

test "when two items are moved to the last free time at once, only one gets it" {
  with_business(three_meetings, items: [30, 30], committee => {
    statuses = tasks.map_index(2, at => {
      committee.chair.post("/items/{at + 1}/move", `{"meeting_id":2}`).status()
    })

    expect statuses.sorted() == [200, 409] and committee.agenda(2).size == 1
  })
}

test "cancellations, an absence and a new item at once leave the rules intact" {
  with_business(three_meetings, items: [30, 30], committee => {
    replies = tasks.map_index(4, at => match at {
      0 => committee.chair.post("/meetings/1/cancel", "")
      1 => committee.secretary.post("/meetings/2/cancel", "")
      2 => committee.nurse.post("/members/3/absences", away(15, 17))
      else => committee.secretary.post("/items", item_body(1, 30, presenter: 2).finish())
    })

    expect replies.map(reply => reply.status()) == [200, 200, 201, 201]
    added = replies[3].int_at("id")
    audit.look(committee).check([1, 2, added], Map())
    expect committee.agenda(3) == [added] and committee.unplaced() == [1, 2]
  })
}

test "of an approval and a correction at once, only one succeeds" {
  with_business(three_meetings, items: [30, 30], committee => {
    wait(2h)
    (secretary, path) = (committee.secretary, "/meetings/1/minutes")
    _ = secretary.put(path, minutes_body([(1, "finished"), (2, "finished")]))
    statuses = tasks.map_index(2, at => match at {
      0 => committee.chair.post("{path}/approve", `{"revision":1}`).status()
      else => secretary.put(path, minutes_body([(1, "finished"), (2, "not_reached")])).status()
    })

    expect statuses == [204, 409] or statuses == [409, 200]
    outcome = secretary.get(path).text_at("entries.1.outcome")
    expect (outcome == "finished") == (statuses[0] == 204)
  })
}

test "whatever fails, a cancellation happens wholly or not at all, and a retry finishes it" {
  set_time_limit(5m)
  with_business(three_meetings, items: [30, 30], committee => {
    chair = committee.chair.with_header("idempotency-key", "cancel the first")
    _ = simulate(() => chair.post("/meetings/1/cancel", ""))

    // A write goes on after its client is cut off, and could commit between two of the reads below.
    wait(1m)
    audit.look(committee).check([1, 2], Map())

    expect scenes.moves(chair.post("/meetings/1/cancel", "")) == ["1:1>2", "2:1>3"]
    expect chair.get("/topics/1/history").int_at("items.size") == 6
  })
}

// ## Roles

test "only the committee reads its business" {
  with_business(three_meetings, items: [30, 30], committee => {
    wait(2h)
    _ = committee.secretary.put("/meetings/1/minutes", minutes_body([
      (1, "finished"),
      (2, "finished"),
    ]))
    for path in [
      "/meetings", "/meetings/1", "/meetings/1/minutes", "/unplaced", "/items/1", "/topics",
      "/topics/1/items", "/topics/1/history", "/actions", "/absences",
    ] {
      expect committee.nurse.get(path).status() == 200
      expect scenes.admin().get(path).status() == 403
      expect scenarios.anonymous().get(path).status() == 401
    }
  })
}
