// Tests of the whole server against the rules in NOTES.md.
import json
import keys
import tasks
import server/scenarios { Reply, wait }
import ./audit { Seen }
import ./scenes { Committee, item_body, march, minutes_body, skip, with_committee }

with scenarios
with Keys, keys.KeyChecks = scenes.fake_keys()

// ## Any sequence of requests

type Pick = Int where 1 <= it <= 6
type Length = Int where 1 <= it <= 8  // In tens of minutes.
type Day = Int where 2 <= it <= 28

type Step =
  | add_meeting(Day, Length)
  | cancel(Pick)
  | combine(Pick, Pick)
  | resize(Pick, Length)
  | add_item(Length, Pick?, Day?)
  | depend(Pick, Pick)
  | lengthen(Pick, Length)
  | move(Pick, Pick)
  | withdraw(Pick)
  | go_away(Day)
  | come_back
  | merge(Pick, Pick)
  | pass_days
  | write_minutes(Pick)
  | approve(Pick)

type Steps = List<Step> where it.size <= 14

// What the test knows from the requests that succeeded.
data Model {
  unfinished: List<Int> = [],
  item_count: Int = 0,  // Each item has one paper and one open action.
  last_starts: Map<Int, Moment> = Map(),
  approved: Map<Int, Text> = Map(),
}

fn Model.add_item(edit self, committee: Committee, take body: json.Writer) -> Reply {
  secretary = committee.secretary
  reply = secretary.post("/items", body.finish())
  if reply.status() == 201 {
    id = reply.int_at("id")
    @unfinished.push(id)
    @item_count += 1
    _ = secretary.post("/items/{id}/papers", `{"title":"Survey","url":"https://example.org"}`)
    _ = secretary.post("/items/{id}/actions", `{"text":"Ask","owner_id":3}`)
  }

  reply
}

fn with_int(name: Str, n: Int) -> Text { json.object().put(name, n).finish() }

fn Model.take_step(edit self, committee: Committee, seen: Seen, step: Step) -> Reply? {
  (secretary, chair) = (committee.secretary, committee.chair)
  match step {
    :add_meeting(on, length) => {
      body = json.object().put("starts_at", march(on)).put("minutes", length * 10)
      secretary.post("/meetings", body.finish())
    }
    :cancel(id) => chair.post("/meetings/{id}/cancel", "")
    :combine(id, into) => chair.post("/meetings/{id}/combine", with_int("into", into))
    :resize(id, length) => chair.patch("/meetings/{id}", with_int("minutes", length * 10))
    :add_item(length, first, by_day) => {
      after = if first is some(id) { [Int(id)][..] } else { [] }
      body = item_body(1 + length % 3, length * 10, after, presenter: 2 + length % 2)
      @add_item(committee, body.put("deadline", march(by_day else 31)))
    }
    :depend(id, first) => secretary.patch("/items/{id}", "\{\"prerequisites\":[{first}]}")
    :lengthen(id, length) => secretary.patch("/items/{id}", with_int("minutes", length * 10))
    :move(id, to) => secretary.post("/items/{id}/move", with_int("meeting_id", to))
    :withdraw(id) => {
      reply = secretary.post("/items/{id}/withdraw", "")
      if reply.status() == 200 { @unfinished.retain(other => other != id) }
      reply
    }
    :go_away(on) => {
      body = json.object().put("starts_at", march(on)).put("ends_at", march(on + 3))
      committee.nurse.post("/members/3/absences", body.finish())
    }
    :come_back => committee.nurse.delete("/members/3/absences/{try seen.absences.first()?.id}")
    :merge(id, into) => chair.post("/topics/{1 + id % 3}/merge", with_int("into", 1 + into % 3))
    :pass_days => {
      skip(4 * 24h)
      none
    }
    :write_minutes(finished) => {
      meeting = try seen.meetings.first()
      outcomes = meeting.agenda.map(item => {
        (item.id, if item.id % 2 == finished % 2 { "finished" } else { "carried_over" })
      })

      reply = secretary.put("/meetings/{meeting.id}/minutes", minutes_body(outcomes))
      if reply.status() == 200 { @unfinished.retain(id => not outcomes.has((id, "finished"))) }
      reply
    }
    :approve(id) => {
      reply = chair.post("/meetings/{id}/minutes/approve", `{"revision":1}`)
      if reply.status() == 204 { @approved[id] = chair.get("/meetings/{id}/minutes").body }
      reply
    }
  }
}

// Only a move by hand or a joint meeting may take an item back in time.
fn Model.note_places(edit self, seen: Seen, may_go_back: Bool) {
  for meeting in seen.meetings {
    for item in meeting.agenda {
      if @last_starts.get(item.id) is some(last) { expect may_go_back or last <= meeting.starts_at }
      @last_starts[item.id] = meeting.starts_at
    }
  }
}

// It starts with four meetings and six items, so that most steps have something to act on.
fn run_steps(steps: [Step]) {
  with_committee(committee => {
    for on in [2, 4, 9, 16] { _ = committee.add_meeting(on) }
    for title in ["Doors", "Alarms", "Bins"] { _ = committee.add_topic(title) }

    var model = Model {}
    for id in 1..=6 {
      after = if id % 3 == 0 { [id - 2][..] } else { [] }
      _ = model.add_item(committee, item_body(1 + id % 3, 20 + id % 2 * 10, after, 2 + id % 2))
    }

    var seen = audit.look(committee)
    model.note_places(seen, false)
    for step in steps {
      before = copy seen
      reply = model.take_step(committee, before, step)
      seen = audit.look(committee)
      if reply?.status() is some(status) {
        expect status < 500
        if status >= 400 { expect seen == before }
      }

      model.note_places(seen, step is :move(_, _) | :combine(_, _))
      seen.check(model.unfinished, model.last_starts)
      expect seen.listed().all(item => item.papers.size == 1 and item.open_actions.size == 1)
      expect seen.open_actions() == List.filled_by(model.item_count, at => at + 1)
      for id, body in model.approved {
        expect committee.nurse.get("/meetings/{id}/minutes").body == body
      }
    }
  })
}

test "the rules hold after any requests" (steps: Steps) {
  set_time_limit(10m)
  run_steps(steps)
}

// Random steps seldom get as far as approved minutes, so these start from some.
test "the rules hold after any requests that follow approved minutes" (steps: Steps) {
  set_time_limit(10m)
  start: List<Step> = [:pass_days, :write_minutes(2), :approve(1)]
  run_steps(start + steps)
}

// ## Requests at the same time, and failures

// Items 1 and 2 fill meeting 1. Meetings 2 and 3 each have time for one.
fn with_full_meeting(scene: fn(Committee)) {
  with_committee(committee => {
    for (on, minutes) in [(1, 60), (9, 30), (16, 30)] { _ = committee.add_meeting(on, minutes) }
    topic = committee.add_topic("Doors")
    for _ in 0..2 { _ = committee.add_item(item_body(topic, 30)) }
    scene(committee)
  })
}

test "when two items are moved to the last free time at once, only one gets it" {
  with_full_meeting(committee => {
    statuses = tasks.map_index(2, at => {
      committee.chair.post("/items/{at + 1}/move", `{"meeting_id":2}`).status()
    })

    expect statuses.sorted() == [200, 409] and committee.agenda(2).size == 1
  })
}

test "cancellations, an absence and a new item at once leave the rules intact" {
  with_full_meeting(committee => {
    away = `{"starts_at":"2027-03-16T00:00:00Z","ends_at":"2027-03-17T00:00:00Z"}`
    replies = tasks.map_index(4, at => match at {
      0 => committee.chair.post("/meetings/1/cancel", "")
      1 => committee.secretary.post("/meetings/2/cancel", "")
      2 => committee.nurse.post("/members/3/absences", away)
      else => committee.secretary.post("/items", item_body(1, 30, presenter: 2).finish())
    })

    expect replies.map(reply => reply.status()) == [200, 200, 201, 201]
    added = replies[3].int_at("id")
    audit.look(committee).check([1, 2, added], Map())
    expect committee.agenda(3) == [added] and committee.unplaced() == [1, 2]
  })
}

test "of an approval and a correction at once, only one succeeds" {
  with_full_meeting(committee => {
    wait(2h)
    (secretary, path) = (committee.secretary, "/meetings/1/minutes")
    _ = secretary.put(path, minutes_body([(1, "finished"), (2, "finished")]))
    statuses = tasks.map_index(2, at => match at {
      0 => committee.chair.post("{path}/approve", `{"revision":1}`).status()
      else => secretary.put(path, minutes_body([(1, "finished"), (2, "not_reached")])).status()
    })

    expect statuses == [204, 409] or statuses == [409, 200]
    outcome = secretary.get(path).text_at("entries.1.outcome")
    expect (outcome == "finished") == (statuses[0] == 204)
  })
}

test "whatever fails, a cancellation happens wholly or not at all, and a retry finishes it" {
  set_time_limit(5m)
  with_full_meeting(committee => {
    chair = committee.chair.with_header("idempotency-key", "cancel the first")
    _ = simulate(() => chair.post("/meetings/1/cancel", ""))

    // A write goes on after its client is cut off, and could commit between two of the reads below.
    wait(1m)
    audit.look(committee).check([1, 2], Map())

    expect scenes.moves(chair.post("/meetings/1/cancel", "")) == ["1:1>2", "2:1>3"]
    expect chair.get("/topics/1/history").int_at("items.size") == 6
  })
}

// ## Roles

test "each route that changes something refuses the roles that it isn't for" {
  with_committee(committee => {
    Committee { secretary, chair, nurse } = committee
    for (routes, refused) in [
      (officers_routes[..], [nurse][..]),
      (secretarys_routes[..], [nurse, chair][..]),
      (["POST /meetings/1/minutes/approve"][..], [nurse, secretary][..]),
    ] {
      for route in routes {
        [method, path] = route.words().list() else panic("a route is a method and a path")
        for client in refused { expect client.call(method, path, "\{}").status() == 403 }
        expect scenes.admin().call(method, path, "\{}").status() == 403
        expect scenarios.anonymous().call(method, path, "\{}").status() == 401
      }
    }
  })
}

const officers_routes = [
  "POST /meetings",
  "PATCH /meetings/1",
  "POST /meetings/1/cancel",
  "POST /meetings/1/combine",
  "POST /topics",
  "PATCH /topics/1",
  "POST /topics/1/merge",
  "POST /items",
  "PATCH /items/1",
  "POST /items/1/move",
  "POST /items/1/withdraw",
  "POST /items/1/papers",
  "DELETE /papers/1",
  "POST /items/1/actions",
  "DELETE /actions/1",
]

const secretarys_routes = [
  "PUT /meetings/1/minutes",
  "POST /meetings/1/minutes/items/1/actions",
  "DELETE /meetings/1/minutes/actions/1",
]

test "only the committee reads its business" {
  with_full_meeting(committee => {
    wait(2h)
    _ = committee.secretary.put("/meetings/1/minutes", minutes_body([
      (1, "finished"),
      (2, "finished"),
    ]))
    for path in [
      "/meetings", "/meetings/1", "/meetings/1/minutes", "/unplaced", "/items/1", "/topics",
      "/topics/1/items", "/topics/1/history", "/actions", "/absences",
    ] {
      expect committee.nurse.get(path).status() == 200
      expect scenes.admin().get(path).status() == 403
      expect scenarios.anonymous().get(path).status() == 401
    }
  })
}
