import json
import keys
import tasks
import server/scenarios { Reply, wait }
import ./ledger
import ./scenes {
  Committee, away, blamed, item_body, march, minutes_body, moves, refusal, skip, stored,
  with_committee,
}

with scenarios
with Keys, keys.KeyChecks = scenes.fake_keys()

// Meeting n is on day 2n, and lasts an hour. There's one topic.
fn with_meetings(count: Int, scene: fn(Committee)) {
  with_committee(committee => {
    for n in 1..=count { _ = committee.add_meeting(2 * n) }
    _ = committee.add_topic("Doors")
    scene(committee)
  })
}

fn Committee.add(
  self,
  minutes: Int = 30,
  due_by: Int? = none,
  after: [Int] = [],
  presenter: Int = 3,
) -> Int {
  deadline = due_by.map(n => march(2 * n + 1))
  @add_item(item_body(1, minutes, after, presenter).put("deadline", deadline))
}

fn Committee.make_room(self, body: Str = `{}`) -> Reply { @chair.post("/unplaced/make-room", body) }

fn Committee.cancel(self, id: Int) {
  expect @chair.post("/meetings/{id}/cancel", "").status() == 200
}

// A, B, C and D are items 1 to 4. Meeting 2 has C and D, meeting 3 has B, and A is unplaced.
fn after_cancellation(scene: fn(Committee)) {
  with_meetings(4, committee => {
    _ = committee.add(due_by: 2)
    for _ in 0..3 { _ = committee.add() }
    committee.cancel(1)
    expect committee.agenda(2) == [3, 4] and committee.agenda(3) == [2]
    expect committee.unplaced() == [1]
    scene(committee)
  })
}

fn Committee.preview(self) -> Reply { @make_room(`{"preview":true}`) }

fn expecting(preview: Reply) -> Text { "\{\"expect\":{preview.json_at("moves")}}" }

test "room is made as the preview showed, and the history says so" {
  after_cancellation(committee => {
    at_first = stored()
    preview = committee.preview()
    expect moves(preview) == ["1:->2", "4:2>3"] and preview.json_at("still_unplaced") == "[]"
    expect stored() == at_first

    reply = committee.make_room(expecting(preview))
    expect reply.status() == 200 and reply.body == preview.body
    expect committee.agenda(2) == [3, 1] and committee.agenda(3) == [2, 4]

    events = ledger.read_history(committee.nurse, 1).filter(event => event.cause == "room_made")
    expect events.map(event => (event.item_id, event.from_meeting_id, event.meeting_id))
      == [(some(1), none, some(2)), (some(4), some(2), some(3))]

    before = stored()
    expect committee.make_room().body == `{"moves":[],"still_unplaced":[]}`
    expect stored() == before
  })
}

test "a kept item doesn't give way" {
  after_cancellation(committee => {
    before = stored()
    expect committee.make_room(`{"keep":[3,4]}`).body == `{"moves":[],"still_unplaced":[1]}`
    expect stored() == before

    expect moves(committee.make_room(`{"keep":[4]}`)) == ["1:->2", "3:2>3"]
    expect committee.agenda(2) == [4, 1] and committee.agenda(3) == [2, 3]
  })
}

test "a preview goes stale when the moves would be others" {
  after_cancellation(committee => {
    preview = committee.preview()
    _ = committee.add()
    before = stored()
    expect refusal(committee.make_room(expecting(preview))) == "409 stale_preview"
    expect stored() == before and committee.unplaced() == [1]
    expect moves(committee.make_room()) == ["1:->2", "4:2>4"]
  })
}

test "an item that could give way keeps its position if it still fits" {
  with_meetings(1, committee => {
    (b, c, d) = (committee.add(20), committee.add(30), committee.add(10))
    a = committee.add(due_by: 1)
    reply = committee.make_room()
    expect committee.agenda(1) == [b, d, a]
    expect moves(reply) == ["{c}:1>-", "{a}:->1"] and reply.json_at("still_unplaced") == "[]"
  })
}

test "a prerequisite comes too, unless it's kept" {
  with_meetings(3, committee => {
    (p, b) = (committee.add(40), committee.add(20))
    a = committee.add(20, due_by: 2, after: [p])
    c = committee.add(40)
    committee.cancel(1)
    expect committee.agenda(2) == [c, b] and committee.agenda(3) == [p]
    expect committee.unplaced() == [a]

    expect committee.make_room(`{"keep":[1]}`).body == `{"moves":[],"still_unplaced":[3]}`
    expect committee.make_room().status() == 200
    expect committee.agenda(2) == [p, a] and committee.agenda(3) == [c, b]
  })
}

test "an item goes back to the latest meeting that can take it" {
  is_away = each(false, true)
  with_meetings(4, committee => {
    (b, c, d, e) = (committee.add(), committee.add(), committee.add(), committee.add())
    a = committee.add(due_by: 3, presenter: 2)
    committee.cancel(3)
    expect committee.unplaced() == [a]
    if is_away {
      expect committee.chair.post("/members/2/absences", away(4, 5)).status() == 201
    }

    expect committee.make_room().status() == 200
    expect [1, 2, 4].map(n => committee.agenda(n))
      == if is_away { [[b, a], [d, e], [c]] } else { [[b, c], [d, a], [e]] }
  })
}

test "a firm item doesn't give way to a nearer deadline" {
  names_y = each(false, true)
  with_meetings(3, committee => {
    (b, c) = (committee.add(due_by: 3), committee.add())
    d = committee.add(after: [c])
    (x, y) = (committee.add(due_by: 1), committee.add(due_by: 1))
    reply = committee.make_room(if names_y { `{"items":[5]}` } else { `{}` })

    (placed, left) = if names_y { (y, x) } else { (x, y) }
    expect committee.agenda(1) == [b, placed] and committee.agenda(2) == [c, d]
    expect committee.unplaced() == [left]
    expect moves(reply) == ["{c}:1>2", "{placed}:->1"]
    expect reply.json_at("still_unplaced") == if names_y { "[]" } else { "[5]" }
  })
}

test "a refused request for room changes nothing, and nor does one for no items" {
  after_cancellation(committee => {
    before = stored()
    for body in [`{}`, `{"preview":true}`] {
      expect committee.nurse.post("/unplaced/make-room", body).status() == 403
    }

    for body in [`{"items":[3]}`, `{"items":[1,99]}`] {
      expect blamed(committee.make_room(body)) == "400 items"
    }

    for body in [`{"keep":[1]}`, `{"keep":[3,99]}`] {
      expect blamed(committee.make_room(body)) == "400 keep"
    }

    for body in [`{"items":1}`, `{"item":[1]}`, " "] {
      expect committee.make_room(body).status() == 400
    }

    expect committee.make_room(`{"items":[]}`).body == `{"moves":[],"still_unplaced":[]}`
    expect stored() == before
  })
}

test "neither list takes an item that awaits its minutes, or is finished or withdrawn" {
  with_meetings(1, committee => {
    _ = committee.add(due_by: 5)
    _ = committee.add(90, due_by: 5)
    _ = committee.add(90)
    expect committee.chair.post("/items/2/withdraw", "").status() == 200
    skip(2 * 24h)
    for is_finished in [false, true] {
      if is_finished {
        body = minutes_body([(1, "finished")])
        expect committee.secretary.put("/meetings/1/minutes", body).status() == 200
      }

      for field in ["items", "keep"] {
        for id in 1..=3 {
          expect blamed(committee.make_room(json.object().put(field, [id]).finish()))
            == "400 {field}"
        }
      }

      expect committee.make_room().body == `{"moves":[],"still_unplaced":[]}`
    }
  })
}

test "the order of the ids doesn't matter, and nor do repeats" {
  with_meetings(1, committee => {
    for _ in 0..2 { _ = committee.add() }
    for due_by in [2, 2, 1, 0] { _ = committee.add(due_by: due_by) }
    reply = committee.make_room(`{"items":[6,4,5,3,4,5],"keep":[2,2]}`)
    expect committee.agenda(1) == [2, 5] and reply.json_at("still_unplaced") == "[3,4,6]"
  })
}

test "a request with no body asks for every item that's due" {
  after_cancellation(committee => { expect moves(committee.make_room("")) == ["1:->2", "4:2>3"] })
}

test "the expected moves may be in any order, but there can't be more or fewer" {
  is_preview = each(false, true)
  after_cancellation(committee => {
    a = `{"item_id":1,"from_meeting_id":null,"to_meeting_id":2}`
    d = `{"item_id":4,"from_meeting_id":2,"to_meeting_id":3}`
    from_elsewhere = `{"item_id":4,"from_meeting_id":4,"to_meeting_id":3}`
    for listed in ["", a, "{a},{d},{d}", "{a},{from_elsewhere}"] {
      reply = committee.make_room("\{\"preview\":{is_preview},\"expect\":[{listed}]}")
      expect refusal(reply) == "409 stale_preview"
    }

    reply = committee.make_room("\{\"preview\":{is_preview},\"expect\":[{d},{a}]}")
    expect moves(reply) == ["1:->2", "4:2>3"]
    expect committee.unplaced().is_empty() == not is_preview
  })
}

test "a preview that's repeated with the same key gets its first reply" {
  with_meetings(1, committee => {
    (a, d) = (committee.add(60), committee.add(60, due_by: 1))
    (path, body) = ("/unplaced/make-room", `{"preview":true}`)
    first = committee.secretary.with_header("idempotency-key", "first")
    expect moves(first.post(path, body)) == ["{a}:1>-", "{d}:->1"]

    expect committee.secretary.post("/items/{d}/withdraw", "").status() == 200
    expect moves(first.post(path, body)) == ["{a}:1>-", "{d}:->1"]
    expect moves(committee.secretary.with_header("idempotency-key", "other").post(path, body)) == []
    expect committee.agenda(1) == [a]
  })
}

// ## Requests at the same time, and failures

test "when two officers act on the same preview at once, its moves are made once" {
  after_cancellation(committee => {
    body = expecting(committee.preview())
    statuses = tasks.map_index(2, at => {
      officer = if at == 0 { committee.chair } else { committee.secretary }
      officer.post("/unplaced/make-room", body).status()
    })

    expect statuses.sorted() == [200, 409]
    expect ledger.read_history(committee.nurse, 1).count(event => event.cause == "room_made") == 2
  })
}

test "whatever fails, room is made wholly or not at all, and a retry finishes it" {
  set_time_limit(5m)
  after_cancellation(committee => {
    body = expecting(committee.preview())
    chair = committee.chair.with_header("idempotency-key", "make room")
    _ = simulate(() => chair.post("/unplaced/make-room", body))

    // A write goes on after its client is cut off, and could commit between two of the reads below.
    wait(1m)
    agendas = [2, 3].map(n => committee.agenda(n))
    expect agendas == [[3, 4], [2]] or agendas == [[3, 1], [2, 4]]

    expect moves(chair.post("/unplaced/make-room", body)) == ["1:->2", "4:2>3"]
    expect ledger.read_history(committee.nurse, 1).count(event => event.cause == "room_made") == 2
  })
}
