import json
import keys
import tasks
import server/scenarios { TestClient, wait }
import ./scenes { Committee, blamed, item_body, refusal, skip, with_committee }

with scenarios
with Keys, keys.KeyChecks = scenes.fake_keys()

const oil_hinges: Str = `{"text":"Oil the hinges","owner_id":3,"due_on":"2027-03-08"}`

test "an open action is carried along with its item" {
  with_committee(committee => {
    for on in [2, 9] { _ = committee.add_meeting(on) }
    _ = committee.add_item(item_body(committee.add_topic("Doors"), 10))
    (chair, nurse) = (committee.chair, committee.nurse)
    for _ in 0..2 { _ = chair.post("/items/1/actions", oil_hinges) }
    expect nurse.patch("/actions/1", `{"is_done":true}`).status() == 204

    _ = chair.post("/meetings/1/cancel", "")
    carried = nurse.get("/meetings/2").json_at("agenda.0.open_actions")
    expect carried == nurse.get("/actions?owner_id=3&is_done=false").json_at("items")
    expect nurse.get("/meetings/2").int_at("agenda.0.open_actions.0.id") == 2
    _ = chair.post("/meetings/2/cancel", "")
    expect chair.get("/unplaced").json_at("items.0.open_actions") == carried
  })
}

test "an action that outlives its item comes up at the next meeting, until it's done" {
  with_committee(committee => {
    for on in [1, 9, 16] { _ = committee.add_meeting(on) }
    _ = committee.add_item(item_body(committee.add_topic("Doors"), 10))
    chair = committee.chair
    _ = chair.post("/items/1/actions", oil_hinges)
    _ = chair.post("/items/1/withdraw", "")

    for (passed, expected) in [(0m, [1, 0, 0]), (90m, [1, 0, 0]), (30m, [0, 1, 0])] {
      wait(passed)
      for at, count in expected {
        expect chair.get("/meetings/{at + 1}").int_at("matters_arising.size") == count
      }
    }

    _ = chair.post("/meetings/2/cancel", "")
    expect chair.get("/meetings/3").int_at("matters_arising.size") == 1
    expect chair.get("/unplaced").int_at("matters_arising.size") == 0
    _ = chair.post("/meetings/3/cancel", "")
    expect chair.get("/unplaced").int_at("matters_arising.size") == 1
    _ = chair.patch("/actions/1", `{"is_done":true}`)
    expect chair.get("/unplaced").int_at("matters_arising.size") == 0
  })
}

test "a member can only tick off their own actions" {
  with_committee(committee => {
    _ = committee.add_item(item_body(committee.add_topic("Doors"), 10))
    chair = committee.chair
    expect chair.post("/items/1/actions", `{"text":"Ask","owner_id":9}`).status() == 400
    expect chair.post("/items/1/actions", `{"text":"Ask","owner_id":2}`).status() == 201
    expect committee.nurse.patch("/actions/1", `{"is_done":true}`).status() == 403
    for due_on in ["0000-01-01", "2027-02-30"] {
      body = "\{\"text\":\"Ask\",\"owner_id\":2,\"due_on\":\"{due_on}\"}"
      expect blamed(chair.post("/items/1/actions", body)) == "400 due_on"
    }

    expect chair.delete("/actions/1").status() == 204
    expect chair.get("/actions?item_id=1").int_at("items.size") == 0
  })
}

// ## Another owner, or another date

// Item 1 is on the first of two meetings, and has action 1. That's Max's, and is due on 2040-03-01.
// Max is member 4, and the nurse is Nia, member 3.
fn with_action(scene: fn(Committee, TestClient)) {
  with_committee(committee => {
    max = scenes.join("Max", "member")
    for on in [2, 9] { _ = committee.add_meeting(on) }
    _ = committee.add_item(item_body(committee.add_topic("Doors"), 10))
    action = `{"text":"Oil the hinges","owner_id":4,"due_on":"2040-03-01"}`
    expect committee.secretary.post("/items/1/actions", action).status() == 201
    scene(committee, max)
  })
}

// A list that has only that action.
fn listed(owner_id: Int, due_on: Str?, is_done: Bool = false) -> Text {
  `[{"id":1,"item_id":1,"text":"Oil the hinges",`
    + "\"owner_id\":{owner_id},\"due_on\":{due_on.map(on => json.quote(on)) else "null"},"
    + "\"is_done\":{is_done},\"meeting_id\":null}]"
}

fn Committee.actions(self) -> Text { @nurse.get("/actions").json_at("items") }

test "an action that's handed over is the same action, and only its new owner ticks it off" {
  with_action((committee, max) => {
    expect committee.secretary.patch("/actions/1", `{"owner_id":3}`).status() == 204
    expect committee.actions() == listed(3, "2040-03-01")
    expect max.get("/actions?owner_id=4").json_at("items") == "[]"
    expect max.patch("/actions/1", `{"is_done":true}`).status() == 403
    expect committee.nurse.patch("/actions/1", `{"is_done":true}`).status() == 204
    expect max.patch("/actions/1", `{"is_done":false}`).status() == 403
    expect committee.actions() == listed(3, "2040-03-01", is_done: true)
  })
}

test "an action's date is changed or removed, and what's left out stays" {
  with_action((committee, max) => {
    chair = committee.chair
    history = chair.get("/topics/1/history").body
    expect chair.patch("/actions/1", `{"due_on":"2040-05-01"}`).status() == 204
    expect max.get("/items/1").json_at("open_actions") == listed(4, "2040-05-01")
    expect max.get("/meetings/1").json_at("agenda.0.open_actions") == listed(4, "2040-05-01")
    expect max.patch("/actions/1", `{}`).status() == 204
    expect committee.actions() == listed(4, "2040-05-01")

    for body in [`{"due_on":null}`, `{}`] {
      expect chair.patch("/actions/1", body).status() == 204
      expect committee.actions() == listed(4, none)
    }

    expect chair.get("/topics/1/history").body == history
  })
}

test "an action can be given to a member whose token is revoked" {
  with_action((committee, _) => {
    _ = scenes.admin().delete("/members/1/token")
    expect committee.chair.patch("/actions/1", `{"owner_id":1}`).status() == 204
    expect committee.actions() == listed(1, "2040-03-01")
    expect committee.chair.post("/items/1/actions", `{"text":"Ask","owner_id":1}`).status() == 201
  })
}

test "only an officer may send an owner or a date, whatever its value" {
  with_action((committee, max) => {
    for body in [
      `{"owner_id":3}`,
      `{"owner_id":4}`,
      `{"due_on":null}`,
      `{"is_done":true,"due_on":"2040-05-01"}`,
      `{"due_on":"2040-03-01"}`,
      `{"owner_id":99}`,
      `{"owner_id":null}`,
      `{"due_on":"2040-02-30"}`,
      `{"owner\u005fid":null}`,
    ] {
      expect max.patch("/actions/1", body).status() == 403
      expect committee.nurse.patch("/actions/1", body).status() == 403
      expect max.patch("/actions/1?preview=true", body).status() == 403
    }

    for body in [`{"is_done":true}`, "", "\{"] {
      expect blamed(max.patch("/actions/1?preview=true", body)) == "400 preview"
    }

    expect committee.nurse.patch("/actions/1", `{}`).status() == 403
    expect committee.actions() == listed(4, "2040-03-01")
  })
}

test "a change to an action is looked at as a repeat, and for its path, before its role and query" {
  with_action((committee, _) => {
    chair = committee.chair.with_header("idempotency-key", "hand it over")
    expect chair.patch("/actions/1", `{"owner_id":3}`).status() == 204
    expect scenes.admin().put("/members/2/role", `{"role":"member"}`).status() == 204

    expect chair.patch("/actions/1", `{"owner_id":3}`).status() == 204
    expect refusal(chair.patch("/actions/1?x=1", `{"owner_id":3}`)) == "409 key_reused"
    expect committee.nurse.patch("/actions/one?x=1", `{"owner_id":3}`).status() == 404
  })
}

test "an owner and a date are checked as for a new action, before whether it's done" {
  with_action((committee, _) => {
    secretary = committee.secretary
    for is_done in [true, false] {
      expect secretary.patch("/actions/1", "\{\"is_done\":{is_done}}").status() == 204
      for (body, field) in [
        (`{"is_done":true,"owner_id":99}`, "owner_id"),
        (`{"is_done":false,"owner_id":99}`, "owner_id"),
        (`{"owner_id":null}`, "owner_id"),
        (`{"owner_id":9223372036854775807}`, "owner_id"),
        (`{"owner_id":3,"due_on":"2040-02-30"}`, "due_on"),
        (`{"due_on":"0000-01-01"}`, "due_on"),
        (`{"due_on":""}`, "due_on"),
        (`{"is_done":null}`, "is_done"),
        (`{"text":"Other"}`, "text"),
      ] {
        expect blamed(secretary.patch("/actions/1", body)) == "400 {field}"
        expect committee.actions() == listed(4, "2040-03-01", is_done)
      }
    }

    for body in ["", "null", "[]", "\{"] {
      expect secretary.patch("/actions/1", body).status() == 400
    }

    for due_on in ["2001-02-03", "0001-01-01", "9999-12-31"] {
      body = json.object().put("due_on", due_on).finish()
      expect secretary.patch("/actions/1", body).status() == 204
      expect committee.actions() == listed(4, due_on)
    }

    expect secretary.patch("/actions/2", `{"owner_id":3}`).status() == 404
  })
}

test "an action that's done is only changed by a request that reopens it" {
  with_action((committee, max) => {
    secretary = committee.secretary
    expect max.patch("/actions/1", `{"is_done":true}`).status() == 204
    for body in [
      `{"owner_id":3}`,
      `{"owner_id":4}`,
      `{"due_on":null}`,
      `{"owner_id":3,"is_done":true}`,
    ] {
      expect refusal(secretary.patch("/actions/1", body)) == "409 action_done"
      expect max.patch("/actions/1", body).status() == 403
    }

    expect secretary.patch("/actions/1", `{}`).status() == 204
    expect committee.actions() == listed(4, "2040-03-01", is_done: true)

    expect secretary.patch("/actions/1", `{"owner_id":3,"is_done":false}`).status() == 204
    expect committee.actions() == listed(3, "2040-03-01")
    expect secretary.patch("/actions/1", `{"owner_id":4,"is_done":true}`).status() == 204
    expect committee.actions() == listed(4, "2040-03-01", is_done: true)
  })
}

test "an action has its new owner and date wherever it goes, and after a restart" {
  with_action((committee, max) => {
    secretary = committee.secretary
    _ = secretary.patch("/actions/1", `{"owner_id":3}`)
    _ = secretary.post("/meetings/1/cancel", "")
    expect committee.agenda(2) == [1]
    expect max.get("/meetings/2").json_at("agenda.0.open_actions") == listed(3, "2040-03-01")

    _ = secretary.post("/items/1/withdraw", "")
    expect secretary.patch("/actions/1", `{"owner_id":4,"due_on":"2040-06-01"}`).status() == 204
    expect max.get("/meetings/2").json_at("matters_arising") == listed(4, "2040-06-01")
    skip(1m)
    expect max.get("/meetings/2").json_at("matters_arising") == listed(4, "2040-06-01")
  })
}

test "of a handover and its old owner's tick at once, only one succeeds" {
  with_action((committee, max) => {
    first = each(0, 1)
    statuses = tasks.map_index(2, at => if at == first {
      committee.secretary.patch("/actions/1", `{"owner_id":3}`).status()
    } else {
      max.patch("/actions/1", `{"is_done":true}`).status()
    })

    outcome = (statuses[first], statuses[1 - first], committee.actions())
    expect outcome == (204, 403, listed(3, "2040-03-01"))
      or outcome == (409, 204, listed(4, "2040-03-01", is_done: true))
  })
}

test "when one officer changes the owner and the other the date at once, both are kept" {
  with_action((committee, _) => {
    statuses = tasks.map_index(2, at => match at {
      0 => committee.secretary.patch("/actions/1", `{"owner_id":3}`).status()
      else => committee.chair.patch("/actions/1", `{"due_on":null}`).status()
    })

    expect statuses == [204, 204] and committee.actions() == listed(3, none)
  })
}
