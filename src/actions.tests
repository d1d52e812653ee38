import keys
import server/scenarios { wait }
import ./scenes { item_body, with_committee }

with scenarios
with Keys, keys.KeyChecks = scenes.fake_keys()

const oil_hinges: Str = `{"text":"Oil the hinges","owner_id":3,"due_on":"2027-03-08"}`

test "an open action is carried along with its item" {
  with_committee(committee => {
    for on in [2, 9] { _ = committee.add_meeting(on) }
    _ = committee.add_item(item_body(committee.add_topic("Doors"), 10))
    (chair, nurse) = (committee.chair, committee.nurse)
    for _ in 0..2 { _ = chair.post("/items/1/actions", oil_hinges) }
    expect nurse.patch("/actions/1", `{"is_done":true}`).status() == 204

    _ = chair.post("/meetings/1/cancel", "")
    carried = nurse.get("/meetings/2").json_at("agenda.0.open_actions")
    expect carried == nurse.get("/actions?owner_id=3&is_done=false").json_at("items")
    expect nurse.get("/meetings/2").int_at("agenda.0.open_actions.0.id") == 2
    _ = chair.post("/meetings/2/cancel", "")
    expect chair.get("/unplaced").json_at("items.0.open_actions") == carried
  })
}

test "an action that outlives its item comes up at the next meeting, until it's done" {
  with_committee(committee => {
    for on in [1, 9, 16] { _ = committee.add_meeting(on) }
    _ = committee.add_item(item_body(committee.add_topic("Doors"), 10))
    chair = committee.chair
    _ = chair.post("/items/1/actions", oil_hinges)
    _ = chair.post("/items/1/withdraw", "")

    for (passed, expected) in [(0m, [1, 0, 0]), (90m, [1, 0, 0]), (30m, [0, 1, 0])] {
      wait(passed)
      for at, count in expected {
        expect chair.get("/meetings/{at + 1}").int_at("matters_arising.size") == count
      }
    }

    _ = chair.post("/meetings/2/cancel", "")
    expect chair.get("/meetings/3").int_at("matters_arising.size") == 1
    expect chair.get("/unplaced").int_at("matters_arising.size") == 0
    _ = chair.post("/meetings/3/cancel", "")
    expect chair.get("/unplaced").int_at("matters_arising.size") == 1
    _ = chair.patch("/actions/1", `{"is_done":true}`)
    expect chair.get("/unplaced").int_at("matters_arising.size") == 0
  })
}

test "a member can only tick off their own actions" {
  with_committee(committee => {
    _ = committee.add_item(item_body(committee.add_topic("Doors"), 10))
    chair = committee.chair
    expect chair.post("/items/1/actions", `{"text":"Ask","owner_id":9}`).status() == 400
    expect chair.post("/items/1/actions", `{"text":"Ask","owner_id":2}`).status() == 201
    expect committee.nurse.patch("/actions/1", `{"is_done":true}`).status() == 403
    for due_on in ["0000-01-01", "2027-02-30"] {
      body = "\{\"text\":\"Ask\",\"owner_id\":2,\"due_on\":\"{due_on}\"}"
      expect chair.post("/items/1/actions", body).status() == 400
    }

    expect chair.delete("/actions/1").status() == 204
    expect chair.get("/actions?item_id=1").int_at("items.size") == 0
  })
}
