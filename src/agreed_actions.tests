import keys
import tasks
import server/scenarios
import ./scenes {
  Committee, after_a_meeting, first_draft, minutes_body, refusal, with_agreed_action,
}

with scenarios
with Keys, keys.KeyChecks = scenes.fake_keys()

test "an agreed action is in the minutes, which stay the same when it's done" {
  after_a_meeting(committee => {
    (secretary, chair) = (committee.secretary, committee.chair)
    (path, action) = ("/meetings/1/minutes/items/1/actions", `{"text":"Order pads","owner_id":3}`)
    expect secretary.post(path, action).status() == 404
    _ = secretary.put("/meetings/1/minutes", minutes_body(first_draft))
    for revision in [2, 3] {
      expect secretary.post(path, action).int_at("revision") == revision
    }

    expect secretary.post("/meetings/1/minutes/items/4/actions", action).status() == 404
    expect refusal(chair.delete("/actions/2")) == "409 minuted"
    expect secretary.delete("/meetings/1/minutes/actions/2").int_at("revision") == 4
    expect chair.post("/meetings/1/minutes/approve", `{"revision":4}`).status() == 204

    approved = chair.get("/meetings/1/minutes")
    expect approved.int_at("entries.0.actions.size") == 1
    expect chair.get("/meetings/2").text_at("matters_arising.0.text") == "Order pads"
    expect committee.nurse.patch("/actions/1", `{"is_done":true}`).status() == 204
    expect refusal(secretary.post(path, action)) == "409 approved"
    expect refusal(secretary.delete("/meetings/1/minutes/actions/1")) == "409 approved"
    expect chair.get("/meetings/1/minutes").body == approved.body
  })
}

test "approved minutes stay the same when their action gets another owner and date" {
  with_agreed_action(committee => {
    _ = committee.chair.post("/meetings/1/minutes/approve", `{"revision":2}`)
    approved = committee.nurse.get("/meetings/1/minutes")
    expect approved.text_at("entries.0.actions.0.due_on") == "2040-03-01"

    officer = if each(true, false) { committee.secretary } else { committee.chair }
    expect officer.patch("/actions/1", `{"owner_id":2,"due_on":null}`).status() == 204
    expect committee.nurse.get("/meetings/2").json_at("matters_arising")
      == `[{"id":1,"item_id":1,"text":"Order pads",`
        + `"owner_id":2,"due_on":null,"is_done":false,"meeting_id":1}]`
    expect committee.nurse.patch("/actions/1", `{"is_done":true}`).status() == 403
    expect committee.nurse.get("/meetings/1/minutes").body == approved.body
  })
}

// The minutes' revision, and the owner and the date that they give that action.
fn Committee.action_in_minutes(self) -> Text {
  shown = @nurse.get("/meetings/1/minutes")
  action = "entries.0.actions.0"
  "{shown.int_at("revision")} {shown.int_at("{action}.owner_id")} {shown.json_at("{action}.due_on")}"
}

test "a draft takes the secretary's change to an action, and the chair can't approve it unseen" {
  with_agreed_action(committee => {
    (secretary, chair) = (committee.secretary, committee.chair)
    for (body, status, minuted) in [
      (`{"owner_id":2}`, 204, `3 2 "2040-03-01"`),
      (`{"owner_id":2,"due_on":"2040-03-01"}`, 204, `3 2 "2040-03-01"`),
      (`{"owner_id":99,"due_on":null}`, 400, `3 2 "2040-03-01"`),
      (`{"due_on":null,"is_done":true}`, 204, `4 2 null`),
      (`{"owner_id":3}`, 409, `4 2 null`),
      (`{"is_done":false}`, 204, `4 2 null`),
    ] {
      expect secretary.patch("/actions/1", body).status() == status
      expect committee.action_in_minutes() == minuted
    }

    approve = "/meetings/1/minutes/approve"
    expect refusal(chair.post(approve, `{"revision":2}`)) == "409 stale_revision"
    expect chair.post(approve, `{"revision":4}`).status() == 204
    expect secretary.patch("/actions/1", `{"owner_id":3}`).status() == 204
    expect committee.action_in_minutes() == `4 2 null`
  })
}

test "the chair's change to an action reaches a draft only when the secretary sends it too" {
  with_agreed_action(committee => {
    draft = committee.nurse.get("/meetings/1/minutes").body
    expect committee.chair.patch("/actions/1", `{"owner_id":1,"due_on":null}`).status() == 204
    expect committee.nurse.get("/actions").int_at("items.0.owner_id") == 1
    expect committee.secretary.patch("/actions/1", `{"is_done":false}`).status() == 204
    expect committee.nurse.get("/meetings/1/minutes").body == draft

    expect committee.secretary.patch("/actions/1", `{"owner_id":1}`).status() == 204
    expect committee.action_in_minutes() == `3 1 "2040-03-01"`
    expect committee.secretary.patch("/actions/1", `{"due_on":null}`).status() == 204
    expect committee.action_in_minutes() == `4 1 null`
  })
}

test "a draft takes only the fields of an action that the secretary sends" {
  after_a_meeting(committee => {
    (secretary, chair) = (committee.secretary, committee.chair)
    _ = scenes.join("Max", "member")
    _ = secretary.put("/meetings/1/minutes", minutes_body(first_draft))
    _ = secretary.post("/meetings/1/minutes/items/1/actions", `{"text":"Order pads","owner_id":4}`)
    expect committee.action_in_minutes() == "2 4 null"

    _ = chair.patch("/actions/1", `{"owner_id":3}`)
    _ = secretary.patch("/actions/1", `{"due_on":"2040-05-01"}`)
    expect chair.get("/actions").int_at("items.0.owner_id") == 3
    expect committee.action_in_minutes() == `3 4 "2040-05-01"`

    _ = chair.patch("/actions/1", `{"due_on":"2040-06-01"}`)
    for _ in 0..2 {
      _ = secretary.patch("/actions/1", `{"owner_id":3}`)
      expect committee.action_in_minutes() == `4 3 "2040-05-01"`
      expect chair.get("/actions").text_at("items.0.due_on") == "2040-06-01"
    }
  })
}

test "when an action is handed over as its minutes are approved, the chair approves what they read" {
  with_agreed_action(committee => {
    first = each(0, 1)
    statuses = tasks.map_index(2, at => if at == first {
      committee.chair.post("/meetings/1/minutes/approve", `{"revision":2}`).status()
    } else {
      committee.secretary.patch("/actions/1", `{"owner_id":1}`).status()
    })

    expect statuses[1 - first] == 204
    expect committee.nurse.get("/actions").int_at("items.0.owner_id") == 1
    outcome = (statuses[first], committee.action_in_minutes())
    expect outcome == (204, `2 3 "2040-03-01"`) or outcome == (409, `3 1 "2040-03-01"`)
  })
}
