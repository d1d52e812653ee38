// No write is carried out with part of its query or body ignored.
import keys
import server/scenarios
import ./audit
import ./scenes { blamed, item_body, march, moves, with_committee }

with scenarios
with Keys, keys.KeyChecks = scenes.fake_keys()

test "a preview that's asked for in the query doesn't make room" {
  with_committee(committee => {
    (_, topic) = (committee.add_meeting(2), committee.add_topic("Doors"))
    _ = committee.add_item(item_body(topic, 60))
    _ = committee.add_item(item_body(topic, 60).put("deadline", march(5)))
    (chair, path) = (committee.chair, "/unplaced/make-room")
    history = chair.get("/topics/1/history").body
    for body in ["", `{}`] {
      expect blamed(chair.post("{path}?preview=true", body)) == "400 preview"
    }

    expect moves(chair.post(path, `{"preview":true}`)) == ["1:1>-", "2:->1"]
    expect committee.agenda(1) == [1] and chair.get("/topics/1/history").body == history
  })
}

test "a preview of a request that has none is refused, and changes nothing" {
  with_committee(committee => {
    for on in [2, 12] { _ = committee.add_meeting(on) }
    _ = committee.add_item(item_body(committee.add_topic("Doors"), 20))
    (chair, preview) = (committee.chair, `{"preview":true}`)
    _ = chair.post("/items/1/papers", `{"title":"Survey","url":"https://example.org/s"}`)
    before = audit.look(committee)
    for (method, path, body, field) in [
      ("POST", "/meetings/1/cancel", preview, "preview"),
      ("POST", "/meetings/1/cancel?preview=true", "", "preview"),
      ("POST", "/items/1/withdraw", preview, "preview"),
      ("POST", "/items/1/withdraw?preview=true", "", "preview"),
      ("DELETE", "/papers/1", preview, "preview"),
      ("DELETE", "/papers/1?preview=true", "", "preview"),
      ("POST", "/meetings/1/combine?dry_run=1", `{"into":2}`, "dry_run"),
    ] {
      expect blamed(chair.call(method, path, body)) == "400 {field}"
      expect committee.nurse.call(method, path, body).status() == 403
    }

    expect audit.look(committee) == before
    expect moves(chair.post("/meetings/1/cancel", `{}`)) == ["1:1>2"]
    expect chair.get("/meetings?preview=true").status() == 200
  })
}
