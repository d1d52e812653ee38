import keys
import server/scenarios
import ./scenes { item_body, with_committee }

with scenarios
with Keys, keys.KeyChecks = scenes.fake_keys()

test "a paper goes with its item to the next meeting" {
  with_committee(committee => {
    for on in [2, 9] { _ = committee.add_meeting(on) }
    _ = committee.add_item(item_body(committee.add_topic("Doors"), 10))
    (secretary, paper) = (committee.secretary, `{"title":"Survey","url":"https://example.org/s"}`)
    expect secretary.post("/items/1/papers", paper).status() == 201
    expect secretary.post("/items/2/papers", paper).status() == 404
    expect secretary.post("/items/1/papers", `{"title":"X","url":"javascript:x()"}`).status() == 400

    _ = committee.chair.post("/meetings/1/cancel", "")
    expect committee.nurse.get("/meetings/2").text_at("agenda.0.papers.0.title") == "Survey"
    expect secretary.delete("/papers/1").status() == 204
    expect committee.nurse.get("/meetings/2").int_at("agenda.0.papers.size") == 0
  })
}
