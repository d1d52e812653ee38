import keys
import server/scenarios
import ./scenes { with_committee }

with scenarios
with Keys, keys.KeyChecks = scenes.fake_keys()

test "officers add and rename topics" {
  with_committee(committee => {
    id = committee.add_topic("Doors")
    expect committee.chair.patch("/topics/{id}", `{"title":"Door closers"}`).status() == 204
    expect committee.chair.patch("/topics/99", `{"title":"Bins"}`).status() == 404
    expect committee.nurse.post("/topics", `{"title":"Bins"}`).status() == 403
    expect committee.nurse.get("/topics").text_at("items.0.title") == "Door closers"
  })
}
