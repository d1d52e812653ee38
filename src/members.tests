import keys
import server/scenarios { anonymous }
import ./scenes { admin, item_body, join, with_business, with_server, with_token }

with scenarios
with Keys, keys.KeyChecks = scenes.fake_keys()

test "the administrator adds members, who need a name and a role" {
  with_server(() => {
    expect admin().post("/members", `{"name":"Ann","role":"chair"}`).int_at("id") == 1
    expect admin().post("/members", `{"name":" ","role":"chair"}`).status() == 400
    expect admin().post("/members", `{"name":"Bo","role":"admin"}`).status() == 400
    expect anonymous().post("/members", `{"name":"Bo","role":"chair"}`).status() == 401
  })
}

test "only the administrator gives out roles and tokens" {
  with_server(() => {
    ann = join("Ann", "secretary")
    expect ann.get("/me").body == `{"id":1,"name":"Ann","role":"secretary"}`
    expect ann.post("/members", `{"name":"Bo","role":"chair"}`).status() == 403
    expect ann.put("/members/1/role", `{"role":"chair"}`).status() == 403
    expect ann.post("/members/1/token", "").status() == 403
    expect ann.delete("/members/1/token").status() == 403
    expect admin().put("/members/1/role", `{"role":"chair"}`).status() == 204
    expect admin().put("/members/2/role", `{"role":"chair"}`).status() == 404
    expect ann.get("/members").json_at("items") == `[{"id":1,"name":"Ann","role":"chair"}]`
    expect admin().get("/me").status() == 403
  })
}

test "a token stops working when it's replaced or revoked" {
  with_server(() => {
    ann = join("Ann", "member")
    again = with_token("Ann", admin().post("/members/1/token", "").text_at("token"))
    expect ann.get("/me").status() == 401 and again.get("/me").status() == 200
    expect admin().delete("/members/1/token").status() == 204
    expect again.get("/me").status() == 401
  })
}

test "a repeated request for a token makes another, and the first stops working" {
  with_server(() => {
    max = join("Max", "member")
    repeating = admin().with_header("idempotency-key", "a token for Max")
    replies = List.filled_by(2, _ => repeating.post("/members/1/token", ""))
    expect replies.map(reply => reply.status()) == [201, 201]
    expect max.get("/me").status() == 401
    expect replies.map(reply => with_token("Max", reply.text_at("token")).get("/me").status())
      == [401, 200]
  })
}

test "a member whose token is revoked keeps their items, and can be given more" {
  with_business(meetings: [(2, 60)], items: [], committee => {
    _ = join("Max", "member")
    first = committee.add_item(item_body(1, 20, presenter: 4))
    expect admin().delete("/members/4/token").status() == 204
    expect committee.agenda(1) == [first]

    second = committee.add_item(item_body(1, 20, presenter: 4))
    expect committee.agenda(1) == [first, second]
  })
}
