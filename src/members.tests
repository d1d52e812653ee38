import keys
import server/scenarios { anonymous }
import ./scenes { admin, with_server }

with scenarios
with Keys, keys.KeyChecks = scenes.fake_keys()

test "the administrator adds members, who need a name and a role" {
  with_server(() => {
    expect admin().post("/members", `{"name":"Ann","role":"chair"}`).int_at("id") == 1
    expect admin().post("/members", `{"name":" ","role":"chair"}`).status() == 400
    expect admin().post("/members", `{"name":"Bo","role":"admin"}`).status() == 400
    expect anonymous().post("/members", `{"name":"Bo","role":"chair"}`).status() == 401
  })
}
