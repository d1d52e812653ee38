// The administrator keeps the list of the committee's members, and hands out their tokens.
import error
import json { Json }
import sql { Row }
import server/auth
import server/db { Page, Tx }
import server/http { Created, SignedIn }
import server/row
import server/verbs { Verbs }
import ./access { Admin, Member, Role }
import ./fields { MemberId, Paging, Title }
import ./writes { NoBody }

pub fn add_routes(edit router: http.Router<Text>) {
  router.query("GET /me", show_self)
  router.query("GET /members", list_members)
  router.change("POST /members", add_member)
  router.change("PUT /members/:id/role", set_role)
  router.change("DELETE /members/:id/token", revoke_token)

  // A token is never stored, so a retry can't be sent the same one. It gets a new one.
  router.change("POST /members/:id/token", replace_token, key: :ignored)
}

data Person is Json, Row { id: MemberId, name: Text, role: Role }

fn show_self(member: Member, edit tx: Tx) -> Person {
  row.required(tx.find<Person>(access.members(), member.id))
}

fn list_members(_: SignedIn<Text>, edit tx: Tx, paging: Paging) -> Page<Person> {
  tx.page<Person>(access.members(), "id", paging.page())
}

data NewMember is Json { name: Title, role: Role }
data Added is Json { id: MemberId }

fn add_member(admin: Admin, edit tx: Tx, new: NewMember) -> Created<Added> {
  id = row.required(tx.execute_one<MemberId>("""
    insert into {access.members_for_admin(admin)} (name, role) values ({new.name}, {new.role})
    returning id
    """))
  Created(Added { id })
}

data NewRole is Json { role: Role }

fn set_role(admin: Admin, edit tx: Tx, id: MemberId, new: NewRole) {
  tx.must_change("update {access.members_for_admin(admin)} set role = {new.role} where id = {id}")
}

// The member's last token stops working.
fn replace_token(admin: Admin, edit tx: Tx, id: MemberId, _: NoBody) -> http.Response {
  token = auth.new_token()
  tx.must_change(
    "update {access.members_for_admin(admin)} set token_hash = {token.hash} where id = {id}"
  )
  http.json_with_token(201, "token", token)
}

// Someone who leaves keeps their row, since the committee's records name them.
fn revoke_token(admin: Admin, edit tx: Tx, id: MemberId, _: NoBody) {
  tx.must_change("update {access.members_for_admin(admin)} set token_hash = null where id = {id}")
}

pub fn exists(edit tx: Tx, id: MemberId) -> Bool {
  tx.find<Person>(access.members(), id) is not none
}

// Fails with 400 if a request's field names nobody.
pub fn check_exists(edit tx: Tx, field: Str, id: MemberId) {
  if not exists(edit tx, id) {
    fail error.with_field(error.bad_request("there's no such member"), field)
  }
}
