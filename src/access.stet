// Who is calling, and which tables they may reach. A statement takes each table from one of these
// functions, so a handler can only write what its caller's role allows.

import error
import json { Json }
import keys
import sql { Everyone, Row, Rows, Writable }
import server/auth
import server/db { Tx }
import server/http { SignedIn, Staff }
import server/owned
import server/tables
import server/verbs
import ./fields { MeetingId, MemberId }
import ./writes

// ## Callers

pub type Role = member | secretary | chair
pub Role is Json, Row

// The library's ranks. The administrator hands out the tokens, and isn't on the committee.
const member_rank = 0
pub const admin_rank = 1

data TokenOwner is Row { id: Int }

// The administrator's token is a setting. Every other is stored, as its hash.
pub fn sign_in(request: http.SignInRequest, admin_token: keys.Key) -> auth.SignIn<Text> {
  proof = auth.verify_key("ADMIN_TOKEN", request.bearer(), admin_token) catch e {
    return auth.key_unavailable(e)
  }

  if proof is not none {
    return auth.by_proof_lookup(proof, _ => :found("admin", admin_rank))
  }

  auth.by_hash(request.bearer(), hash => {
    owner = Members.whole().find_by_token<TokenOwner>("token_hash", hash) else return :unknown
    :found("{owner.id}", member_rank)
  })
}

// Anyone on the committee, who has come to read.
pub check Member { pub id: MemberId, pub role: Role }

pub Member is verbs.Caller<Text> {
  checks = ["member"]
  may_write = false
  fn admit(take by: SignedIn<Text>, _given: (), edit tx: Tx) -> Member { member_of(by, edit tx) }
}

// What a caller who may write is admitted with.
pub data Arriving { request: http.Request }

pub check Admin {}

pub Admin is verbs.Caller<Text> {
  checks = []
  fn admit(take _by: Staff<Text>, given: Arriving, edit _tx: Tx) -> Admin {
    writes.check_no_query(given.request)
    Admin {}
  }
}

// Anyone on the committee, who has come to change something of their own.
pub check Contributor { pub id: MemberId, pub role: Role }

pub Contributor is verbs.Caller<Text> {
  checks = ["member"]
  fn admit(take by: SignedIn<Text>, given: Arriving, edit tx: Tx) -> Contributor {
    contributor = take_turn(by, edit tx)
    writes.check_no_query(given.request)
    contributor
  }
}

// Anyone on the committee, who has come to change an action. The role that they need depends on
// the body, which `admit` can't see, so `sending` finishes admitting them.
pub check ActionEditor { caller: Contributor }

pub ActionEditor is verbs.Caller<Text> {
  checks = ["member"]
  fn admit(take by: SignedIn<Text>, _given: (), edit tx: Tx) -> ActionEditor {
    ActionEditor { caller: take_turn(by, edit tx) }
  }
}

// A member may not send an owner or a date at all, so that's refused before the query is, and
// before their values are checked.
pub fn ActionEditor.sending(
  self,
  request: http.Request,
  sent: http.Later<json.Doc>,
) -> Contributor {
  body = sent.read() catch not_json {
    writes.check_no_query(request)
    fail not_json
  }

  if ["owner_id", "due_on"].any(name => body.root().get(name) is not none) {
    _ = @caller.as_officer()
  }

  writes.check_no_query(request)
  @caller
}

// The chair or the secretary.
pub check Officer { pub id: MemberId }

pub Officer is verbs.Caller<Text> {
  checks = ["member", "officer"]
  fn admit(take by: SignedIn<Text>, given: Arriving, edit tx: Tx) -> Officer {
    officer = take_turn(by, edit tx).as_officer()
    writes.check_no_query(given.request)
    officer
  }
}

pub check Secretary { pub officer: Officer }

pub Secretary is verbs.Caller<Text> {
  checks = ["member", "officer", "secretary"]
  fn admit(take by: SignedIn<Text>, given: Arriving, edit tx: Tx) -> Secretary {
    secretary =
      take_turn(by, edit tx).as_secretary() else fail error.forbidden("only the secretary may")
    writes.check_no_query(given.request)
    secretary
  }
}

pub check Chair { pub id: MemberId }

pub Chair is verbs.Caller<Text> {
  checks = ["member", "officer", "chair"]
  fn admit(take by: SignedIn<Text>, given: Arriving, edit tx: Tx) -> Chair {
    member = take_turn(by, edit tx)
    if member.role is not :chair { fail error.forbidden("only the chair may") }
    writes.check_no_query(given.request)
    Chair { id: member.id }
  }
}

fn Contributor.is_officer(self) -> Bool { @role is :chair | :secretary }

// Fails with 403 for anyone else.
pub fn Contributor.as_officer(self) -> Officer {
  claim fails == (@role is :member)

  if not @is_officer() { fail error.forbidden("only the chair or the secretary may") }
  Officer { id: @id }
}

pub fn Contributor.as_secretary(self) -> Secretary? {
  claim (result is not none) == (@role is :secretary)

  if @role is :secretary { Secretary { officer: Officer { id: @id } } } else { none }
}

type Committee {}
Committee is auth.TenantKind { name = "committee" }

// Nearly every change reads the whole plan, so they all take turns, across every copy of the
// server. Each caller who may write is admitted through here, before their handler reads anything.
fn take_turn(by: SignedIn<Text>, edit tx: Tx) -> Contributor {
  tx.lock(owned.any_tenant<Committee>("only"))
  member = member_of(by, edit tx)
  Contributor { id: member.id, role: member.role }
}

// The role is read in the request's own transaction, so a change of role applies at once.
fn member_of(by: SignedIn<Text>, edit tx: Tx) -> Member {
  if by.role != member_rank {
    fail error.forbidden("the administrator isn't on the committee")
  }

  id = MemberId(by.id.to_int() else panic("sign_in names a member by their id"))
  role = tx.one<Role>("select role from {members()} where id = {id}")
    else panic("a member's row is never deleted")
  Member { id, role }
}

// ## Tables
// The committee's business is open to all of its members, so these limit only who may write.

pub type Members {}
Members is tables.Shared { name = "member" }

pub fn members() -> Rows<Members> { Members.rows().read_only() }
pub fn members_for_admin(_: Admin) -> Writable<Members, Everyone> { Members.rows() }

pub type Meetings {}

Meetings is tables.Shared {
  name = "meeting"
  fixed = ["starts_at"]
}

pub fn meetings() -> Rows<Meetings> { Meetings.rows().read_only() }
pub fn Officer.meetings(self) -> Writable<Meetings, Everyone> { Meetings.rows() }

pub type Topics {}
Topics is tables.Shared { name = "topic" }

pub fn topics() -> Rows<Topics> { Topics.rows().read_only() }
pub fn Officer.topics(self) -> Writable<Topics, Everyone> { Topics.rows() }

pub type Items {}
Items is tables.Shared { name = "item" }

pub fn items() -> Rows<Items> { Items.rows().read_only() }
pub fn Officer.items(self) -> Writable<Items, Everyone> { Items.rows() }

// Refiling follows any caller's change. package.stet lets only plan_store.stet call this.
pub fn items_to_refile() -> Writable<Items, Everyone> { Items.rows() }

pub type Prerequisites {}
Prerequisites is tables.Shared { name = "prerequisite" }

pub fn prerequisites() -> Rows<Prerequisites> { Prerequisites.rows().read_only() }
pub fn Officer.prerequisites(self) -> Writable<Prerequisites, Everyone> { Prerequisites.rows() }

pub type Absences {}
Absences is tables.Shared { name = "absence" }

pub fn absences() -> Rows<Absences> { Absences.rows().read_only() }

// An officer may change anyone's absences, and a member only their own.
pub fn Contributor.absences_of(self, id: MemberId) -> Writable<Absences, Everyone> {
  if id != @id and not @is_officer() { fail error.forbidden("those are another member's absences") }
  Absences.rows().restrict_to("member_id = {id}")
}

pub type Papers {}

Papers is tables.Shared {
  name = "paper"
  fixed = ["item_id"]
}

pub fn papers() -> Rows<Papers> { Papers.rows().read_only() }
pub fn Officer.papers(self) -> Writable<Papers, Everyone> { Papers.rows() }

pub type Actions {}

Actions is tables.Shared {
  name = "action"
  fixed = ["item_id", "text"]
}

pub fn actions() -> Rows<Actions> { Actions.rows().read_only() }
pub fn Officer.actions(self) -> Writable<Actions, Everyone> { Actions.rows() }

// An officer may tick off or reopen anyone's action, and a member only their own. That's all that a
// member may change in one, so they get a statement and not the rows.
pub fn Contributor.ticking(self, id: Int, owner_id: MemberId, is_done: Bool) -> sql.Statement {
  claim fails == (@role is :member and owner_id != @id)

  if owner_id != @id and not @is_officer() {
    fail error.forbidden("that's another member's action")
  }

  "update {Actions.rows()} set is_done = {is_done} where id = {id} and owner_id = {owner_id}"
}

pub type MinuteBook {}
MinuteBook is tables.Shared { name = "minutes" }

pub fn minutes() -> Rows<MinuteBook> { MinuteBook.rows().read_only() }
pub fn Secretary.minutes(self) -> Writable<MinuteBook, Everyone> { MinuteBook.rows() }

// The chair can approve minutes, but not write them.
pub fn Chair.approval(self, id: MeetingId) -> sql.Statement {
  "update {MinuteBook.rows()} set approved_by = {@id}, approved_at = now() where meeting_id = {id}"
}

pub type Entries {}
Entries is tables.Shared { name = "entry" }

pub fn entries() -> Rows<Entries> { Entries.rows().read_only() }
pub fn Secretary.entries(self) -> Writable<Entries, Everyone> { Entries.rows() }

pub type Events {}
Events is tables.Shared { name = "event" }

pub fn events() -> Rows<Events> { Events.rows().read_only() }

// package.stet lets only history.stet call this.
pub fn events_to_add() -> Writable<Events, Everyone> { Events.rows() }
