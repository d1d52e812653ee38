// Who is calling, and which tables they may reach. A statement takes each table from one of these
// functions, so a handler can only write what its caller's role allows.

import error
import json { Json }
import keys
import sql { Everyone, Row, Rows, Writable }
import server/auth
import server/db { Tx }
import server/http { SignedIn, Staff }
import server/owned
import server/tables
import server/verbs
import ./fields { MeetingId, MemberId }
import ./writes

// ## Callers

pub type Role = member | secretary | chair
pub Role is Json, Row

// The library's ranks. The administrator hands out the tokens, and isn't on the committee.
const member_rank = 0
pub const admin_rank = 1

data TokenOwner is Row { id: Int }

// The administrator's token is a setting. Every other is stored, as its hash.
pub fn sign_in(request: http.SignInRequest, admin_token: keys.Key) -> auth.SignIn<Text> {
  proof = auth.verify_key("ADMIN_TOKEN", request.bearer(), admin_token) catch e {
    return auth.key_unavailable(e)
  }

  if proof is not none {
    return auth.by_proof_lookup(proof, _ => :found("admin", admin_rank))
  }

  auth.by_hash(request.bearer(), hash => {
    owner = Members.whole().find_by_token<TokenOwner>("token_hash", hash) else return :unknown
    :found("{owner.id}", member_rank)
  })
}

// Anyone on the committee, who has come to read.
pub check Member { pub id: MemberId, pub role: Role }

pub Member is verbs.Caller<Text> {
  checks = ["member"]
  may_write = false
  fn admit(take by: SignedIn<Text>, _given: (), edit tx: Tx) -> Member { member_of(by, edit tx) }
}

// ## Writers
// A write is refused for the first of these that applies:
// 1. It has no token that's known (401), which `sign_in` finds.
// 2. The caller's role doesn't allow it (403), which `Applicant.admit` finds.
// 3. It has a query (400), which `Applicant.admit` finds too.
// 4. Its path or its body doesn't fit the handler's inputs (404 or 400).
// 5. The data doesn't allow it, as when it's about another member's action, which the handler
//    finds.

// What a caller who may write is admitted with.
pub data Arriving { request: http.Request }

// A member who has come to write, and holds the committee's lock. A new kind of writer starts from
// one of these.
type Applicant { member: Contributor }

type Committee {}
Committee is auth.TenantKind { name = "committee" }

// Nearly every change reads the whole plan, so members' writes run one at a time, across every copy
// of the server. This comes before their handler reads anything.
fn lock_committee(by: SignedIn<Text>, edit tx: Tx) -> Applicant {
  tx.lock(owned.any_tenant<Committee>("only"))
  member = member_of(by, edit tx)
  Applicant { member: Contributor { id: member.id, role: member.role } }
}

// `in_role` gives the kind of writer that the route takes, or fails with 403.
fn Applicant.admit<W>(
  self,
  request: http.Request,
  in_role: fn(Contributor) -> W fails error.Error,
) -> W {
  writer = in_role(@member)
  writes.check_no_query(request)
  writer
}

// Anyone on the committee, who has come to change something of their own.
pub check Contributor { pub id: MemberId, pub role: Role }

pub Contributor is verbs.Caller<Text> {
  checks = ["member"]
  fn admit(take by: SignedIn<Text>, given: Arriving, edit tx: Tx) -> Contributor {
    lock_committee(by, edit tx).admit(given.request, member => member)
  }
}

// The chair or the secretary.
pub check Officer { pub id: MemberId }

pub Officer is verbs.Caller<Text> {
  checks = ["member", "officer"]
  fn admit(take by: SignedIn<Text>, given: Arriving, edit tx: Tx) -> Officer {
    lock_committee(by, edit tx).admit(given.request, member => member.as_officer())
  }
}

pub check Secretary { pub officer: Officer }

pub Secretary is verbs.Caller<Text> {
  checks = ["member", "officer", "secretary"]
  fn admit(take by: SignedIn<Text>, given: Arriving, edit tx: Tx) -> Secretary {
    lock_committee(by, edit tx).admit(given.request, member => {
      member.as_secretary() else fail error.forbidden("only the secretary may")
    })
  }
}

pub check Chair { pub id: MemberId }

pub Chair is verbs.Caller<Text> {
  checks = ["member", "officer", "chair"]
  fn admit(take by: SignedIn<Text>, given: Arriving, edit tx: Tx) -> Chair {
    lock_committee(by, edit tx).admit(given.request, member => {
      if member.role is not :chair { fail error.forbidden("only the chair may") }
      Chair { id: member.id }
    })
  }
}

// Anyone on the committee, who has come to change an action. The role that they need depends on
// the body, which `admit` can't see, so the handler takes steps 2 and 3 by calling
// `finish_admitting`. By then the library has read the path, and has answered any repeat.
pub check ActionEditor { applicant: Applicant }

pub ActionEditor is verbs.Caller<Text> {
  checks = ["member"]
  fn admit(take by: SignedIn<Text>, _given: (), edit tx: Tx) -> ActionEditor {
    ActionEditor { applicant: lock_committee(by, edit tx) }
  }
}

pub fn ActionEditor.finish_admitting(
  self,
  request: http.Request,
  needs_officer: Bool,
) -> Contributor {
  @applicant.admit(request, member => {
    if needs_officer { _ = member.as_officer() }
    member
  })
}

// The one writer who isn't an Applicant. The library checks their rank, and they take no lock,
// since they only write members' rows, which the plan isn't loaded from.
pub check Admin {}

pub Admin is verbs.Caller<Text> {
  checks = []
  fn admit(take _by: Staff<Text>, given: Arriving, edit _tx: Tx) -> Admin {
    writes.check_no_query(given.request)
    Admin {}
  }
}

// ## Roles

fn Contributor.is_officer(self) -> Bool { @role is :chair | :secretary }

// Fails with 403 for anyone else.
pub fn Contributor.as_officer(self) -> Officer {
  claim fails == (@role is :member)

  if not @is_officer() { fail error.forbidden("only the chair or the secretary may") }
  Officer { id: @id }
}

pub fn Contributor.as_secretary(self) -> Secretary? {
  claim (result is not none) == (@role is :secretary)

  if @role is :secretary { Secretary { officer: Officer { id: @id } } } else { none }
}

// The role is read in the request's own transaction, so a change of role applies at once.
fn member_of(by: SignedIn<Text>, edit tx: Tx) -> Member {
  if by.role != member_rank {
    fail error.forbidden("the administrator isn't on the committee")
  }

  id = MemberId(by.id.to_int() else panic("sign_in names a member by their id"))
  role = tx.one<Role>("select role from {members()} where id = {id}")
    else panic("a member's row is never deleted")
  Member { id, role }
}

// ## Tables
// The committee's business is open to all of its members, so these limit only who may write.

pub type Members {}
Members is tables.Shared { name = "member" }

pub fn members() -> Rows<Members> { Members.rows().read_only() }
pub fn members_for_admin(_: Admin) -> Writable<Members, Everyone> { Members.rows() }

pub type Meetings {}

Meetings is tables.Shared {
  name = "meeting"
  fixed = ["starts_at"]
}

pub fn meetings() -> Rows<Meetings> { Meetings.rows().read_only() }
pub fn Officer.meetings(self) -> Writable<Meetings, Everyone> { Meetings.rows() }

pub type Topics {}
Topics is tables.Shared { name = "topic" }

pub fn topics() -> Rows<Topics> { Topics.rows().read_only() }
pub fn Officer.topics(self) -> Writable<Topics, Everyone> { Topics.rows() }

pub type Items {}
Items is tables.Shared { name = "item" }

pub fn items() -> Rows<Items> { Items.rows().read_only() }
pub fn Officer.items(self) -> Writable<Items, Everyone> { Items.rows() }

// Refiling follows any caller's change. package.stet lets only plan_store.stet call this.
pub fn items_to_refile() -> Writable<Items, Everyone> { Items.rows() }

pub type Prerequisites {}
Prerequisites is tables.Shared { name = "prerequisite" }

pub fn prerequisites() -> Rows<Prerequisites> { Prerequisites.rows().read_only() }
pub fn Officer.prerequisites(self) -> Writable<Prerequisites, Everyone> { Prerequisites.rows() }

pub type Absences {}
Absences is tables.Shared { name = "absence" }

pub fn absences() -> Rows<Absences> { Absences.rows().read_only() }

// An officer may change anyone's absences, and a member only their own.
pub fn Contributor.absences_of(self, id: MemberId) -> Writable<Absences, Everyone> {
  if id != @id and not @is_officer() { fail error.forbidden("those are another member's absences") }
  Absences.rows().restrict_to("member_id = {id}")
}

pub type Papers {}

Papers is tables.Shared {
  name = "paper"
  fixed = ["item_id"]
}

pub fn papers() -> Rows<Papers> { Papers.rows().read_only() }
pub fn Officer.papers(self) -> Writable<Papers, Everyone> { Papers.rows() }

pub type Actions {}

Actions is tables.Shared {
  name = "action"
  fixed = ["item_id", "text"]
}

pub fn actions() -> Rows<Actions> { Actions.rows().read_only() }
pub fn Officer.actions(self) -> Writable<Actions, Everyone> { Actions.rows() }

// An officer may tick off or reopen anyone's action, and a member only their own. That's all that a
// member may change in one, so they get a statement and not the rows.
pub fn Contributor.ticking(self, id: Int, owner_id: MemberId, is_done: Bool) -> sql.Statement {
  claim fails == (@role is :member and owner_id != @id)

  if owner_id != @id and not @is_officer() {
    fail error.forbidden("that's another member's action")
  }

  "update {Actions.rows()} set is_done = {is_done} where id = {id} and owner_id = {owner_id}"
}

pub type MinuteBook {}
MinuteBook is tables.Shared { name = "minutes" }

pub fn minutes() -> Rows<MinuteBook> { MinuteBook.rows().read_only() }
pub fn Secretary.minutes(self) -> Writable<MinuteBook, Everyone> { MinuteBook.rows() }

// The chair can approve minutes, but not write them.
pub fn Chair.approval(self, id: MeetingId) -> sql.Statement {
  "update {MinuteBook.rows()} set approved_by = {@id}, approved_at = now() where meeting_id = {id}"
}

pub type Entries {}
Entries is tables.Shared { name = "entry" }

pub fn entries() -> Rows<Entries> { Entries.rows().read_only() }
pub fn Secretary.entries(self) -> Writable<Entries, Everyone> { Entries.rows() }

pub type Events {}
Events is tables.Shared { name = "event" }

pub fn events() -> Rows<Events> { Events.rows().read_only() }

// package.stet lets only history.stet call this.
pub fn events_to_add() -> Writable<Events, Everyone> { Events.rows() }
