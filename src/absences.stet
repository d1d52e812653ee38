// The routes for the times when a member is needed elsewhere, and so can't present.
import error
import json { Json }
import sql { Row }
import server/db { Page, Tx }
import server/http { Created }
import server/row
import server/verbs { Verbs }
import ./access { Contributor, Member }
import ./fields { MemberId, Paging, Time }
import ./members
import ./plan_store { Move, Refiled }
import ./quotas
import ./writes { NoBody }

pub fn add_routes(edit router: http.Router<Text>) {
  router.query("GET /absences", list_absences)
  router.change("POST /members/:member_id/absences", add_absence)
  router.change("DELETE /members/:member_id/absences/:id", remove_absence)
}

data Absence is Json, Row { id: Int, member_id: MemberId, starts_at: Moment, ends_at: Moment }

fn list_absences(_: Member, edit tx: Tx, paging: Paging) -> Page<Absence> {
  tx.page<Absence>(access.absences().where("ends_at > now()"), "starts_at, id", paging.page())
}

data NewAbsence is Json { starts_at: Time, ends_at: Time }
data Added is Json { id: Int, moves: List<Move> }

fn add_absence(
  caller: Contributor,
  edit tx: Tx,
  member_id: MemberId,
  new: NewAbsence,
) -> Created<Added> {
  claim if succeeds { plan_store.ends_by_refiling(result.value.moves) }

  absences = caller.absences_of(member_id)
  if not members.exists(edit tx, member_id) { fail error.not_found() }
  if new.ends_at <= max(new.starts_at, plan_store.now(edit tx)) {
    reason = error.bad_request("an absence has to end in the future, and after it starts")
    fail error.with_field(reason, "ends_at")
  }

  id = row.required(tx.execute_one<Int>("""
    insert into {absences} (member_id, starts_at, ends_at)
    values ({member_id}, {new.starts_at}, {new.ends_at}) returning id
    """))
  count = tx.one<Int>("select count(*) from {absences} where ends_at > now()")
  quotas.check(count, quotas.absences_of_member, "the member has too many absences to come")
  Created(Added { id, moves: plan_store.refile(edit tx, :absences_changed) })
}

fn remove_absence(
  caller: Contributor,
  edit tx: Tx,
  member_id: MemberId,
  id: Int,
  _: NoBody,
) -> Refiled {
  claim if succeeds { plan_store.ends_by_refiling(result.moves) }

  tx.must_change("delete from {caller.absences_of(member_id)} where id = {id}")
  Refiled { moves: plan_store.refile(edit tx, :absences_changed) }
}
