// Who is calling, and which tables they may reach. A statement takes each table from one of these
// functions, so a handler can only write what its caller's role allows.

import json { Json }
import keys
import sql { Everyone, Row, Writable }
import server/auth
import server/http { Staff }
import server/tables

// ## Callers

pub type Role = member | secretary | chair
pub Role is Json, Row

// The library's rank for the administrator, who hands out the tokens and isn't on the committee.
pub const admin_rank = 1

// The administrator's token is a setting.
pub fn sign_in(request: http.SignInRequest, admin_token: keys.Key) -> auth.SignIn<Text> {
  proof = auth.verify_key("ADMIN_TOKEN", request.bearer(), admin_token) catch e {
    return auth.key_unavailable(e)
  }

  auth.by_proof_lookup(proof, _ => :found("admin", admin_rank))
}

// ## Tables

pub type Members {}
Members is tables.Shared { name = "member" }

pub fn members_for_admin(_: Staff<Text>) -> Writable<Members, Everyone> { Members.rows() }
