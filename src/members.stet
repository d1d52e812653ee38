// The administrator keeps the list of the committee's members.
import json { Json }
import server/db { Tx }
import server/http { Created, Staff }
import server/row
import server/verbs { Verbs }
import ./access { Role }
import ./fields { MemberId, Title }

pub fn add_routes(edit router: http.Router<Text>) { router.change("POST /members", add_member) }

data NewMember is Json { name: Title, role: Role }
data Added is Json { id: MemberId }

fn add_member(admin: Staff<Text>, edit tx: Tx, new: NewMember) -> Created<Added> {
  id = row.required(tx.execute_one<MemberId>("""
    insert into {access.members_for_admin(admin)} (name, role) values ({new.name}, {new.role})
    returning id
    """))
  Created(Added { id })
}
