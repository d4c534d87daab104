// A story's owner says who its writers and editors are.
import error
import json { Json }
import sql { Row }
import server/db { Tx }
import server/http
import server/verbs { Verbs }
import ./access { Member, StoryRole }
import ./limits { Quota }

pub fn add_routes(edit router: http.Router<access.Bearer>) {
  router.query("GET /stories/:story/members", list_members)
  router.change("PUT /stories/:story/members/:account", put_member)
  router.change("DELETE /stories/:story/members/:account", remove_member)
  router.change("POST /stories/:story/leave", leave)
}

data Seat is Json, Row { account: Int, role: StoryRole }
data Seats is Json { items: List<Seat> }

fn list_members(member: Member, edit tx: Tx) -> Seats {
  Seats {
    items: tx.all<Seat>("select who::bigint as account, role from {member.members()} order by 1"),
  }
}

type GivenRole = editor | writer
data NewSeat is Json { role: GivenRole }

fn put_member(member: Member, edit tx: Tx, account: Int, new: NewSeat) {
  members = member.members_to_edit()
  if not access.has_account(edit tx, account) { fail error.not_found() }
  who = "{account}"
  refuse_if_owner(role_of(member, edit tx, who))
  tx.execute("""
    insert into {members} (who, role) values ({who}, {new.role.name})
    on conflict (tenant, who) do update set role = excluded.role
    """)
  Quota.members.enforce(edit tx, member.members())
}

fn remove_member(member: Member, edit tx: Tx, account: Int) {
  (members, who) = (member.members_to_edit(), "{account}")
  refuse_if_owner(role_of(member, edit tx, who))
  tx.must_change("delete from {members} where who = {who}")
}

fn leave(member: Member, edit tx: Tx) {
  refuse_if_owner(member.role)
  tx.execute(member.leave())
}

fn role_of(member: Member, edit tx: Tx, who: Str) -> StoryRole? {
  tx.one<StoryRole>("select role from {member.members()} where who = {who}")
}

fn refuse_if_owner(role: StoryRole?) {
  if role is some(:owner) {
    fail error.conflict("A story keeps its owner.", code: "is_owner")
  }
}
