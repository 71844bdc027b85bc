// The people and businesses on a tour. Each has a token, which works for that tour alone.
import error
import json { Json }
import sql { Row }
import server/auth
import server/db { Tx }
import server/http { Staff }
import server/row
import server/verbs { Verbs }
import ./access { Bearer, Member, Role }
import ./fields { Added, Name }
import ./lines

// A token is never stored, so a retry can't be sent the same one, and these ignore its key.
pub fn add_routes(edit router: http.Router<Bearer>) {
  router.change("POST /tours/:tour/engineers", appoint_engineer, key: :ignored)
  router.change("POST /tours/:tour/parties", add_party, key: :ignored)
  router.query("GET /tours/:tour/parties", list_parties)
  router.change("POST /tours/:tour/parties/:id/token", replace_token, key: :ignored)
  router.change("DELETE /tours/:tour/parties/:id/token", revoke_token)
}

data NewEngineer is Json { name: Name }

// This is the only way to make an engineer, so none can keep a spare to get back in with.
fn appoint_engineer(
  admin: Staff<Bearer>,
  edit tx: Tx,
  tour: Int,
  new: NewEngineer,
) -> http.Response {
  _ = error.found(tx.one<Int>("select id from {access.all_tours(admin)} where id = {tour}"))

  token = auth.new_token()
  added = row.required(tx.execute_one<Added>("""
    insert into {access.all_parties(admin)} (tour_id, role, name, token_hash)
    values ({tour}, 'engineer', {new.name}, {token.hash}) returning id
    """))
  http.json(201, json.encode(added)).with_token("token", token)
}

data NewParty is Json { name: Name, role: Role }

fn add_party(member: Member, edit tx: Tx, new: NewParty) -> http.Response {
  parties = member.editable_parties()
  most = match new.role {
    :engineer => fail error.forbidden()
    :venue => 500
    :manager | :firm => 25
  }

  count = row.required(tx.one<Int>("select count(*) from {parties} where role = {new.role}"))
  if count >= most {
    fail error.conflict("The tour has no room for another in that role.", code: "too_many_parties")
  }

  token = auth.new_token()
  added = row.required(tx.execute_one<Added>("""
    insert into {parties} (role, name, token_hash, issued_by)
    values ({new.role}, {new.name}, {token.hash}, {member.id}) returning id
    """))
  http.json(201, json.encode(added)).with_token("token", token)
}

data Party is Json, Row { id: Int, name: Text, role: Role, has_token: Bool }
data PartyList is Json { parties: List<Party> }

fn list_parties(member: Member, edit tx: Tx) -> PartyList {
  parties = tx.all<Party>(
    "select id, name, role, token_hash is not null as has_token from {member.parties()} order by id"
  )
  PartyList { parties }
}

// The party's last token stops working.
fn replace_token(member: Member, edit tx: Tx, id: Int) -> http.Response {
  parties = member.editable_parties()
  role = error.found(tx.one<Role>("select role from {parties} where id = {id}"))
  if role is :engineer and id != member.id { fail error.forbidden() }

  token = auth.new_token()
  tx.must_change(
    "update {parties} set token_hash = {token.hash}, issued_by = {member.id} where id = {id}"
  )
  http.json_with_token(201, "token", token)
}

// The party is shut out, but what it has promised still stands. A firm could never answer its open
// lines, so they're canceled, and their gaps can be ordered elsewhere.
//
// An engineer has seen the tokens that they issued, so those end too. Their parties keep their open
// lines, to answer once they have new tokens.
fn revoke_token(member: Member, edit tx: Tx, id: Int) {
  // This comes first, since engineers who shut themselves out can't write afterward.
  lines.cancel_unanswered(member, edit tx, id)
  tx.must_change(
    "update {member.editable_parties()} set token_hash = null where id = {id} or issued_by = {id}"
  )
}
