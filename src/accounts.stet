// Logging in and out, and managing the team's accounts. Nobody joins by themselves.
import json { Json }
import server/account { Password }
import server/http { Anyone, NoLimit, Request, Response, SignedIn, Staff }
import server/members { Member }
import server/verbs { Verbs }
import ./access { Role }
import ./state { database }

pub fn add_routes(edit router: http.Router<Text>) {
  router.write("POST /logout", log_out)
  router.read("GET /members", list)
  router.write("DELETE /members/:id", disable)

  // These hash a password, so they get a longer time limit.
  router.with(members.slow, group => {
    group.write("POST /login", log_in)
    group.write("POST /password", change_password)
    group.write("POST /members", add)
  })
}

// server/members limits the rate of logins itself.
fn log_in(_: Anyone<NoLimit>, request: Request) -> Response {
  members.log_in_by_name(request, database)
}

fn log_out(caller: SignedIn<Text>, request: Request) -> Response {
  members.log_out(request, caller, database)
}

data PasswordChange is Json { old_password: Password, new_password: Password }

fn change_password(caller: SignedIn<Text>, request: Request, change: PasswordChange) -> Response {
  members.new_password(
    request,
    caller,
    change.old_password,
    change.new_password,
    database,
    (_, member) => member.to_response(),
  )
}

data MemberReply is Json { id: Text, name: Text, role: Role, is_disabled: Bool }
data MembersReply is Json { members: List<MemberReply> }

fn member_reply(member: Member) -> MemberReply {
  role = Role.all.first_where(role => role.rank == member.role) else panic("every rank is a Role's")
  MemberReply { id: member.id, name: member.name, role, is_disabled: member.disabled }
}

fn list(_: SignedIn<Text>) -> MembersReply {
  MembersReply { members: database.members().list().items.map(member_reply) }
}

data NewMember is Json { name: Text, password: Text, role: Role = :member }

fn add(caller: Staff<Text>, request: Request, new: NewMember) -> Response {
  password = members.hash_password(new.password, database)
  database.write(request, caller, (_, tx) => {
    id = members.add_account(edit tx, new.name, password, database).id
    members.set_role(edit tx, id, new.role.rank, members.as_staff(caller), database)
    http.json_of(201, member_reply(tx.members.get(id) else panic("it has just been added")))
  })
}

// The account is kept, since values and imports name it as their source.
fn disable(caller: Staff<Text>, request: Request, id: Str) -> Response {
  database.write(request, caller, (_, tx) => {
    permission = access.permit_disabling(tx, id)
    members.disable(edit tx, id, permission, database)
    http.empty(204)
  })
}
