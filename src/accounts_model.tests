// Compares the server's accounts with a plain list of them, which calls none of the server's code.
import server/scenarios { TestClient }
import ./scenes {
  add_member, logged_in, member_id, refusal, restart_as, send_login, with_first_owner,
}

type Role = member | administrator | owner

data Account { name: Text, id: Text, role: Role, client: TestClient, is_disabled: Bool = false }

// Each u8 picks an account, which may be disabled.
type Action =
  | hire(Role)
  | disable(by: u8, whom: u8)
  | restart_as(u8)  // OWNER_NAME is an account's.
  | restart_with_new_name

type Actions = List<Action> where it.size <= 12

// Who may disable whom, if they aren't the same account.
table may_disable(by: Role, whom: Role) -> Bool {
  :owner         | _       => true
  :administrator | :member => true
  _              | _       => false
}

type Team { accounts: List<Account> = [] }

fn Team.new_name(self) -> Text { "person{@accounts.size}" }

fn Team.join(edit self, name: Str, role: Role) {
  client = logged_in(name)
  @accounts.push(Account { name, id: member_id(client, name), role, client })
}

fn Team.working_owner(self) -> Account {
  @accounts.first_where(account => account.role is :owner and not account.is_disabled)
    else panic("there's always an owner who isn't disabled")
}

fn Team.disable(edit self, by: Int, whom: Int) {
  (sender, target) = (@accounts[by], @accounts[whom])
  reply = sender.client.delete("/members/{target.id}")
  if sender.is_disabled {
    expect reply.status() == 401
  } else if by != whom and may_disable(sender.role, target.role) {
    expect reply.status() == 204
    @accounts[whom].is_disabled = true
  } else {
    expect reply.status() == 403
    if sender.role is not :member { expect refusal(reply) == "403 outranked" }
  }
}

fn Team.act(edit self, action: Action) {
  match action {
    :hire(role) => {
      name = @new_name()
      expect add_member(@working_owner().client, name, role.name).status() == 201
      @join(name, role)
    }
    :disable(by, whom) => @disable(by % @accounts.size, whom % @accounts.size)
    :restart_as(pick) => restart_as(@accounts[pick % @accounts.size].name)
    :restart_with_new_name => {
      name = @new_name()
      restart_as(name)
      @join(name, :owner)
    }
  }
}

fn Team.expect_agreement(self) {
  listed = @working_owner().client.get("/members")
  expect listed.int_at("members.size") == @accounts.size
  for i, account in @accounts {
    expect listed.text_at("members.{i}.id") == account.id
    expect listed.text_at("members.{i}.role") == account.role.name
    expect listed.json_at("members.{i}.is_disabled") == "{account.is_disabled}"
    expect account.client.get("/contacts").status() == if account.is_disabled { 401 } else { 200 }
  }
}

// Whatever has happened, it ends with a new owner who shuts out everyone else.
test "anyone's access can be ended, by just those who may, and an owner is always left" (
  roles: [Role; 3],
  actions: Actions,
) with scenarios {
  set_time_limit(120s)
  with_first_owner("ada", () => {
    var team = Team {}
    team.join("ada", :owner)
    for role in roles { team.act(:hire(role)) }
    for action in actions {
      team.act(action)
      team.expect_agreement()
    }

    team.act(:restart_with_new_name)
    last = team.accounts.size - 1
    for whom in 0..=last { team.disable(last, whom) }
    team.expect_agreement()
    for account in team.accounts[..last] {
      expect refusal(send_login(account.name)) == "403 shut_out"
    }
  })
}
