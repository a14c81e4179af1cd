// Has staff take generated steps with two addresses and with each other, on the real server and in
// a plain model of NOTES.md. A step has to succeed exactly when the model allows it.
import calls { Edit }
import server/scenarios { TestClient, anonymous, kill, start }
import ../share/report { sample_report }
import ./account { UserName }
import ./helpers { add_gear, expect_reply, id_of, invited, send_invitation, signed_in, waiting }
import ./main { play }
import ./people
import ./reset
import ./roles { Role }
import ./roster
import ./trips

with scenarios

// At first Dan is a second admin, Cora is a coordinator, and Dee and Gus have no account.
type Who = admin | dan | cora | dee | gus

type Step =
  | invite(by: Who, Who, Role)
  | use_link(Who)
  | join(Who)
  | admit(by: Who, Who)
  | rename(by: Who, Who)
  | set_role(by: Who, Who, Role)
  | set_disabled(by: Who, Who, Bool)
  | withdraw(by: Who, Who)
  | crash

type Steps = List<Step> where 12 <= it.size <= 24

data Account {
  id: Text,
  name: Text,
  role: Role = :observer,
  is_admitted: Bool = true,
  is_disabled: Bool = false,
  invited_by: Who? = none,  // none once they have a password
  has_link: Bool = false,
}

data Model { accounts: Map<Who, Account>, links: Map<Who, List<Text>> = Map(), gear_id: Text }

fn Model.new() -> Model {
  admin = signed_in("admin")
  var accounts = Map<Who, Account>()
  accounts[:admin] = Account { id: id_of(admin, "admin"), name: "Admin", role: :admin }
  accounts[:dan] = Account { id: invited("dan", :admin).1, name: "dan", role: :admin }
  accounts[:cora] = Account {
    id: invited("cora", :coordinator).1,
    name: "cora",
    role: :coordinator,
  }

  Model { accounts, gear_id: add_gear(admin, "Trawl") }
}

fn Account.can_sign_in(self) -> Bool { @invited_by is none and not @is_disabled }
fn Account.is_waiting(self) -> Bool { not @is_admitted and not @is_disabled }

fn Account.may_change(self, other: Account) -> Bool {
  @id != other.id and (@role is :admin or (@role is :coordinator and other.role is :observer))
}

// Gives none unless `by` can sign in and `who` has an account.
fn Model.parties(self, by: Who, who: Who) -> (TestClient, Account, Account)? {
  (actor, target) = (try @accounts.get(by), try @accounts.get(who))
  if not actor.can_sign_in() { return none }
  (signed_in(by.name), copy actor, copy target)
}

fn Model.invite(edit self, by: Who, who: Who, role: Role) {
  (client, actor, _) = @parties(by, by) else return
  was = copy @accounts.get(who)
  is_free = was.map(it => it.invited_by is not none and not it.is_disabled and actor.may_change(it))
  if not (actor.may_change(Account { id: "", name: "", role }) and is_free != false) {
    inviting = Server.people.invite(who.name, "{who.name}@example.com", role)
    return expect_reply(client.post_call(inviting).status(), false)
  }

  @links.get_or_insert(who, []).push(send_invitation(client, who.name, role))
  var account = was else Account { id: id_of(client, who.name), name: who.name, is_admitted: false }
  if actor.role is :admin {
    account = Account { ..account, name: who.name, is_admitted: true }
  }

  @accounts[who] = Account { ..account, role, invited_by: by, has_link: true }
}

// Tries every link that they were ever sent. Only the newest can work.
fn Model.use_link(edit self, who: Who) {
  links = copy @links.get(who) else return
  for i, code in links {
    works = i == links.size - 1 and @accounts.get(who)?.has_link == true
    expect_reply(
      anonymous().post_call(Server.reset.set_password(code, "a-password")).status(),
      works,
    )
    if works and edit @accounts.get(who) is some(account) {
      (account.invited_by, account.has_link) = (none, false)
    }
  }
}

fn Model.join(edit self, who: Who) {
  if @accounts.has(who) { return }
  id = waiting(who.name).send(Server.account.me()).id
  @accounts[who] = Account { id, name: who.name, is_admitted: false }
}

fn Model.admit(edit self, by: Who, who: Who) {
  (client, actor, target) = @parties(by, who) else return
  is_allowed = actor.role is :admin and target.is_waiting()
  expect_reply(client.post_call(Server.people.admit(target.id, "Checked")).status(), is_allowed)
  if is_allowed {
    @accounts[who] = Account { ..target, name: "Checked", is_admitted: true }
  }
}

fn Model.rename(edit self, by: Who, who: Who) {
  (client, actor, target) = @parties(by, who) else return
  name = "{target.name}!"
  change = Edit<UserName>.of(target.name, name)
  call = if by == who {
    Server.account.rename(change)
  } else {
    Server.people.rename(target.id, change)
  }

  is_allowed = actor.role is :admin or (by == who and not target.is_admitted)
  expect_reply(client.post_call(call).status(), is_allowed)
  if is_allowed { @accounts[who] = Account { ..target, name } }
}

fn Model.set_role(edit self, by: Who, who: Who, role: Role) {
  (client, actor, target) = @parties(by, who) else return
  is_allowed = actor.role is :admin and by != who and target.is_admitted
  expect_reply(client.post_call(Server.people.set_role(target.id, role)).status(), is_allowed)
  if not is_allowed { return }
  @accounts[who] = Account { ..target, role }
  if Int(role) < Int(target.role) { @accounts.retain((_, it) => it.invited_by != who) }
}

fn Model.set_disabled(edit self, by: Who, who: Who, is_disabled: Bool) {
  (client, actor, target) = @parties(by, who) else return
  call = Server.people.set_disabled(target.id, is_disabled)
  is_allowed = actor.may_change(target) and (is_disabled or actor.role is :admin)
  expect_reply(client.post_call(call).status(), is_allowed)
  if not is_allowed { return }
  @accounts[who] = Account { ..target, is_disabled, has_link: target.has_link and not is_disabled }
  if is_disabled { @accounts.retain((_, it) => it.invited_by != who) }
}

fn Model.withdraw(edit self, by: Who, who: Who) {
  (client, actor, target) = @parties(by, who) else return
  is_allowed = actor.may_change(target) and target.invited_by is not none
  expect_reply(client.post_call(Server.people.withdraw(target.id)).status(), is_allowed)
  if is_allowed { @accounts.retain((other, _) => other != who) }
}

fn Model.take_step(edit self, step: Step) {
  match step {
    :invite(by, who, role) => @invite(by, who, role)
    :use_link(who) => @use_link(who)
    :join(who) => @join(who)
    :admit(by, who) => @admit(by, who)
    :rename(by, who) => @rename(by, who)
    :set_role(by, who, role) => @set_role(by, who, role)
    :set_disabled(by, who, is_disabled) => @set_disabled(by, who, is_disabled)
    :withdraw(by, who) => @withdraw(by, who)
    :crash => {
      kill()
      start([])
    }
  }
}

fn Model.compare_people(self) {
  admins =
    Who.all.filter(who => @accounts.get(who) is some(it) and it.role is :admin and it.can_sign_in())
  (admin, accounts) = (signed_in(admins[0].name), @accounts.values().sorted_by(it => it.id))
  listed = admin.send(Server.people.list()).sorted_by(it => it.id)
  expect listed.map(
    it => (it.id, Text(it.name), it.role, it.is_disabled, it.is_invited, it.is_waiting)
  )
    == accounts.map(
      it => (it.id, it.name, it.role, it.is_disabled, it.invited_by is not none, it.is_waiting())
    )
  expect admin.send(Server.people.count_waiting()) == accounts.count(it => it.is_waiting())
  expect admin.send(Server.roster.everyone()).entries.map(it => it.id).sorted()
    == accounts
      .filter(it => it.can_sign_in() and it.is_admitted and it.role is :observer)
      .map(it => it.id)
}

// Every run starts with an unused invitation from Dan and one from Cora. It ends with everyone
// trying their links, and then trying to log a trip.
fn run_both(steps: [Step]) {
  play(() => {
    var model = Model()
    model.invite(:dan, :dee, :admin)
    model.invite(:cora, :gus, :observer)
    for step in steps {
      model.take_step(step)
      model.compare_people()
    }

    for who in Who.all {
      model.use_link(who)
      (client, account, _) = model.parties(who, who) else continue
      logging = Server.trips.log(sample_report(model.gear_id))
      expect_reply(client.post_call(logging).status(), account.is_admitted)
    }
  })
}

test "accounts and invitations agree with a plain model" (steps: Steps) {
  set_time_limit(5m)
  run_both(steps)
}

test "whatever has happened to an invitation, it goes with its last sender" {
  set_time_limit(5m)
  first: Step = each(
    :crash,
    :use_link(:dee),
    :invite(:admin, :dee, :admin),
    :invite(:dan, :gus, :coordinator),
    :admit(:dan, :gus),
    :set_role(:admin, :dee, :observer),
    :set_disabled(:admin, :dee, true),
    :withdraw(:admin, :dee),
  )
  sender = each(Who.dan, Who.cora)
  second: Step = each(
    :set_disabled(:admin, sender, true),
    :set_disabled(:admin, sender, false),
    :set_role(:admin, sender, :observer),
    :set_role(:admin, sender, :coordinator),
    :set_role(:admin, sender, :admin),
  )
  run_both([first, second, :set_disabled(:admin, sender, false), :set_role(:admin, sender, :admin)])
}

test "whoever disabled an account, and whatever kind it is, only an admin enables it" {
  set_time_limit(5m)
  first: Step = each(:crash, :use_link(:gus), :admit(:dan, :gus))
  (disabler, enabler) = (each(Who.dan, Who.cora), each(Who.admin, Who.cora))
  run_both([
    first,
    :set_disabled(disabler, :gus, true),
    :set_disabled(enabler, :gus, false),
    :invite(:cora, :gus, :observer),
  ])
}
