// Plays random invitations and changes to people against the server and a plain model, which is
// written from NOTES.md. It compares every reply, the list of people, and which links work.
import calls { ExportCall }
import random
import server/scenarios { TestClient, checkpoint }
import ./account { mailed_code, signed_in }
import ./invitations { accept }
import ./main { play }
import ./people { address_of, id_of }
import ./roles { Role }

const names: [Str] = ["ali", "badr", "dounia", "farid", "ghita", "imane"]

// `sender` is none once they've accepted.
data Account { id: Text, role: Role, sender: Text?, is_disabled: Bool = false }

// A link is the newest that was mailed to a name, and is kept after it has stopped working.
data Link { code: Text, works: Bool }

// Everything is by name. The first owner is never changed, so can always list the others. `met`
// names the rarer cases that have come up.
type Game {
  accounts: Map<Text, Account>,
  clients: Map<Text, TestClient>,
  links: Map<Text, Link> = Map(),
  dice: random.Rng,
  met: Set<Text> = Set(),
}

fn Game.new(seed: Int) -> Game {
  owner = signed_in("owner")
  first = Account { id: id_of(owner, "owner"), role: :owner, sender: none }
  Game {
    accounts: Map.of_pairs([(Text("Owner"), first)]),
    clients: Map.of_pairs([(Text("Owner"), owner)]),
    dice: random.new(seed),
  }
}

fn Game.account(self, name: Str) -> Account { @accounts.get(name) else never }
fn Game.client(self, name: Str) -> TestClient { @clients.get(name) else never }

fn Game.could_send(self, name: Str, role: Role) -> Bool {
  not @account(name).is_disabled
    and (@account(name).role, role) is (:owner, _) | (:foreman, :preparator)
}

// Staff may change just those whom they could have invited.
fn Game.may_change(self, caller: Str, name: Str) -> Bool {
  caller != name and @could_send(caller, @account(name).role)
}

// Expects the server to allow a call just if the model does, and says whether it did.
fn Game.is_done(self, caller: Str, call: ExportCall<()>, is_allowed: Bool) -> Bool {
  status = @client(caller).post_call(call).status()
  expect if is_allowed { status == 200 } else { status is 400 | 403 | 409 }
  is_allowed
}

fn Game.end_link(edit self, name: Str) {
  if edit @links.get(name) is some(link) { link.works = false }
}

fn Game.remove(edit self, name: Str) {
  _ = @accounts.swap_remove(name)
  @end_link(name)
}

fn Game.invite(edit self, caller: Str, name: Str, role: Role) {
  is_open = @accounts.get(name) is not some(held)
    or (held.sender is not none and not held.is_disabled and @may_change(caller, name))
  (call, since) = (Server.people.invite(name, address_of(name), role), checkpoint())
  if not @is_done(caller, call, is_open and @could_send(caller, role)) { return }
  if @accounts.get(name)?.sender is some(sender) and sender != caller { @met.add("sent again") }
  @accounts[name] = Account { id: id_of(@client("Owner"), name), role, sender: caller }
  @links[name] = Link { code: mailed_code(name, since), works: true }
}

fn Game.use_link(edit self, name: Str) {
  link = copy (@links.get(name) else return)
  expect accept(link.code) == link.works
  if not link.works { return }
  @end_link(name)
  @accounts[name] = Account { ..@account(name), sender: none }
  @clients[name] = signed_in(name)
}

fn Game.set_role(edit self, caller: Str, name: Str, role: Role) {
  var held = @account(name)
  is_allowed = @account(caller).role is :owner and caller != name
  if not @is_done(caller, Server.people.set_role(held.id, role), is_allowed) { return }
  if held.sender is some(sender) and held.role != role {
    if sender != caller { @met.add("given another role") }
    held.sender = caller
  }

  @accounts[name] = Account { ..held, role }
}

fn Game.set_disabled(edit self, caller: Str, name: Str, is_disabled: Bool) {
  held = @account(name)
  call = Server.people.set_disabled(held.id, is_disabled)
  if not @is_done(caller, call, @may_change(caller, name)) { return }
  @accounts[name] = Account { ..held, is_disabled }
  if is_disabled { @end_link(name) }
  if held.sender is none and not is_disabled { @clients[name] = signed_in(name) }
}

fn Game.withdraw(edit self, caller: Str, name: Str) {
  held = @account(name)
  is_allowed = held.sender is not none and @may_change(caller, name)
  if @is_done(caller, Server.people.withdraw(held.id), is_allowed) { @remove(name) }
}

// This follows every step, whatever that was.
fn Game.drop_what_could_not_be_sent(edit self) {
  for name, account in copy @accounts {
    sender = account.sender else continue
    if @could_send(sender, account.role) { continue }
    @met.add(if @account(sender).is_disabled { "sender disabled" } else { "sender demoted" })
    @remove(name)
  }
}

fn Game.take_a_step(edit self) {
  callers =
    @accounts.keys().filter(it => @account(it).sender is none and not @account(it).is_disabled)
  (caller, name) = (copy callers[@dice.below(callers.size)], names[@dice.below(names.size)])
  role = Role.all[@dice.below(3)]

  // Half of the names never accept, so that there's always someone to invite.
  match @dice.below(12) {
    0..=1 if names[..3].has(name) or @links.get(name)?.works == false => @use_link(name)
    2..=5 if @accounts.has(name) => @set_role(caller, name, role)
    6..=7 if @accounts.has(name) => @set_disabled(caller, name, not @account(name).is_disabled)
    8 if @accounts.has(name) => @withdraw(caller, name)
    else => @invite(caller, name, role)
  }

  @drop_what_could_not_be_sent()
  listed = @client("Owner").send(Server.people.list())
  expect Map.of(listed, it => (it.name, (it.role, it.is_invited, it.is_disabled))) == Map.of_pairs(
    @accounts.map((who, it) => (who, (it.role, it.sender is not none, it.is_disabled)))
  )
}

test "an invitation lasts just as long as its sender could send it" with scenarios {
  set_time_limit(3m)
  play(() => {
    var game = Game(each(0..4))
    for _ in 0..500 { game.take_a_step() }

    // So that a change to the dice can't quietly leave these out.
    for case in ["sender disabled", "sender demoted", "sent again", "given another role"] {
      expect game.met.has(case)
    }
  })
}
