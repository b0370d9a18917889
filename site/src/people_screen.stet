// The staff's list of accounts. For anyone else the query is refused, and they get the error page.
import avatar { Avatar }
import icons { Icon }
import locale
import widgets/dialog
import widgets/menus
import ../../src/account
import ../../src/people { Person }
import ../../src/roles { Role }
import ./form_fields { Field }
import ./layout { Shell }

view PeopleScreen() at "/people" in Shell {
  live everyone = await Server.people.list()
  live viewer = await Server.account.viewer()

  <title>"People"</title>
  <main class="flow">
    <header>
      <hgroup><h1>"People"</h1><p>"Everyone here can read the book and reserve a tool."</p></hgroup>
    </header>
    <div class="columns">
      <section class="wide">
        <h2>"At the workshop"</h2>
        <ul class="list">
          for person in @everyone { <PersonRow person={person} is_owner={@viewer.is_owner}/> }
        </ul>
      </section>
      <section>
        <h2>"Invite someone"</h2>
        <InvitationForm is_owner={@viewer.is_owner}/>
      </section>
    </div>
  </main>
}

view InvitationForm(is_owner: Bool) {
  <form
    on.submit={
      await Server.people.invite(form)
      form.reset()
    }
  >
    <Field label="Their name" name="name" required autocomplete="off"/>
    <Field label="Their email" name="email" type="email" required autocomplete="off"/>
    <label>
      "Their role"
      <select name="role">
        for role in Role.all.filter(it => is_owner or it is :preparator) key role {
          <option value={role}>{role.name}</option>
        }
      </select>
    </label>
    if is_owner {
      <p class="muted">
        "A foreman can cancel anyone's booking and invite preparators. An owner also keeps the compressor and the tools, and can demote or disable any other owner, including you."
      </p>
    }
    <button class="primary">"Invite"</button>
  </form>
}

view PersonRow(person: Person, is_owner: Bool) {
  <li tabindex="-1">
    <Avatar name={person.name}/>
    <div>
      {person.name}
      <small>{person.email}</small>
      if person.invited_by is some(sender) { <small class="sender">"Invited by {sender}"</small> }
    </div>
    if person.is_invited { <span class="badge warning">"invited"</span> }
    if person.is_disabled { <span class="badge danger">"disabled"</span> }
    <span class="badge">{person.role.name}</span>
    <PersonMenu person={person} is_owner={is_owner}/>
  </li>
}

fn withdrawal_text(names: List<Text>) -> Text {
  noun = if names.size == 1 { "invitation" } else { "invitations" }
  "Their {noun} to {locale.list(names)} will be withdrawn."
}

view PersonMenu(person: Person, is_owner: Bool) {
  fn set_role(role: Role) {
    lost = await Server.people.invitations_at_stake(person.id, role)
    is_agreed = lost.is_empty()
      or await dialog.confirm(
        "Make {person.name} a {role.name}?",
        "{withdrawal_text(lost)} Promoting them again won't undo that.",
        accept: "Change their role",
        decline: "Keep their role",
        is_destructive: true,
      )
    if is_agreed { await Server.people.set_role(person.id, role) }
  }

  fn disable() {
    lost = await Server.people.invitations_at_stake(person.id, none)
    var detail = "They'll be signed out, and their coming bookings will be cancelled. "
      + "Enabling them again won't bring those back."
    if not lost.is_empty() { detail += " {withdrawal_text(lost)}" }
    if await dialog.confirm(
      "Disable {person.name}?",
      detail,
      accept: "Disable them",
      decline: "Keep them",
      is_destructive: true,
    ) {
      await Server.people.set_disabled(person.id, true)
    }
  }

  <menus.Menu
    class="ghost icon"
    aria-label="Manage {person.email}"
    disabled={not person.may_change}
  >
    view label() { <Icon name={icons.ellipsis}/> }
    for role in Role.all.filter(it => is_owner and it != person.role) key role {
      <menus.MenuItem on.click={await set_role(role)}>"Make {role.name}"</menus.MenuItem>
    }
    if person.is_disabled {
      <menus.MenuItem on.click={await Server.people.set_disabled(person.id, false)}>
        "Enable"
      </menus.MenuItem>
    } else {
      <menus.MenuItem on.click={await disable()}>"Disable"</menus.MenuItem>
    }
    if person.is_invited {
      <menus.MenuItem on.click={await Server.people.withdraw(person.id)}>
        "Withdraw the invitation"
      </menus.MenuItem>
    }
  </menus.Menu>
}
