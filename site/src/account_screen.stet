// A user's own account.
import editing { Draft }
import widgets/toasts
import ../../src/account
import ./form_fields { Field }
import ./layout { Shell }

view AccountScreen() at "/account" in Shell {
  live viewer = await Server.account.viewer()
  var name = Draft.of(@viewer.name)

  <title>"Your account"</title>
  <main class="flow narrow">
    <header>
      <h1>"Your account"</h1>
    </header>
    <form
      class="card"
      edits={edit @name}
      key="name"
      on.submit={
        await Server.account.rename(form)
        toasts.show("Your name has been saved.", kind: :success)
      }
    >
      // A draft of one text has no parts, so this gives a refusal's `field` something to name.
      <fieldset name="name">
        <Field label="Your name" value={edit @name} required autocomplete="name"/>
      </fieldset>
      <button>"Save name"</button>
    </form>
    <PasswordForm/>
  </main>
}

view PasswordForm() {
  var is_changed = false

  <form
    class="card"
    on.submit={
      @is_changed = false
      await Server.account.change_password(form)
      form.reset()
      @is_changed = true
    }
  >
    <Field
      label="Current password"
      name="old_password"
      type="password"
      required
      autocomplete="current-password"
    />
    <Field
      label="New password"
      name="new_password"
      type="password"
      required
      autocomplete="new-password"
    />
    <button>"Change password"</button>
    <p role="status">
      if @is_changed { "Your password has been changed." }
    </p>
  </form>
}
