// A user's own account.
import editing { Draft }
import widgets/toasts
import ../../src/account { UserName }
import ./layout { Field, Heading, Shell }

view AccountScreen() at "/account" in Shell {
  live me = await Server.account.me()

  <Heading
    title="Your account"
    detail="Your name is on your card, and in the history of each trip that you handle."
  />
  if not @me.is_admitted {
    <p class="alert">"Your account is waiting for an admin to admit it."</p>
  }
  if @me.may_rename {
    <NameForm name={@me.name}/>
  } else {
    <div class="card stack short-form">
      <h2>{@me.name}</h2>
      <p class="muted">"Only an admin can change your name."</p>
    </div>
  }
  <PasswordForm/>
}

// Takes the place of every other screen, until an admin has admitted the user.
pub view Waiting() {
  <div class="empty">
    <h1>"Your account is waiting for an admin to admit it."</h1>
    <a href="/account">"Change your name or password"</a>
  </div>
}

view NameForm(name: UserName) {
  var draft = Draft.of(name)

  <form
    class="card short-form"
    edits={edit @draft}
    key={1}
    on.submit={
      await Server.account.rename(form)
      toasts.show("Your name has been changed.", kind: :success)
    }
  >
    <Field label="Name" value={edit @draft} required autocomplete="name"/>
    <button>"Change name"</button>
  </form>
}

view PasswordForm() {
  var is_changed = false

  <form
    class="card short-form"
    on.submit={
      @is_changed = false
      await Server.account.change_password(form)
      form.reset()
      @is_changed = true
    }
  >
    <Field
      label="Current password"
      name="old_password"
      type="password"
      required
      autocomplete="current-password"
    />
    <Field
      label="New password"
      name="new_password"
      type="password"
      required
      autocomplete="new-password"
    />
    <button>"Change password"</button>
    <p role="status">
      if @is_changed { "Your password has been changed." }
    </p>
  </form>
}
