// A user's own account.
import ../../src/account
import ./layout { Field, Shell }
import ./title { Title }

view AccountScreen() at "/account" in Shell {
  live is_guest = await Server.account.is_guest()

  <Title text="Your account"/>
  <h1>"Your account"</h1>
  if @is_guest {
    <p>
      "You're playing as a guest, whom only this browser remembers. To play from other devices too, sign out, create an account, and join your workshops again."
    </p>
  } else {
    <PasswordForm/>
  }
}

view PasswordForm() {
  var is_changed = false

  <form
    class="card account"
    on.submit={
      @is_changed = false
      await Server.account.change_password(form)
      form.reset()
      @is_changed = true
    }
  >
    <Field
      label="Current password"
      name="old_password"
      type="password"
      required
      autocomplete="current-password"
    />
    <Field
      label="New password"
      name="new_password"
      type="password"
      required
      autocomplete="new-password"
    />
    <button class="primary">"Change password"</button>
    <p role="status">
      if @is_changed { "Your password has been changed." }
    </p>
  </form>
}
