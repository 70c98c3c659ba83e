// A user's own account.
import messages
import ../../src/account
import ./layout { Field, Shell }

table Say      | text: Literal? {
  your_account | `Your account`
  back         | `Back`
  people       | `People`
  current      | `Current password`
  new_password | `New password`
  change       | `Change password`
  changed      | `Your password has been changed.`
}

Say is translated

view AccountScreen() at "/account" in Shell {
  live is_staff = await Server.account.is_staff()
  var is_changed = false

  <title>{say(:your_account)}</title>
  <nav class="row">
    <a href="/">{say(:back)}</a>
    if @is_staff { <a href="/people">{say(:people)}</a> }
  </nav>
  <h1>{say(:your_account)}</h1>
  <form
    class="card"
    on.submit={
      @is_changed = false
      await Server.account.change_password(form)
      form.reset()
      @is_changed = true
    }
  >
    <Field
      label={say(:current)}
      name="old_password"
      type="password"
      required
      autocomplete="current-password"
    />
    <Field
      label={say(:new_password)}
      name="new_password"
      type="password"
      required
      autocomplete="new-password"
    />
    <button class="primary">{say(:change)}</button>
    <p role="status">
      if @is_changed { {say(:changed)} }
    </p>
  </form>
}
