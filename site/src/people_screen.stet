// The staff's list of accounts. For anyone else the query is refused, and they get the error page.
import messages
import ../../src/account
import ../../src/people { Person }
import ../../src/roles { Role }
import ./layout { Field, Shell }

table Say                             | text: Literal? {
  people                              | `People`
  back                                | `Back`
  invite_someone                      | `Invite someone`
  their_name                          | `Their name`
  their_email                         | `Their email`
  their_role                          | `Their role`
  warning                             | `An admin can demote or disable any other admin, including you.`
  invite                              | `Invite`
  invited                             | `, invited`
  enable                              | `Enable`
  disable                             | `Disable`
  delete                              | `Delete`
  role(role: Role)                    | `{role, select, admin {admin} staff {staff} other {member}}`
  make(role: Text)                    | `Make {role}`
  make_named(email: Text, role: Text) | `Make {email} {role}`
}

Say is translated

view PeopleScreen() at "/people" in Shell {
  live everyone = await Server.people.list()
  live is_admin = await Server.account.is_admin()

  <title>{say(:people)}</title>
  <nav><a href="/account">{say(:back)}</a></nav>
  <h1>{say(:people)}</h1>
  <ul class="list">
    for person in @everyone { <PersonRow person={person} is_admin={@is_admin}/> }
  </ul>
  <h2>{say(:invite_someone)}</h2>
  <form
    class="card"
    on.submit={
      await Server.people.invite(form)
      form.reset()
    }
  >
    <Field label={say(:their_name)} name="name" required autocomplete="off"/>
    <Field label={say(:their_email)} name="email" type="email" required autocomplete="off"/>
    <label>
      {say(:their_role)}
      <select name="role">
        for role in Role.all.filter(it => @is_admin or it is :member) key role {
          <option value={role}>{say(:role(role))}</option>
        }
      </select>
    </label>
    if @is_admin {
      <p class="muted">{say(:warning)}</p>
    }
    <button class="primary">{say(:invite)}</button>
  </form>
}

view PersonRow(person: Person, is_admin: Bool) {
  <li tabindex="-1">
    <div>
      "{person.name} ({person.email})"
      <small>
        {say(:role(person.role))}
        if person.is_invited { {say(:invited)} }
      </small>
    </div>
    if person.may_change {
      for role in Role.all.filter(it => is_admin and it != person.role) key role {
        <button
          aria-label={say(:make_named(person.email, say(:role(role))))}
          on.click={await Server.people.set_role(person.id, role)}
        >
          {say(:make(say(:role(role))))}
        </button>
      }
      verb = if person.is_disabled { say(:enable) } else { say(:disable) }
      <button
        aria-label="{verb} {person.email}"
        on.click={await Server.people.set_disabled(person.id, not person.is_disabled)}
      >
        {verb}
      </button>
      if person.is_invited {
        <button
          aria-label="{say(:delete)} {person.email}"
          on.click={await Server.people.withdraw(person.id)}
        >
          {say(:delete)}
        </button>
      }
    }
  </li>
}
