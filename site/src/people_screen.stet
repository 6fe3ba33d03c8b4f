// The manager's list of accounts. For anyone else the query is refused, and they get the error
// page.
import avatar { Avatar }
import calls
import widgets/menus
import ../../share/roles { Role }
import ../../src/people { Person }
import ./layout { Field, Shell }

view PeopleScreen() at "/people" in Shell {
  live everyone = await Server.people.list()

  <title>"People"</title>
  <header>
    <hgroup><h1>"People"</h1><p>"Only those who are invited here can sign in."</p></hgroup>
  </header>
  <div class="with-aside">
    <section class="card">
      <ul class="list people">
        for person in @everyone key person.standing.id { <PersonRow person={person}/> }
      </ul>
    </section>
    <InviteForm/>
  </div>
}

view InviteForm() {
  <form
    class="card"
    on.submit={
      await Server.people.invite(form)
      form.reset()
    }
  >
    <h2>"Invite someone"</h2>
    <Field label="Their name" name="name" required autocomplete="off"/>
    <Field label="Their email" name="email" type="email" required autocomplete="off"/>
    <label>
      "Their role"
      <select name="role" value="front_desk">
        for role in Role.all { <option value={role}>{role.title}</option> }
      </select>
    </label>
    <button class="primary">"Invite"</button>
    <dl class="duties">
      for role in Role.all { <div><dt>{role.title}</dt><dd>{role.duties}</dd></div> }
    </dl>
  </form>
}

view PersonRow(person: Person) {
  live standing = person.standing
  live decision = calls.deciding_on(@standing)

  <li tabindex="-1">
    <Avatar name={person.name}/>
    <div>{person.name}<small>{person.email}</small></div>
    if person.is_invited { <span class="badge warning">"Invited"</span> }
    if @standing.is_disabled { <span class="badge danger">"Disabled"</span> }
    <span class="badge">{@standing.role.title}</span>
    if person.may_change {
      <menus.Menu class="small" aria-label="Change {person.email}">
        view label() { "Change" }
        for role in Role.all if role != @standing.role {
          <menus.MenuItem on.click={await Server.people.set_role(@decision.seen, role)}>
            "Make {role.title.lower_ascii()}"
          </menus.MenuItem>
        }
        <menus.MenuItem
          on.click={await Server.people.set_disabled(@decision.seen, not @standing.is_disabled)}
        >
          if @standing.is_disabled { "Enable" } else { "Disable" }
        </menus.MenuItem>
        if person.is_invited {
          <menus.MenuItem on.click={await Server.people.withdraw(@decision.seen)}>
            "Withdraw the invitation"
          </menus.MenuItem>
        }
      </menus.Menu>
    }
  </li>
}
