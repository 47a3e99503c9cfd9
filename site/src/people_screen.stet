// The admin's list of accounts. For anyone else the query is refused, and they get the error page.
import ../../src/people { Person }
import ../../src/roles { Role }
import ./layout { Shell }
import ./parts { Field }
import ./wording

view PeopleScreen() at "/people" in Shell {
  live everyone = await Server.people.list()

  <title>"People"</title>
  <hgroup>
    <h1>"People"</h1>
    <p>"Parents join by themselves. Invite the officers and the committee."</p>
  </hgroup>
  <div class="beside">
    <ul class="list">
      for person in @everyone.sorted_by(it => -Int(it.role)) { <PersonRow person={person}/> }
    </ul>
    <InviteForm/>
  </div>
}

view InviteForm() {
  <form
    class="card"
    on.submit={
      await Server.people.invite(form)
      form.reset()
    }
  >
    <h2>"Invite someone"</h2>
    <Field label="Their name" name="name" required autocomplete="off"/>
    <Field label="Their email" name="email" type="email" required autocomplete="off"/>
    <label>"Their role" <select name="role" value="committee"><RoleOptions/></select></label>
    <p class="muted">"An admin can demote or disable any other admin, including you."</p>
    <button class="primary">"Invite"</button>
  </form>
}

view RoleOptions() {
  for role in Role.all key role { <option value={role}>{wording.role(role)}</option> }
}

view PersonRow(person: Person) {
  <li tabindex="-1">
    <div>
      {person.name}
      <small>
        {person.email}
        if person.is_invited { " · invited" }
        if person.is_disabled { " · disabled" }
      </small>
    </div>
    if person.may_change {
      <RolePicker person={person} key={person.role}/>
      verb = if person.is_disabled { "Enable" } else { "Disable" }
      <button
        class="ghost"
        aria-label="{verb} {person.email}"
        on.click={await Server.people.set_disabled(person.id, not person.is_disabled)}
      >
        {verb}
      </button>
      if person.is_invited {
        <button
          class="ghost"
          aria-label="Delete {person.email}"
          on.click={await Server.people.withdraw(person.id)}
        >
          "Delete"
        </button>
      }
    } else {
      <span class="muted">"{wording.role(person.role)} (you)"</span>
    }
  </li>
}

view RolePicker(person: Person) {
  var role = person.role

  <select aria-label="Role of {person.email}" value={edit @role}><RoleOptions/></select>
  if @role != person.role {
    <button
      aria-label="Save the role of {person.email}"
      on.click={await Server.people.set_role(person.id, @role)}
    >
      "Save"
    </button>
  }
}
