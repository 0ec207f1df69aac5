// The dispatcher's list of accounts. For a driver the query is refused, and they get the error
// page.
import avatar { Avatar }
import icons { Icon }
import extra/data_table
import widgets/dialog
import widgets/toasts
import ../../src/account
import ../../src/people { Person }
import ../../src/roles { Role }
import ./layout { Field, Shell }

view PeopleScreen() at "/people" in Shell {
  live everyone = await Server.people.list()
  live me = await Server.account.me()
  live columns = [
    data_table.column("name", "Name", also_shows: ["email"]),
    data_table.column("role", "Role", width: 200),
    data_table.column("changes", "Changes", cell_class: "wrap", has_data: false),
  ]
  live table = data_table.table(
    @everyone,
    person => person.id,
    @columns,
    default_sort: "name",
    is_paged: false,
  )
  var is_inviting = false

  <title>"People"</title>
  <main class="flow">
    <header>
      <hgroup>
        <h1>"People"</h1>
        <p>"Drivers join by invitation. Disabling one releases their entries for today."</p>
      </hgroup>
      <button class="primary" on.click={@is_inviting = true}>
        <Icon name={icons.user_plus}/>
        "Invite someone"
      </button>
    </header>
    <data_table.Table table={@table} label="People">
      view cell(person, field) {
        match field {
          "name" => <PersonLabel person={person}/>
          "role" => <RoleBadges person={person}/>
          else => <PersonButtons person={person} is_admin={@me.is_admin}/>
        }
      }
    </data_table.Table>
  </main>
  if @is_inviting {
    <InviteDialog is_admin={@me.is_admin} on.close={@is_inviting = false}/>
  }
}

view PersonLabel(person: Person) {
  <div class="person">
    <Avatar name={person.name}/>
    <div class="two-lines"><strong>{person.name}</strong><small>{person.email}</small></div>
  </div>
}

view RoleBadges(person: Person) {
  <div class="chips">
    <span class="badge" class.primary={person.role is not :driver}>{person.role.name}</span>
    if person.is_invited { <span class="badge warning">"invited"</span> }
    if person.is_disabled { <span class="badge danger">"disabled"</span> }
  </div>
}

view PersonButtons(person: Person, is_admin: Bool) {
  live verb = if person.is_disabled { "Enable" } else { "Disable" }

  if person.may_change {
    <div class="chips">
      for role in Role.all.filter(it => is_admin and it != person.role) key role {
        <button
          class="small"
          aria-label="Make {person.email} {role.name}"
          on.click={await Server.people.set_role(person.id, role)}
        >
          "Make {role.name}"
        </button>
      }
      <button
        class="small"
        aria-label="{@verb} {person.email}"
        on.click={await Server.people.set_disabled(person.id, not person.is_disabled)}
      >
        {@verb}
      </button>
      if person.is_invited {
        <button
          class="small"
          aria-label="Delete {person.email}"
          on.click={await Server.people.withdraw(person.id)}
        >
          "Delete"
        </button>
      }
    </div>
  }
}

view InviteDialog(is_admin: Bool, on.close) {
  <dialog.Dialog aria-label="Invitation" on.close={on.close()}>
    <form
      on.submit={
        await Server.people.invite(form)
        toasts.show("They've been mailed a link to choose a password.", kind: :success)
        on.close()
      }
    >
      <h2>"Invitation"</h2>
      <Field label="Their name" name="name" required autocomplete="off" autofocus/>
      <Field label="Their email" name="email" type="email" required autocomplete="off"/>
      <label>
        "Their role"
        <select name="role">
          for role in Role.all.filter(it => is_admin or it is :driver) key role {
            <option value={role}>{role.name}</option>
          }
        </select>
      </label>
      if is_admin {
        <p class="muted">"An admin can demote or disable any other admin, including you."</p>
      }
      <footer>
        <button class="primary">"Invite"</button>
        <button type="button" on.click={on.close()}>"Cancel"</button>
      </footer>
    </form>
  </dialog.Dialog>
}
