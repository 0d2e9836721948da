// The engineers' list of crews and accounts. For anyone else the query is refused, and they get the
// error page.
import calls { Seen }
import icons { Icon }
import extra/data_table
import widgets/dialog
import widgets/menus
import ../../src/account
import ../../src/crews { Crew, Posting }
import ../../src/people { Person }
import ../../src/roles { Role }
import ./crew_list { CrewList }
import ./labels { CrewBadge }
import ./layout { Field, Shell }

view PeopleScreen() at "/people" in Shell {
  live everyone = await Server.people.list()
  live crews = await Server.crews.list()
  live me = await Server.account.me()
  live columns = [
    data_table.column("name", "Name"),
    data_table.column("email", "Email"),
    data_table.column("role", "Works as"),
    data_table.actions_column("Change"),
  ]
  live table = data_table.table(@everyone, person => person.id, @columns, default_sort: "name")
  var is_inviting = false

  <title>"People"</title>
  <header>
    <h1>"People"</h1>
    <button class="primary" on.click={@is_inviting = true}>"Invite someone"</button>
  </header>
  <div class="columns">
    <section class="wide">
      <h2>"Accounts"</h2>
      <data_table.Table table={@table} label="Accounts">
        view cell(person, field) {
          match field {
            "role" => <Standing person={person}/>
            "actions" if person.may_change => <PersonMenu
              person={person}
              crews={@crews}
              is_admin={@me.is_admin}
            />
            "actions" => ""
            else => "{@table.cell_text(person, field)}"
          }
        }
      </data_table.Table>
      if @table.page_count > 1 { <data_table.Footer table={@table}/> }
    </section>
    <section>
      <h2>"Crews"</h2>
      <CrewList crews={@crews} everyone={@everyone}/>
    </section>
  </div>
  if @is_inviting {
    <InviteDialog is_admin={@me.is_admin} on.close={@is_inviting = false}/>
  }
}

view Standing(person: Person) {
  if person.crew is some(crew) {
    <CrewBadge crew={crew}/>
  } else {
    match person.role {
      :member => <span class="status warning">"Needs a crew"</span>
      :engineer => "Engineer"
      :admin => "Engineer and admin"
    }
  }
  if person.is_invited { <span class="muted">" (invited)"</span> }
  if person.is_disabled { <span class="muted">" (disabled)"</span> }
}

view PersonMenu(person: Person, crews: List<Crew>, is_admin: Bool) {
  <menus.Menu class="ghost icon" aria-label="Change {person.email}">
    view label() { <Icon name={icons.ellipsis}/> }
    if person.role is :member { <CrewChoices person={person} crews={crews}/> }
    for role in Role.all.filter(it => is_admin and it != person.role) key role {
      <menus.MenuItem on.click={await Server.people.set_role(person.id, role)}>
        "Make {role.name}"
      </menus.MenuItem>
    }
    <menus.MenuItem on.click={await Server.people.set_disabled(person.id, not person.is_disabled)}>
      if person.is_disabled { "Enable" } else { "Disable" }
    </menus.MenuItem>
    if person.is_invited {
      <menus.MenuItem on.click={await Server.people.withdraw(person.id)}>
        "Withdraw the invitation"
      </menus.MenuItem>
    }
  </menus.Menu>
}

// These stay as they were when the menu opened. If they followed a colleague's move, "Put in Yak"
// could turn into "Take out of Yak" just as it's pressed.
view CrewChoices(person: Person, crews: List<Crew>) {
  var shown = Posting { person_id: person.id, crew: person.crew?.number }

  for crew in crews {
    is_theirs = @shown.crew == crew.number
    <menus.MenuItem
      on.click={
        // allow(unchecked-edit): no refresh changes `shown`, so it's what they read.
        await Server.crews.assign(Seen.of(@shown), if is_theirs { none } else { crew.number })
      }
    >
      if is_theirs { "Take out of {crew.name}" } else { "Put in {crew.name}" }
    </menus.MenuItem>
  }
}

view InviteDialog(is_admin: Bool, on.close) {
  <dialog.Dialog aria-label="Invitation" on.close={on.close()}>
    <h2>"Invite someone"</h2>
    <form
      on.submit={
        await Server.people.invite(form)
        on.close()
      }
    >
      <Field label="Their name" name="name" required autocomplete="off"/>
      <Field label="Their email" name="email" type="email" required autocomplete="off"/>
      <label>
        "Their role"
        <select name="role">
          for role in Role.all.filter(it => is_admin or it is :member) key role {
            <option value={role}>{role.name}</option>
          }
        </select>
      </label>
      if is_admin {
        <p class="muted">"An admin can demote or disable any other admin, including you."</p>
      }
      <footer>
        <button type="button" on.click={on.close()}>"Cancel"</button>
        <button class="primary">"Invite"</button>
      </footer>
    </form>
  </dialog.Dialog>
}
