// The crews and who is in each, with forms to add one and to rename one.
import editing { Draft }
import locale
import ../../src/crews { Crew }
import ../../src/people { Person }
import ./labels { CrewBadge }

pub view CrewList(crews: List<Crew>, everyone: List<Person>) {
  if crews.is_empty() {
    <p class="muted">"Add a crew, and then put people in it so that they can hand in sheets."</p>
  }
  <ul class="list crews">
    for crew in crews {
      members = everyone.filter(person => person.crew == crew and not person.is_disabled)
      <CrewRow crew={crew} names={members.map(person => copy person.name)}/>
    }
  </ul>
  <form
    class="row"
    on.submit={
      _ = await Server.crews.add(form)
      form.reset()
    }
  >
    <div><input name="name" aria-label="New crew" placeholder="New crew" required/></div>
    <button>"Add crew"</button>
  </form>
}

view CrewRow(crew: Crew, names: List<Text>) {
  var is_renaming = false

  <li tabindex="-1">
    if @is_renaming {
      <RenameForm crew={crew} on.close={@is_renaming = false}/>
    } else {
      <div>
        <CrewBadge crew={crew}/>
        <small>
          if names.is_empty() { "Nobody yet" } else { {locale.list(names)} }
        </small>
      </div>
      <button class="ghost small" aria-label="Rename {crew.name}" on.click={@is_renaming = true}>
        "Rename"
      </button>
    }
  </li>
}

view RenameForm(crew: Crew, on.close) {
  var draft = Draft.of(crew.name)

  <form
    class="row"
    edits={edit @draft}
    key={crew.number}
    on.submit={
      await Server.crews.rename(crew.number, form)
      on.close()
    }
  >
    <div><input aria-label="Name of the crew" value={edit @draft} required autofocus/></div>
    <button>"Save"</button>
    <button type="button" class="ghost" on.click={on.close()}>"Cancel"</button>
  </form>
}
