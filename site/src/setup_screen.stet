// Where an engineer describes the pass: its two ends, and the landmarks between them.
import editing { Draft }
import icons { Icon }
import router
import ../../share/geography { Place, Zone }
import ../../src/setup
import ./layout { Field, Shell }

view SetupScreen() at "/setup" in Shell {
  live saved = await Server.setup.description()
  var draft = Draft.of(@saved)

  <title>"Describe the pass"</title>
  <header>
    <hgroup>
      <h1>"Describe the pass"</h1>
      <p>"All of the road between its two ends counts as snowbound on the first day of work."</p>
    </hgroup>
  </header>
  <form
    class="card long-form"
    edits={edit @draft}
    key={1}
    on.submit={
      await Server.setup.describe(form)
      router.push("/")
    }
  >
    <div class="fields">
      <Field label="Name of the pass" value={edit @draft.name} required/>
      <Field label="First day of work" type="date" value={edit @draft.first_day} required/>
      <label>
        "Local time"
        <select value={edit @draft.zone}>
          for zone in Zone.all { <option value={zone.name}>{zone.label}</option> }
        </select>
      </label>
    </div>
    <h2>"Where winter closed the road"</h2>
    <div class="fields"><PlaceFields title="Near end" place={edit @draft.start}/></div>
    <div class="fields"><PlaceFields title="Far end" place={edit @draft.end}/></div>
    <h2>"Landmarks"</h2>
    <p class="muted">"The summit, camps and bridges give the drawing its shape."</p>
    for i, _ in @draft.landmarks {
      <div class="fields">
        <PlaceFields title="Landmark {i + 1}" place={edit @draft.landmarks[i].place}/>
        <button
          type="button"
          class="ghost icon"
          aria-label="Remove landmark {i + 1}"
          on.click={_ = @draft.landmarks.remove(i)}
        >
          <Icon name={icons.x}/>
        </button>
      </div>
    }
    <footer>
      <button type="button" on.click={@draft.landmarks.add().id.set(Random.below(1 << 50))}>
        "Add a landmark"
      </button>
      <button class="primary">"Save the pass"</button>
    </footer>
  </form>
}

view PlaceFields(title: Str, edit place: Draft<Place>) {
  <Field label={title} value={edit @place.name} required/>
  <Field
    label="Marker (km)"
    aria-label="{title} marker"
    inputmode="decimal"
    value={edit @place.marker}
    required
  />
  <Field
    label="Height (m)"
    aria-label="{title} height"
    inputmode="numeric"
    value={edit @place.altitude}
    required
  />
}
