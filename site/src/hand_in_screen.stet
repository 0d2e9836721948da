// Where a crew hands in the day's sheet.
import editing { Draft }
import router
import ../../src/entry { Entry }
import ../../src/pass
import ../../src/sheets
import ./entry_fields { EntryFields }
import ./layout { Shell }

view HandInScreen() at "/hand-in" in Shell {
  live today = await Server.pass.today()
  var draft = Draft<Entry>.blank().preset((edit new) => new.date.set(@today))

  <title>"Hand in a sheet"</title>
  <header>
    <hgroup>
      <h1>"Hand in a sheet"</h1>
      <p>"One stretch on one day. If you worked in two places, hand in two sheets."</p>
    </hgroup>
  </header>
  <form
    class="card long-form"
    edits={edit @draft}
    key={1}
    on.submit={
      number = await Server.sheets.hand_in(form)
      router.push("/sheets/{number}")
    }
  >
    <EntryFields
      entry={edit @draft}
      date_label="Date cleared"
      note_hint="Only your crew and the engineers can read this."
    />
    <footer><button class="primary">"Hand in"</button></footer>
  </form>
}
