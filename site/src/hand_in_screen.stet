// Where a crew hands in the day's sheet, or a correction of an earlier one.
import calls
import drafts
import editing { Draft }
import router
import time
import ../../share/entry { Entry, Note, SheetEntry }
import ../../share/stretch { Marker, kilometers, marker_at }
import ../../src/account
import ../../src/crews { Crew }
import ../../src/pass { Standing }
import ../../src/register
import ../../src/sheets
import ./entry_fields { EntryFields }
import ./labels { CrewBadge }
import ./layout { Shell }
import ./previews { SheetPreview }
import ./road_bar { RoadBar }
import ./sheet_screen { ReturnNotice }

view HandInScreen() at "/hand-in" in Shell {
  live today = await Server.pass.today()
  live standing = await Server.pass.standing(none)
  live me = await Server.account.me()
  live all_crews = await Server.register.all_crews()
  var draft = Draft<SheetEntry>.blank().preset((edit new) => new.date.set(@today))
  live typed_for = @draft.crew.value() else none
  live has_begun = @draft.from.text() != "" or @draft.to.text() != "" or @draft.note.text() != ""
  live named_crew = @all_crews.first_where(it => it.number == (@typed_for else @me.crew?.number))

  // The crew goes in the draft, so that it's kept on the device with the rest. As a preset, it
  // would hold a kept sheet back until they pressed "Continue here".
  task fix_the_crew {
    run while @has_begun and @typed_for is none and @me.crew is not none

    @draft.crew.set(@me.crew?.number)
  }

  <title>"Hand in a sheet"</title>
  <header>
    <hgroup>
      <h1>"Hand in a sheet"</h1>
      <p>"One stretch on one day. If you worked in two places, hand in two sheets."</p>
    </hgroup>
  </header>
  <form
    class="card long-form"
    edits={edit @draft}
    key={1}
    on.submit={
      number = await Server.sheets.hand_in(form) catch error {
        if error.code == "other_crew" { @draft.crew.set(@me.crew?.number) }
        fail error
      }
      router.push("/sheets/{number}")
    }
  >
    // Without this, yesterday's markers would come back after a reload under today's date.
    <drafts.Autosave name="sheet"/>
    if @standing is some(road) { <RoadHint standing={road}/> }
    <SheetFields
      date={edit @draft.date}
      from={edit @draft.from}
      to={edit @draft.to}
      note={edit @draft.note}
      entry={@draft.value()?.entry()}
      crew={@named_crew}
    />
    <footer><button class="primary">"Hand in"</button></footer>
  </form>
}

view RoadHint(standing: Standing) {
  road = standing.pass.road()
  (from, to) = (road.from + standing.clear_from_start, road.to - standing.clear_from_end)

  <p class="muted">
    if standing.blocked == 0 {
      "The road runs from {road.label()}, and is all reported clear."
    } else {
      "The road runs from {road.label()}, and is closed from km {kilometers(from)} to {kilometers(to)}."
    }
  </p>
  <RoadBar whole={road} pieces={standing.pieces}/>
}

view CorrectionScreen(number: Int) at "/sheets/{number}/correct" in Shell {
  live page = await Server.register.one(number)
  live sheet = @page.sheet
  live decision = calls.deciding_on(@sheet)

  // allow(unchecked-edit): a sheet's date and markers never change, and the correction is a new one.
  var draft = Draft.of(Entry {
    date: @sheet.date,
    from: marker_at(@sheet.stretch.from),
    to: marker_at(@sheet.stretch.to),
  })

  <title>"Correct sheet {number}"</title>
  <header>
    <hgroup>
      <h1>"Correct sheet {number}"</h1>
      <p>"The correction replaces it. It's a new sheet, and goes to the back of the line."</p>
    </hgroup>
  </header>
  <ReturnNotice page={@page} class="long-form"/>
  <form
    class="card long-form"
    edits={edit @draft}
    key={number}
    on.submit={
      correction = await Server.sheets.correct(@decision.seen, form)
      router.push("/sheets/{correction}")
    }
  >
    <SheetFields
      date={edit @draft.date}
      from={edit @draft.from}
      to={edit @draft.to}
      note={edit @draft.note}
      entry={@draft.value()}
      crew={@sheet.crew}
      replaces={number}
    />
    <footer>
      <button type="button" on.click={router.push("/sheets/{number}")}>"Cancel"</button>
      <button class="primary">"Hand in the correction"</button>
    </footer>
  </form>
}

// What both forms show. Their drafts have different types, so this takes each field's. `entry` is
// what they hold together, once that's valid.
view SheetFields(
  edit date: Draft<time.Date>,
  edit from: Draft<Marker>,
  edit to: Draft<Marker>,
  edit note: Draft<Note>,
  entry: Entry?,
  crew: Crew?,
  replaces: Int? = none,
) {
  <EntryFields
    date={edit @date}
    from={edit @from}
    to={edit @to}
    note={edit @note}
    date_label="Date cleared"
    note_hint="Only your crew and the engineers can read this."
  />
  <SheetPreview entry={entry} replaces={replaces}/>
  if crew is some(named) { <p>"This sheet is for " <CrewBadge crew={named}/></p> }
}
