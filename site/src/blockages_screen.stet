// The snowfalls and slides, newest first, with an engineer's buttons to record or strike one out.
import calls
import editing { Draft }
import locale
import time
import extra/data_table
import widgets/dialog
import ../../share/cause { Cause }
import ../../share/entry { Entry }
import ../../share/stretch { Stretch }
import ../../share/timing { Timing }
import ../../src/account
import ../../src/blockages { Listed }
import ../../src/pass
import ./entry_fields { EntryFields }
import ./layout { Shell }
import ./previews { BlockageStakes, StillClearWarning }
import ./reason_dialog { ReasonDialog }

view BlockagesScreen() at "/blockages" in Shell {
  live blockages = await Server.blockages.list()
  live today = await Server.pass.today()
  live me = await Server.account.me()
  live columns = [
    data_table.column("cause", "What fell"),
    data_table.column("date", "Date"),
    data_table.column("markers", "Stretch", has_data: false),
    data_table.column("note", "Note", sortable: false, cell_class: "wrap"),
    data_table.column("author", "Recorded by"),
    data_table.actions_column("Strike out", width: 110),
  ]
  live table = data_table.table(@blockages, it => "{it.number}", @columns, default_sort: "-date")
  var is_recording = false

  <title>"Blockages"</title>
  <header>
    <hgroup>
      <h1>"Snowfalls and slides"</h1>
      <p>"Cleared road that one of these covers can earn credit again."</p>
    </hgroup>
    if @me.is_engineer {
      <button class="primary" on.click={@is_recording = true}>"Record a blockage"</button>
    }
  </header>
  <data_table.Table table={@table} label="Blockages" empty="Nothing has fallen since work began.">
    view cell(blockage, field) {
      match field {
        "actions" => if @me.is_engineer and blockage.struck is none {
          <StrikeButton blockage={blockage}/>
        }
        "note" => <Remarks blockage={blockage}/>
        "author" => "{blockage.author}"
        else => if blockage.struck is none {
          "{fact(blockage, field)}"
        } else {
          <del>{fact(blockage, field)}</del>
        }
      }
    }
  </data_table.Table>
  if @table.page_count > 1 { <data_table.Footer table={@table}/> }
  if @is_recording {
    <RecordDialog today={@today} on.close={@is_recording = false}/>
  }
}

fn fact(blockage: Listed, field: Str) -> Text {
  match field {
    "cause" => "{blockage.cause.label} {blockage.number}"
    "date" => locale.date(blockage.date)
    else => blockage.stretch.label()
  }
}

view Remarks(blockage: Listed) {
  <div>
    <div>{blockage.note}</div>
    if blockage.struck is some(struck) {
      <div class="danger">"Struck out by {struck.by}: {struck.reason}"</div>
    }
  </div>
}

view StrikeButton(blockage: Listed) {
  live decision = calls.deciding_on(blockage)
  live title = "Strike out {blockage.cause.name} {blockage.number}"
  var is_asking = false

  <button class="ghost small" aria-label={@title} on.click={@is_asking = true}>"Strike out"</button>
  if @is_asking {
    <ReasonDialog
      title={@title}
      verb="Strike it out"
      on.give={await Server.blockages.strike_out(@decision.seen, value)}
      on.close={@is_asking = false}
    >
      <p class="muted">"It stays on this list, but no longer blocks {blockage.stretch.label()}."</p>
      <BlockageStakes date={blockage.date} stretch={blockage.stretch} number={blockage.number}/>
    </ReasonDialog>
  }
}

view RecordDialog(today: time.Date, on.close) {
  var draft = Draft<Entry>.blank().preset((edit new) => new.date.set(today))
  var timing: Timing? = none
  live date = if @draft.date.value() is some(fell_on) {
    @timing?.date_to_save(fell_on)
  } else {
    none
  }

  <dialog.AlertDialog aria-label="New blockage" class="roomy" on.close={on.close()}>
    <h2>"Record a blockage"</h2>
    <form
      edits={edit @draft}
      key={1}
      on.submit={
        _ = await Server.blockages.record(form)
        on.close()
      }
    >
      <label>
        "What fell"
        <select name="cause">
          for cause in Cause.all { <option value={cause.name}>{cause.label}</option> }
        </select>
      </label>
      <EntryFields
        date={edit @draft.date}
        from={edit @draft.from}
        to={edit @draft.to}
        note={edit @draft.note}
        date_label="Date it fell"
        note_hint="Every crew can read this."
      />
      <fieldset name="timing">
        <legend>"When did it fall?"</legend>
        for choice in Timing.all {
          <label>
            <input
              type="radio"
              name="timing"
              value={choice.name}
              checked={@timing == choice}
              on.change={@timing = choice}
              required
            />
            {choice.label}
          </label>
        }
      </fieldset>
      if @date is some(date) {
        <p role="status">"It will be saved under {locale.date(date)}."</p>
        if @draft.value() is some(typed)
            and Stretch.between(typed.from, typed.to) is some(stretch) {
          <StillClearWarning date={date} stretch={stretch}/>
          <BlockageStakes date={date} stretch={stretch}/>
        }
      }
      <footer>
        <button type="button" on.click={on.close()}>"Cancel"</button>
        <button class="primary">"Record"</button>
      </footer>
    </form>
  </dialog.AlertDialog>
}
