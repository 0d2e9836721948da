// The fields that a sheet and a blockage share.
import editing { Draft }
import ../../src/entry { Entry }
import ./layout { Field }

pub view EntryFields(edit entry: Draft<Entry>, date_label: Str, note_hint: Str) {
  <div class="fields">
    <Field label={date_label} type="date" value={edit @entry.date} required/>
    <Field label="From marker (km)" inputmode="decimal" value={edit @entry.from} required/>
    <Field label="To marker (km)" inputmode="decimal" value={edit @entry.to} required/>
  </div>
  <div>
    <label>
      "Note (optional)"
      <textarea value={edit @entry.note} placeholder={note_hint}></textarea>
    </label>
  </div>
}
