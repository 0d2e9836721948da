// The fields that a sheet and a blockage share.
import editing { Draft }
import time
import ../../share/entry { Note }
import ../../share/stretch { Marker }
import ./layout { Field }

pub view EntryFields(
  edit date: Draft<time.Date>,
  edit from: Draft<Marker>,
  edit to: Draft<Marker>,
  edit note: Draft<Note>,
  date_label: Str,
  note_hint: Str,
) {
  <div class="fields">
    <Field label={date_label} type="date" value={edit @date} required/>
    <Field label="From marker (km)" inputmode="decimal" value={edit @from} required/>
    <Field label="To marker (km)" inputmode="decimal" value={edit @to} required/>
  </div>
  <div>
    <label>
      "Note (optional)"
      <textarea value={edit @note} placeholder={note_hint}></textarea>
    </label>
  </div>
}
