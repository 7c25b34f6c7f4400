// The deadline and the note, which every announcement has, whether of one price or a list.
import locale
import ./layout { Field }

// As they're typed.
pub data Terms { due: Text, note: Text }

pub fn usual_terms() -> Terms { Terms { due: five_tomorrow(), note: "" } }

pub view TermsFields(edit terms: Terms) {
  <Field
    label="Stores finish by"
    name="due"
    type="datetime-local"
    required
    value={edit @terms.due}
  />
  <Field
    label="Note for the stores (optional)"
    name="note"
    autocomplete="off"
    value={edit @terms.note}
  />
}

fn five_tomorrow() -> Text {
  tomorrow = locale.local_date(Clock.now())?.plus_days(1) else return ""
  "{tomorrow}T17:00"
}
