// The field for a closing time, in a meeting's details and in an extension.
import editing { Draft }
import ../../share/closing_time
import ./layout { Field }

pub view ClosingTimeField(edit closes_at: Draft<Moment>) {
  <div>
    <Field label="Voting closes" type="datetime-local" value={edit @closes_at} required/>

    // A longer year never reaches the server, and the form only says that it isn't a date.
    if @closes_at.text().cut('-').0.size > 4 { <small role="status">{closing_time.too_far}</small> }
  </div>
}
