// Filling in paper forms, and having Sue save them.
import calls { ExportCall, Seen }
import ../../share/shares { Split }
import ../access { FormFile }
import ../ballot { Form }
import ../forms
import ./accounts { Member }
import ./company { Company }
import ./votes { all_in_favor }

// `first` is its vote on the accounts, and `second` on the articles.
pub fn form_of(firm: Company, first: Split?, second: Split?, proxy_id: Text? = none) -> Form {
  var form = Form { proxy_id }
  if first is some(split) { form.votes[firm.accounts] = split }
  if second is some(split) { form.votes[firm.articles] = split }
  form
}

pub fn form_in_favor_of_both(firm: Company, holder: Member) -> Form {
  form_of(firm, all_in_favor(holder), all_in_favor(holder))
}

// A form that puts 100 shares in favor of each of these resolutions, for a test with no Company.
pub fn form_in_favor_of(resolution_ids: [Str], proxy_id: Text? = none) -> Form {
  Form { votes: Map.of(resolution_ids, id => (Text(id), Split { in_favor: 100 })), proxy_id }
}

pub fn form_on_file(firm: Company, holder: Member) -> FormFile {
  firm.sue.client.send(Server.forms.get(firm.id, holder.id))
}

// The call that saves a form, from a screen that's up to date now.
pub fn save_form_call(firm: Company, holder: Member, form: Form?) -> ExportCall<()> {
  Server.forms.save(firm.id, holder.id, Seen.of(form_on_file(firm, holder).revision), form)
}

// Records or replaces a holder's form, or withdraws it if `form` is none.
pub fn save_form(firm: Company, holder: Member, form: Form?) {
  firm.sue.client.send(save_form_call(firm, holder, form))
}
