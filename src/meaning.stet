// What the saved rows mean, in the brief's words. The claims in other files are stated in these
// terms. No code calls them, and they call none of the code that they judge.
part of state

pub spec fn form_in(stored: Private<Form>) -> Form {
  stored.read(private_rows.read_as(stored.owner)) else never
}

pub spec fn State.latest_form(self, person: Str) -> Form? { form_in(try @forms.row(person)) }

// Whether this is one of the forms that they've since replaced.
pub spec fn State.once_sent(self, person: Str, form: Form) -> Bool {
  any count: Int {
    @past_forms.row((Text(person), count)) is some(it) and form_in(it) == form
  }
}
