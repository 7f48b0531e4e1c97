// How the auditors' screens describe a form.
import locale
import ../../src/state { FormStatus }
import ./words { Words }

pub table status_label(status: FormStatus) -> Str {
  :not_sent      => "Not sent"
  :stand_in_left => "Stand-in has left"
  :out_of_date   => "Out of date"
  :up_to_date    => "Up to date"
}

pub view FormStatusLabel(status: FormStatus) {
  tone: Literal = match status {
    :up_to_date => "success"
    :not_sent => "danger"
    :stand_in_left | :out_of_date => "warning"
  }

  <span class="status {tone}">{status_label(status)}</span>
}

pub fn stand_in_words(names: [Text]) -> Words {
  Words { label: if names.is_empty() { "Nobody" } else { locale.list(names) } }
}
