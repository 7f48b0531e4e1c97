// How a case is described, wherever it comes up.
import locale
import ../../src/cases { Case }
import ../../src/conflicts { Pair }
import ./words { Words }

pub fn case_link(holder_id: Str, pair: Pair) -> Href {
  "/cases/{holder_id}/{pair.first}/{pair.second}"
}

pub fn when_held(case: Case) -> Text {
  if case.absences.is_empty() { return "Every day" }
  "While {locale.list(case.absences.map(person => person.name), list_type: :disjunction)} is away"
}

pub table status_label(is_excepted: Bool) -> Str {
  false => "Open"
  true  => "Excepted"
}

pub fn status_words(case: Case) -> Words {
  label = status_label(case.excepted_until is not none)
  if case.excepted_until is some(last_day) {
    return Words { label, notes: ["until {locale.date(last_day)}"] }
  }

  expired = case.last_exception else return Words { label }
  Words { label, notes: ["Exception ended {locale.date(expired.ends_on)}"] }
}

pub fn status_tone(case: Case) -> Literal {
  if case.excepted_until is none { "danger" } else { "success" }
}
