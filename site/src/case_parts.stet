// How a case is described, wherever it comes up.
import locale
import ../../src/cases { Case }
import ../../src/conflicts { Pair }

pub fn case_link(holder_id: Str, pair: Pair) -> Href {
  "/cases/{holder_id}/{pair.first}/{pair.second}"
}

pub fn when_held(case: Case) -> Text {
  if case.absences.is_empty() { return "Every day" }
  "While {locale.list(case.absences.map(person => person.name), list_type: :disjunction)} is away"
}

pub fn status_label(case: Case) -> Text {
  if case.excepted_until is none { "Open" } else { "Excepted" }
}

pub fn status_detail(case: Case) -> Text? {
  if case.excepted_until is some(last_day) { return "until {locale.date(last_day)}" }
  case.last_exception.map(expired => "Exception ended {locale.date(expired.ends_on)}")
}

pub view CaseStatus(case: Case) {
  live is_open = case.excepted_until is none

  <span class="two-lines">
    <span class="status" class.danger={@is_open} class.success={not @is_open}>
      {status_label(case)}
    </span>
    if status_detail(case) is some(detail) { <small>{detail}</small> }
  </span>
}
