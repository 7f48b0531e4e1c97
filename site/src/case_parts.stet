// How a case is described, wherever it comes up.
import locale
import ../../src/cases { Case }
import ../../src/conflicts { Pair }

pub fn case_link(holder_id: Str, pair: Pair) -> Href {
  "/cases/{holder_id}/{pair.first}/{pair.second}"
}

pub fn when_held(case: Case) -> Text {
  if case.absences.is_empty() { return "Every day" }
  "While {locale.list(case.absences.map(person => person.name), list_type: :disjunction)} is away"
}

pub view CaseStatus(case: Case) {
  <span class="two-lines">
    if case.excepted_until is some(last_day) {
      <span class="status success">"Excepted"</span>
      <small>"until {locale.date(last_day)}"</small>
    } else {
      <span class="status danger">"Open"</span>
      if case.last_exception is some(expired) {
        <small>"Exception ended {locale.date(expired.ends_on)}"</small>
      }
    }
  </span>
}
