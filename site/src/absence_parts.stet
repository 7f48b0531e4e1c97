// How an outcome is put into words, for an absence or for a candidate.
import locale
import extra/data_table { Column, FilterOption, column }
import ../../src/absences { Absence, Candidate, Freshness, Gain, Outcome }
import ../../src/named { Named }
import ./words { Words }

table outcome_label(outcome: Outcome) -> Str {
  :conflict  => "Conflict"
  :uncovered => "Nobody covers"
  :unknown   => "Not known"
  :excepted  => "Under an exception"
  :clear     => "No new conflict"
}

pub table outcome_tone(outcome: Outcome) -> Literal {
  :conflict              => "danger"
  :uncovered or :unknown => "warning"
  :excepted or :clear    => "success"
}

// The rows need a field `outcome`, with its Words.
pub fn outcome_column(field: Str) -> Column {
  options = Outcome.all.map(it => FilterOption { value: it.name, label: outcome_label(it) })
  column(field, "Outcome", options: options[..], cell_class: "wrap", also_shows: ["outcome"])
}

pub fn outcome_words(outcome: Outcome, reasons: List<Text> = []) -> Words {
  Words { label: outcome_label(outcome), notes: reasons }
}

pub fn explanation(absence: Absence) -> List<Text> {
  match absence.outcome {
    :conflict | :excepted => [pair_count(absence.shares.flat_map(it => it.gains))]
    :uncovered => [locale.list(absence.uncovered.map(duty => duty.name))]
    :unknown => {
      takers = absence.shares.filter(it => not it.duties.is_empty())
      doubts(absence.absent, absence.form) + takers.flat_map(it => doubts(it.person, it.form))
    }
    :clear => []
  }
}

// The same, for someone who could take all of the duties.
pub fn candidate_explanation(absence: Absence, candidate: Candidate) -> List<Text> {
  match candidate.outcome {
    :conflict | :excepted => [pair_count(candidate.gains)]
    :unknown => doubts(absence.absent, absence.form) + doubts(candidate.person, candidate.form)
    :uncovered | :clear => []
  }
}

// If some have no exception, this counts only those.
fn pair_count(gains: [Gain]) -> Text {
  open = gains.count(it => it.excepted_until is none)
  if open == 0 {
    return gains.size.with_noun("forbidden pair", "forbidden pairs")
  }

  "{open.with_noun("forbidden pair", "forbidden pairs")} with no exception"
}

fn doubts(person: Named, form: Freshness) -> List<Text> {
  match form {
    :missing => ["{person.name} hasn't sent a form"]
    :out_of_date => ["{person.name}'s form is out of date"]
    :up_to_date => []
  }
}
