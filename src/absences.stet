// What happens while each person is away, and who else could stand in for them. The claims
// are stated in the terms of absences_meaning.stet.
part absences_meaning

import calls
import time { Date }
import server/backend { Now, ServerZone, Staff }
import ./access
import ./conflicts { Office, Pair }
import ./duties { NamedDuty }
import ./named { Named, named }
import ./pairs { ListedPair }
import ./roles
import ./state { State }
import ./suggestion { Proposal }

// A forbidden pair that a stand-in would come to hold, and the end of their exception for it.
pub data Gain { forbidden: ListedPair, excepted_until: Date? }

// The worst comes first.
pub type Outcome = conflict | uncovered | unknown | excepted | clear

// Whether a form can be relied on for someone's own duties. FormStatus can't say, since it gives
// :stand_in_left whether or not the form is out of date. Otherwise the two agree.
pub type Freshness = missing | out_of_date | up_to_date

// The duties that one stand-in really takes, by the absent person's form.
pub data Share { person: Named, form: Freshness, duties: List<NamedDuty>, gains: List<Gain> }

// A colleague who could stand in instead, and what would happen if they took all of the duties.
// `duties_in_common` counts those that they already perform.
pub data Candidate {
  person: Named,
  form: Freshness,
  duties_in_common: Int,
  gains: List<Gain>,
  outcome: Outcome,
}

// `duty_count` is none if they haven't sent a form. `uncovered` has the duties that go to nobody.
pub data Absence {
  absent: Named,
  form: Freshness,
  duty_count: Int?,
  shares: List<Share>,
  uncovered: List<NamedDuty>,
  outcome: Outcome,
}

// There's no split for someone whose form is out of date, since their duties aren't known.
pub type Suggestion = not_needed | form_out_of_date | split(List<Proposal>)

// `stand_in_duties` has the names of each stand-in's own duties, by their id. `others` is who else
// could stand in.
pub data AbsenceFile {
  absence: Absence,
  holds_a_pair: Bool,
  stand_in_duties: Map<Text, List<Text>>,
  suggestion: Suggestion,
  others: List<Candidate>,
}

// ## The queries

// Lists everyone in the office.
export query list(staff: Staff, db: State, now: Now, zone: ServerZone) -> List<Absence> {
  claim if roles.is_auditor(staff.role) { succeeds }
  claim if succeeds {
    every person: Text {
      result.any(it => it.absent.id == person) == db.works_here(person)
    }
  }

  claim if succeeds {
    every absence in result { absence.is_true(db, zone.to_local(now).date) }
  }

  // An absence never looks safe on the strength of a form that's missing or out of date.
  claim if succeeds {
    every it in result {
      if it.outcome.looks_safe() { is_known(db, it.absent.id) }
    }
  }

  // Nor does the office as a whole.
  claim if succeeds and result.all(it => it.outcome.looks_safe()) {
    every person: Text {
      if db.works_here(person) { db.is_up_to_date(person) }
    }
  }

  (office, today) = (access.office(db, staff), zone.to_local(now).date)
  db.present_people().map(((id, _)) => absence_of(db, office, id, today))
}

export query file(staff: Staff, db: State, now: Now, zone: ServerZone, id: Text) -> AbsenceFile {
  claim if roles.is_auditor(staff.role) { succeeds == db.works_here(id) }
  claim if succeeds {
    result.absence.absent.id == id and result.is_true(db, zone.to_local(now).date)
  }

  // Nor does anyone who could stand in.
  claim if succeeds {
    every it in result.others {
      if it.outcome.looks_safe() { db.is_up_to_date(id) and db.is_up_to_date(it.person.id) }
    }
  }

  // Nor does a suggestion rest on such a form, or give anyone a duty of a forbidden pair that they
  // would then hold both of.
  claim if succeeds and result.suggestion is :split(split) {
    every person: Text, duty: Text {
      if suggestion.gives(split, person, duty) {
        db.is_up_to_date(id) and db.is_up_to_date(person) and every pair: Pair {
          if db.forbids(pair) and (pair.first == duty or pair.second == duty) {
            not suggestion.would_hold(split, db, person, pair.first)
              or not suggestion.would_hold(split, db, person, pair.second)
          }
        }
      }
    }
  }

  (office, today) = (access.office(db, staff), zone.to_local(now).date)
  if not db.is_present(id) { fail calls.not_found("That person isn't in the office.") }

  absence = absence_of(db, office, id, today)
  AbsenceFile {
    holds_a_pair: office.forbidden.any(
      pair => office.has_ticked(id, pair.first) and office.has_ticked(id, pair.second)
    ),
    stand_in_duties: Map.of(
      absence.shares,
      it => (it.person.id, duty_names(db, office, it.person.id)),
    ),
    suggestion: suggest(db, office, absence),
    others: candidates(db, office, id, today),
    absence,
  }
}

fn suggest(db: State, office: Office, absence: Absence) -> Suggestion {
  proved require db.is_described_by(office) and absence.form.is_true(db, absence.absent.id)
  claim result.is_true(db, absence.absent.id, absence.outcome)

  if absence.outcome is :unknown | :clear { return :not_needed }
  if absence.form is not :up_to_date { return :form_out_of_date }
  :split(suggestion.split(db, office, absence.absent.id))
}

fn duty_names(db: State, office: Office, person: Str) -> List<Text> {
  office.duties_of(person).map(id => db.duty(id).wording.name)
}

// ## The absence as the form has it

fn absence_of(db: State, office: Office, id: Str, today: Date) -> Absence {
  proved require db.is_described_by(office)
  claim succeeds and result.absent.id == id and result.is_true(db, today)

  (form, shares, uncovered) =
    (freshness(office, id), shares_of(db, office, id, today), gaps(db, office, id))
  prove every it in shares {
    if it.duties.first() is some(duty) { db.takes(it.person.id, duty.id, id) }
  }

  prove every person: Text, duty: Text {
    if db.takes(person, duty, id) {
      any it in shares { it.person.id == person and not it.duties.is_empty() }
    }
  }

  outcome = outcome_of(
    has_open_pair: shares.any(it => it.gains.any(gain => gain.excepted_until is none)),
    has_gap: not uncovered.is_empty(),
    is_known: form is :up_to_date
      and shares.all(it => it.duties.is_empty() or it.form is :up_to_date),
    has_pair: shares.any(it => not it.gains.is_empty()),
  )

  duty_count = office.posts.get(id)?.duties.size
  Absence { absent: named(db, id), form, duty_count, shares, uncovered, outcome }
}

fn shares_of(db: State, office: Office, absent: Str, today: Date) -> List<Share> {
  proved require db.is_described_by(office)
  claim succeeds and are_the_shares(result, db, absent, today)

  var taken = office.inherited_from(absent)

  // Someone who ticks nothing is still shown with their main stand-in.
  if office.posts.get(absent) is some(post)
      and post.duties.is_empty()
      and post.stand_in is some(main) {
    taken[main] = []
  }

  prove every person: Text { taken.has(person) == is_stand_in(db, person, absent) }
  prove every person, ids in taken {
    every duty: Text { ids.has(duty) == db.takes(person, duty, absent) }
  }

  taken.keys().map(id => share_of(db, office, id, taken[id], absent, today))
}

fn share_of(
  db: State,
  office: Office,
  stand_in: Str,
  taken: [Text],
  absent: Str,
  today: Date,
) -> Share {
  proved require db.is_described_by(office)
  proved require every duty: Text { taken.has(duty) == db.takes(stand_in, duty, absent) }
  claim succeeds and result.person.id == stand_in and result.is_true(db, absent, today)

  Share {
    person: named(db, stand_in),
    form: freshness(office, stand_in),
    duties: taken.map(id => duties.named(db, id)),
    gains: gains_of(db, office, stand_in, taken, today),
  }
}

fn gaps(db: State, office: Office, absent: Str) -> List<NamedDuty> {
  proved require db.is_described_by(office)
  claim are_the_gaps(result, db, absent)

  ids = office.uncovered(absent)
  prove every id: Text { ids.has(id) == is_gap(db, id, absent) }
  ids.map(id => duties.named(db, id))
}

// ## Who else could stand in

fn candidates(db: State, office: Office, absent: Str, today: Date) -> List<Candidate> {
  proved require db.is_described_by(office)
  claim succeeds and are_the_candidates(result, db, absent, today)

  candidate_ids(db, office, absent).map(id => try_instead(db, office, id, absent, today))
}

fn candidate_ids(db: State, office: Office, absent: Str) -> List<Text> {
  proved require db.is_described_by(office)
  claim every person: Text { result.has(person) == is_candidate(db, person, absent) }

  if not office.posts.has(absent) { return [] }
  everyone = db.present_people().map(((id, _)) => id)
  everyone.filter(id => id != absent and not takes_all(db, office, id, absent))
}

fn takes_all(db: State, office: Office, person: Str, absent: Str) -> Bool {
  proved require db.is_described_by(office)
  claim result == has_them_all(db, person, absent)

  post = office.posts.get(absent) else return false
  if post.duties.is_empty() { return post.stand_in == person }
  post.duties.all(duty => post.taker(duty) == person)
}

fn try_instead(db: State, office: Office, person: Str, absent: Str, today: Date) -> Candidate {
  proved require db.is_described_by(office)
  claim succeeds and result.person.id == person and result.is_true(db, absent, today)

  inherited = office.duties_of(absent)
  (form, gains) = (freshness(office, person), gains_of(db, office, person, inherited, today))
  outcome = outcome_of(
    has_open_pair: gains.any(gain => gain.excepted_until is none),
    has_gap: false,
    is_known: form is :up_to_date and freshness(office, absent) is :up_to_date,
    has_pair: not gains.is_empty(),
  )

  duties_in_common = inherited.count(duty => office.has_ticked(person, duty))
  Candidate { person: named(db, person), form, duties_in_common, gains, outcome }
}

// ## What goes for a stand-in and a candidate alike

fn freshness(office: Office, person: Str) -> Freshness {
  post = office.posts.get(person) else return :missing
  if post.is_out_of_date { :out_of_date } else { :up_to_date }
}

table outcome_of(has_open_pair: Bool, has_gap: Bool, is_known: Bool, has_pair: Bool) -> Outcome {
  true | _    | _     | _    => :conflict
  _    | true | _     | _    => :uncovered
  _    | _    | false | _    => :unknown
  _    | _    | _     | true => :excepted
  _    | _    | _     | _    => :clear
}

fn gains_of(db: State, office: Office, person: Str, inherited: [Text], today: Date) -> List<Gain> {
  office.pairs_gained(person, inherited).map(pair => gain_of(db, person, pair, today))
}

fn gain_of(db: State, person: Str, pair: Pair, today: Date) -> Gain {
  claim succeeds == db.forbids(pair)
  claim if succeeds {
    result.forbidden.pair.ids == pair and result.is_true(db, person, today)
  }

  Gain { forbidden: pairs.listed(db, pair), excepted_until: db.excepted_until(person, pair, today) }
}
