// What happens while each person is away, and who else could stand in for them.
import calls
import time { Date }
import server/backend { Now, ServerZone, Staff }
import ./access
import ./conflicts { Office, Pair }
import ./duties { NamedDuty }
import ./pairs { ListedPair }
import ./people { Named, named }
import ./roles
import ./state { State }
import ./suggestion { Proposal }

// A forbidden pair that a stand-in would come to hold, and the end of their exception for it.
pub data Gain { forbidden: ListedPair, excepted_until: Date? }

// The worst comes first.
pub type Outcome = conflict | uncovered | unknown | excepted | clear

// Someone's duties are only known from a form that's up to date.
pub type Freshness = missing | out_of_date | up_to_date

// One stand-in's part in an absence.
pub data Share { person: Named, form: Freshness, duties: List<NamedDuty>, gains: List<Gain> }

// What would happen if this person took all of the duties. `duties_in_common` counts those that
// they already perform.
pub data Cover {
  person: Named,
  form: Freshness,
  duties_in_common: Int,
  gains: List<Gain>,
  outcome: Outcome,
}

// `duty_count` is none if they haven't sent a form. `uncovered` has the duties that go to nobody.
pub data Absence {
  absent: Named,
  form: Freshness,
  duty_count: Int?,
  shares: List<Share>,
  uncovered: List<NamedDuty>,
  outcome: Outcome,
}

// There's no split for someone whose form is out of date, since their duties aren't known.
pub type Suggestion = not_needed | form_out_of_date | split(List<Proposal>)

// `stand_in_duties` has the names of each stand-in's own duties, by their id.
pub data AbsenceFile {
  absence: Absence,
  holds_a_pair: Bool,
  stand_in_duties: Map<Text, List<Text>>,
  suggestion: Suggestion,
  others: List<Cover>,
}

// ## What the auditor has to be told

spec fn Gain.is_true(self, db: State, person: Str, today: Date) -> Bool {
  @forbidden.is_true(db) and every day: Date {
    (@excepted_until == day) == db.is_excepted(person, @forbidden.pair.ids, today, day)
  }
}

spec fn Freshness.is_true(self, db: State, person: Str) -> Bool {
  (self is not :missing) == db.has_answered(person)
    and (self is :up_to_date) == db.is_up_to_date(person)
}

// Whether this has just the duties that they take and the pairs that they gain, with their own
// exception for each.
spec fn Share.is_true(self, db: State, absent: Str, today: Date) -> Bool {
  @person.is_true(db)
    and @form.is_true(db, @person.id)
    and (every id: Text {
      @duties.any(it => it.id == id) == db.takes(@person.id, id, absent)
    })
    and (every duty in @duties { duty.is_true(db) })
    and (every pair: Pair {
      @gains.any(gain => gain.forbidden.pair.ids == pair) == db.gains(@person.id, pair, absent)
    })
    and every gain in @gains { gain.is_true(db, @person.id, today) }
}

// Whether this has each pair that they would gain and no other, with their own exception for it.
spec fn Cover.is_true(self, db: State, absent: Str, today: Date) -> Bool {
  @person.is_true(db)
    and @form.is_true(db, @person.id)
    and @outcome.fits(
      has_open_pair: any gain in @gains { gain.excepted_until is none },
      has_gap: false,
      is_known: db.is_up_to_date(absent) and db.is_up_to_date(@person.id),
      has_pair: not @gains.is_empty(),
    )
    and (every pair: Pair {
      @gains.any(gain => gain.forbidden.pair.ids == pair) == db.would_gain(@person.id, pair, absent)
    })
    and every gain in @gains { gain.is_true(db, @person.id, today) }
}

spec fn Outcome.fits(
  self,
  has_open_pair: Bool,
  has_gap: Bool,
  is_known: Bool,
  has_pair: Bool,
) -> Bool {
  match self {
    :conflict => has_open_pair
    :uncovered => not has_open_pair and has_gap
    :unknown => not has_open_pair and not has_gap and not is_known
    :excepted => not has_open_pair and not has_gap and is_known and has_pair
    :clear => not has_gap and is_known and not has_pair
  }
}

spec fn Outcome.looks_safe(self) -> Bool { self is :excepted | :clear }

spec fn Absence.is_true(self, db: State, today: Date) -> Bool {
  @absent.is_true(db)
    and @form.is_true(db, @absent.id)
    and (@duty_count is not none) == db.has_answered(@absent.id)
    and (@duty_count is some(count) and count > 0)
      == (any duty: Text { db.performs(@absent.id, duty) })
    and are_the_shares(@shares, db, @absent.id, today)
    and are_the_gaps(@uncovered, db, @absent.id)
    and @outcome.fits(
      has_open_pair: any it in @shares {
        any gain in it.gains { gain.excepted_until is none }
      },
      has_gap: not @uncovered.is_empty(),
      is_known: is_known(db, @absent.id),
      has_pair: any it in @shares { not it.gains.is_empty() },
    )
}

// Whether their form is up to date, and so is that of everyone who takes a duty.
spec fn is_known(db: State, absent: Str) -> Bool {
  db.is_up_to_date(absent) and every person: Text, duty: Text {
    if db.takes(person, duty, absent) { db.is_up_to_date(person) }
  }
}

spec fn AbsenceFile.is_true(self, db: State, today: Date) -> Bool {
  id = @absence.absent.id
  @absence.is_true(db, today)
    and @holds_a_pair == (any pair: Pair { db.forbids(pair) and db.holds_both(id, pair, none) })
    and @suggestion.is_true(db, id, @absence.outcome)
    and are_the_others(@others, db, id, today)
}

spec fn Suggestion.is_true(self, db: State, absent: Str, outcome: Outcome) -> Bool {
  (self is :not_needed) == (outcome is :unknown | :clear) and match self {
    :not_needed => true
    :form_out_of_date => not db.is_up_to_date(absent)
    :split(split) => db.is_up_to_date(absent) and suggestion.is_split_of(split, db, absent)
  }
}

spec fn are_the_shares(shares: [Share], db: State, absent: Str, today: Date) -> Bool {
  (every person: Text {
    shares.any(it => it.person.id == person) == is_stand_in(db, person, absent)
  }) and every it in shares { it.is_true(db, absent, today) }
}

// Someone with nothing to hand over still has their main stand-in.
spec fn is_stand_in(db: State, person: Str, absent: Str) -> Bool {
  if any duty: Text { db.performs(absent, duty) } {
    any duty: Text { db.takes(person, duty, absent) }
  } else {
    db.is_main_stand_in(person, absent)
  }
}

spec fn are_the_gaps(gaps: [NamedDuty], db: State, absent: Str) -> Bool {
  (every id: Text { gaps.any(it => it.id == id) == is_gap(db, id, absent) })
    and every duty in gaps { duty.is_true(db) }
}

spec fn is_gap(db: State, duty: Str, absent: Str) -> Bool {
  db.performs(absent, duty) and every person: Text { not db.takes(person, duty, absent) }
}

// Whether everyone else in the office is considered, and nobody looks safer than they are.
spec fn are_the_others(covers: [Cover], db: State, absent: Str, today: Date) -> Bool {
  (every person: Text {
    covers.any(it => it.person.id == person) == is_other(db, person, absent)
  }) and every it in covers { it.is_true(db, absent, today) }
}

// There's nothing to try without the absent person's form, or for a stand-in who has all of the
// duties already.
spec fn is_other(db: State, person: Str, absent: Str) -> Bool {
  has_them_all = is_stand_in(db, person, absent) and every duty: Text {
    if db.performs(absent, duty) { db.takes(person, duty, absent) }
  }

  db.has_answered(absent) and db.works_here(person) and person != absent and not has_them_all
}

// ## Working it out

// Lists everyone in the office.
export query list(staff: Staff, db: State, now: Now, zone: ServerZone) -> List<Absence> {
  claim if roles.is_auditor(staff.role) { succeeds }
  claim if succeeds {
    every person: Text {
      result.any(it => it.absent.id == person) == db.works_here(person)
    }
  }

  claim if succeeds {
    every absence in result { absence.is_true(db, zone.to_local(now).date) }
  }

  // An absence never looks safe on the strength of a form that's missing or out of date.
  claim if succeeds {
    every it in result {
      if it.outcome.looks_safe() { is_known(db, it.absent.id) }
    }
  }

  // Nor does the office as a whole.
  claim if succeeds and result.all(it => it.outcome.looks_safe()) {
    every person: Text {
      if db.works_here(person) { db.is_up_to_date(person) }
    }
  }

  (office, today) = (access.office(db, staff), zone.to_local(now).date)
  db.present_people().map(((id, _)) => absence_of(db, office, id, today))
}

export query file(staff: Staff, db: State, now: Now, zone: ServerZone, id: Text) -> AbsenceFile {
  claim if roles.is_auditor(staff.role) { succeeds == db.works_here(id) }
  claim if succeeds {
    result.absence.absent.id == id and result.is_true(db, zone.to_local(now).date)
  }

  // Nor does anyone who could stand in.
  claim if succeeds {
    every it in result.others {
      if it.outcome.looks_safe() { db.is_up_to_date(id) and db.is_up_to_date(it.person.id) }
    }
  }

  // Nor does a suggestion rest on such a form, or give anyone a duty of a forbidden pair that they
  // would then hold both of.
  claim if succeeds and result.suggestion is :split(split) {
    every person: Text, duty: Text {
      if suggestion.gives(split, person, duty) {
        db.is_up_to_date(id) and db.is_up_to_date(person) and every pair: Pair {
          if db.forbids(pair) and (pair.first == duty or pair.second == duty) {
            not suggestion.would_hold(split, db, person, pair.first)
              or not suggestion.would_hold(split, db, person, pair.second)
          }
        }
      }
    }
  }

  (office, today) = (access.office(db, staff), zone.to_local(now).date)
  if not db.is_present(id) { fail calls.not_found("That person isn't in the office.") }

  absence = absence_of(db, office, id, today)
  AbsenceFile {
    holds_a_pair: office.forbidden.any(
      pair => office.has_ticked(id, pair.first) and office.has_ticked(id, pair.second)
    ),
    stand_in_duties: Map.of(
      absence.shares,
      it => (it.person.id, duty_names(db, office, it.person.id)),
    ),
    suggestion: suggest(db, office, absence),
    others: other_covers(db, office, id, today),
    absence,
  }
}

fn absence_of(db: State, office: Office, id: Str, today: Date) -> Absence {
  proved require db.is_described_by(office)
  claim succeeds and result.absent.id == id and result.is_true(db, today)

  (form, shares, uncovered) =
    (freshness(office, id), shares_of(db, office, id, today), gaps(db, office, id))
  prove every it in shares {
    if it.duties.first() is some(duty) { db.takes(it.person.id, duty.id, id) }
  }

  prove every person: Text, duty: Text {
    if db.takes(person, duty, id) {
      any it in shares { it.person.id == person and not it.duties.is_empty() }
    }
  }

  outcome = outcome_of(
    has_open_pair: shares.any(it => it.gains.any(gain => gain.excepted_until is none)),
    has_gap: not uncovered.is_empty(),
    is_known: form is :up_to_date
      and shares.all(it => it.duties.is_empty() or it.form is :up_to_date),
    has_pair: shares.any(it => not it.gains.is_empty()),
  )

  duty_count = office.posts.get(id)?.duties.size
  Absence { absent: named(db, id), form, duty_count, shares, uncovered, outcome }
}

fn shares_of(db: State, office: Office, absent: Str, today: Date) -> List<Share> {
  proved require db.is_described_by(office)
  claim succeeds and are_the_shares(result, db, absent, today)

  taken = stand_ins(db, office, absent)
  taken.keys().map(id => share(db, office, id, taken[id], absent, today))
}

// Gives the duties that each takes.
fn stand_ins(db: State, office: Office, absent: Str) -> Map<Text, List<Text>> {
  proved require db.is_described_by(office)
  claim every person: Text { result.has(person) == is_stand_in(db, person, absent) }
  claim every person, taken in result {
    every duty: Text { taken.has(duty) == db.takes(person, duty, absent) }
  }

  var taken = office.shares(absent)
  if office.posts.get(absent) is some(post)
      and post.duties.is_empty()
      and post.stand_in is some(main) {
    taken[main] = []
  }

  taken
}

fn share(
  db: State,
  office: Office,
  stand_in: Str,
  taken: [Text],
  absent: Str,
  today: Date,
) -> Share {
  proved require db.is_described_by(office)
  proved require every duty: Text { taken.has(duty) == db.takes(stand_in, duty, absent) }
  claim succeeds and result.person.id == stand_in and result.is_true(db, absent, today)

  Share {
    person: named(db, stand_in),
    form: freshness(office, stand_in),
    duties: taken.map(id => duties.named(db, id)),
    gains: office.pairs_gained(stand_in, taken).map(pair => gain_of(db, stand_in, pair, today)),
  }
}

fn gaps(db: State, office: Office, absent: Str) -> List<NamedDuty> {
  proved require db.is_described_by(office)
  claim are_the_gaps(result, db, absent)

  ids = office.uncovered(absent)
  prove every id: Text { ids.has(id) == is_gap(db, id, absent) }
  ids.map(id => duties.named(db, id))
}

fn suggest(db: State, office: Office, absence: Absence) -> Suggestion {
  proved require db.is_described_by(office) and absence.form.is_true(db, absence.absent.id)
  claim result.is_true(db, absence.absent.id, absence.outcome)

  if absence.outcome is :unknown | :clear { return :not_needed }
  if absence.form is not :up_to_date { return :form_out_of_date }
  :split(suggestion.split(db, office, absence.absent.id))
}

fn other_covers(db: State, office: Office, absent: Str, today: Date) -> List<Cover> {
  proved require db.is_described_by(office)
  claim succeeds and are_the_others(result, db, absent, today)

  other_people(db, office, absent).map(other => cover(db, office, other, absent, today))
}

fn other_people(db: State, office: Office, absent: Str) -> List<Text> {
  proved require db.is_described_by(office)
  claim every person: Text { result.has(person) == is_other(db, person, absent) }

  if not office.posts.has(absent) { return [] }
  (all_duties, taken) = (office.duties_of(absent), stand_ins(db, office, absent))
  db.present_people().map(((id, _)) => id).filter(id => {
    has_them_all = taken.get(id) is some(theirs) and all_duties.all(duty => theirs.has(duty))
    id != absent and not has_them_all
  })
}

fn cover(db: State, office: Office, stand_in: Str, absent: Str, today: Date) -> Cover {
  proved require db.is_described_by(office)
  claim succeeds and result.person.id == stand_in and result.is_true(db, absent, today)

  inherited = office.duties_of(absent)
  gains = office.pairs_gained(stand_in, inherited).map(pair => gain_of(db, stand_in, pair, today))
  form = freshness(office, stand_in)
  outcome = outcome_of(
    has_open_pair: gains.any(gain => gain.excepted_until is none),
    has_gap: false,
    is_known: form is :up_to_date and freshness(office, absent) is :up_to_date,
    has_pair: not gains.is_empty(),
  )

  duties_in_common = inherited.count(duty => office.has_ticked(stand_in, duty))
  Cover { person: named(db, stand_in), form, duties_in_common, gains, outcome }
}

fn freshness(office: Office, person: Str) -> Freshness {
  post = office.posts.get(person) else return :missing
  if post.is_out_of_date { :out_of_date } else { :up_to_date }
}

table outcome_of(has_open_pair: Bool, has_gap: Bool, is_known: Bool, has_pair: Bool) -> Outcome {
  true | _    | _     | _    => :conflict
  _    | true | _     | _    => :uncovered
  _    | _    | false | _    => :unknown
  _    | _    | _     | true => :excepted
  _    | _    | _     | _    => :clear
}

fn gain_of(db: State, stand_in: Str, pair: Pair, today: Date) -> Gain {
  claim succeeds == db.forbids(pair)
  claim if succeeds {
    result.forbidden.pair.ids == pair and result.is_true(db, stand_in, today)
  }

  Gain {
    forbidden: pairs.listed(db, pair),
    excepted_until: db.excepted_until(stand_in, pair, today),
  }
}

fn duty_names(db: State, office: Office, person: Str) -> List<Text> {
  office.duties_of(person).map(id => db.duty(id).wording.name)
}
