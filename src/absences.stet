// What happens while each person is away, and who else could stand in for them.
import calls
import time { Date }
import server/backend { Now, ServerZone, Staff }
import ./access
import ./conflicts { Office, Pair }
import ./pairs { ListedPair }
import ./people { Named, named }
import ./roles
import ./state { State }

// A forbidden pair that a stand-in would come to hold, and the end of their exception for it.
pub data Gain { forbidden: ListedPair, excepted_until: Date? }

// The worst comes first.
pub type Outcome = conflict | uncovered | unknown | excepted | clear

// Someone's duties are only known from a form that's up to date.
pub type Freshness = missing | out_of_date | up_to_date

// What would happen if this person stood in.
pub data Cover { person: Named, form: Freshness, gains: List<Gain>, outcome: Outcome }

pub data Absence {
  absent: Named,
  form: Freshness,
  duty_count: Int,
  stand_in: Cover?,
  outcome: Outcome,
}

// `handed_over` and `stand_in_duties` are duties' names.
pub data AbsenceFile {
  absence: Absence,
  handed_over: List<Text>,
  holds_a_pair: Bool,
  stand_in_duties: List<Text>,
  others: List<Cover>,
}

// ## What the auditor has to be told

spec fn Gain.is_true(self, db: State, person: Str, today: Date) -> Bool {
  @forbidden.is_true(db) and every day: Date {
    (@excepted_until == day) == db.is_excepted(person, @forbidden.pair.ids, today, day)
  }
}

spec fn Freshness.is_true(self, db: State, person: Str) -> Bool {
  (self is not :missing) == db.has_answered(person)
    and (self is :up_to_date) == db.is_up_to_date(person)
}

// Whether this has each pair that they would gain and no other, with their own exception for it.
spec fn Cover.is_true(self, db: State, absent: Str, today: Date) -> Bool {
  @person.is_true(db)
    and @form.is_true(db, @person.id)
    and @outcome.fits(@gains, db.is_up_to_date(absent) and db.is_up_to_date(@person.id))
    and (every pair: Pair {
      @gains.any(gain => gain.forbidden.pair.ids == pair) == db.would_gain(@person.id, pair, absent)
    })
    and every gain in @gains { gain.is_true(db, @person.id, today) }
}

spec fn Outcome.fits(self, gains: [Gain], are_both_up_to_date: Bool) -> Bool {
  are_all_excepted = every gain in gains { gain.excepted_until is not none }
  match self {
    :conflict => not are_all_excepted
    :uncovered => false
    :unknown => are_all_excepted and not are_both_up_to_date
    :excepted => are_all_excepted and are_both_up_to_date and not gains.is_empty()
    :clear => are_both_up_to_date and gains.is_empty()
  }
}

spec fn Outcome.looks_safe(self) -> Bool { self is :excepted | :clear }

spec fn Absence.is_true(self, db: State, today: Date) -> Bool {
  @absent.is_true(db)
    and @form.is_true(db, @absent.id)
    and (@duty_count > 0) == (any duty: Text { db.performs(@absent.id, duty) })
    and is_stand_in(@stand_in, db, @absent.id, today)
    and if @duty_count > 0 {
      @outcome == (@stand_in?.outcome else Outcome.uncovered)
    } else {
      @outcome == if db.is_up_to_date(@absent.id) { Outcome.clear } else { Outcome.unknown }
    }
}

spec fn AbsenceFile.is_true(self, db: State, today: Date) -> Bool {
  id = @absence.absent.id
  @absence.is_true(db, today)
    and @holds_a_pair == (any pair: Pair { db.forbids(pair) and db.holds_both(id, pair, none) })
    and are_the_others(@others, db, id, today)
}

// Whether this is about the stand-in whom they've named, or is none because they have none.
spec fn is_stand_in(cover: Cover?, db: State, absent: Str, today: Date) -> Bool {
  (every person: Text { (cover?.person.id == person) == db.is_main_stand_in(person, absent) })
    and if cover is some(it) { it.is_true(db, absent, today) }
}

// Whether everyone else in the office is considered, and nobody looks safer than they are.
spec fn are_the_others(covers: [Cover], db: State, absent: Str, today: Date) -> Bool {
  (every person: Text {
    covers.any(it => it.person.id == person) == is_other(db, person, absent)
  }) and every it in covers { it.is_true(db, absent, today) }
}

spec fn is_other(db: State, person: Str, absent: Str) -> Bool {
  db.works_here(person) and person != absent and not db.is_main_stand_in(person, absent)
}

// ## Working it out

// Lists everyone who has sent a form.
export query list(staff: Staff, db: State, now: Now, zone: ServerZone) -> List<Absence> {
  claim if roles.is_auditor(staff.role) { succeeds }
  claim if succeeds {
    every person: Text {
      result.any(it => it.absent.id == person) == db.has_answered(person)
    }
  }

  claim if succeeds {
    every absence in result { absence.is_true(db, zone.to_local(now).date) }
  }

  // An absence never looks safe on the strength of a form that's missing or out of date.
  claim if succeeds {
    every it in result {
      if it.outcome.looks_safe() {
        db.is_up_to_date(it.absent.id) and every duty: Text, person: Text {
          if db.performs(it.absent.id, duty) and db.is_main_stand_in(person, it.absent.id) {
            db.is_up_to_date(person)
          }
        }
      }
    }
  }

  (office, today) = (access.office(db, staff), zone.to_local(now).date)
  office.posts.keys().map(id => absence_of(db, office, id, today))
}

export query file(staff: Staff, db: State, now: Now, zone: ServerZone, id: Text) -> AbsenceFile {
  claim if roles.is_auditor(staff.role) { succeeds == db.has_answered(id) }
  claim if succeeds {
    result.absence.absent.id == id and result.is_true(db, zone.to_local(now).date)
  }

  // Nor does anyone who could stand in.
  claim if succeeds {
    every it in result.others {
      if it.outcome.looks_safe() { db.is_up_to_date(id) and db.is_up_to_date(it.person.id) }
    }
  }

  (office, today) = (access.office(db, staff), zone.to_local(now).date)
  post =
    office.posts.get(id) else fail calls.not_found("That person has left, or hasn't sent a form.")
  AbsenceFile {
    absence: absence_of(db, office, id, today),
    handed_over: duty_names(db, office, id),
    holds_a_pair: office.conflicts().any(found => found.holder == id and found.absent is none),
    stand_in_duties: post.stand_in.map(stand_in => duty_names(db, office, stand_in)) else [],
    others: other_covers(db, office, id, today),
  }
}

fn absence_of(db: State, office: Office, id: Str, today: Date) -> Absence {
  proved require db.is_described_by(office)
  claim succeeds and result.absent.id == id and result.is_true(db, today)

  (duty_count, stand_in) = (office.duties_of(id).size, named_cover(db, office, id, today))
  form = freshness(office, id)
  outcome: Outcome = if duty_count > 0 {
    stand_in?.outcome else :uncovered
  } else {
    outcome_of([], form is :up_to_date)
  }

  Absence { absent: named(db, id), form, duty_count, stand_in, outcome }
}

fn named_cover(db: State, office: Office, absent: Str, today: Date) -> Cover? {
  proved require db.is_described_by(office)
  claim succeeds and is_stand_in(result, db, absent, today)

  stand_in = try office.posts.get(absent)?.stand_in
  cover(db, office, stand_in, absent, today)
}

fn other_covers(db: State, office: Office, absent: Str, today: Date) -> List<Cover> {
  proved require db.is_described_by(office)
  claim succeeds and are_the_others(result, db, absent, today)

  stand_in = office.posts.get(absent)?.stand_in
  others = db.present_people().map(((id, _)) => id).filter(id => id != absent and id != stand_in)
  prove every person: Text { others.has(person) == is_other(db, person, absent) }
  others.map(other => cover(db, office, other, absent, today))
}

fn cover(db: State, office: Office, stand_in: Str, absent: Str, today: Date) -> Cover {
  proved require db.is_described_by(office)
  claim succeeds and result.person.id == stand_in and result.is_true(db, absent, today)

  gains = office.pairs_gained(stand_in, office.duties_of(absent)).map(pair => gain_of(db, stand_in, pair, today))
  form = freshness(office, stand_in)
  is_known = form is :up_to_date and freshness(office, absent) is :up_to_date
  Cover { person: named(db, stand_in), form, outcome: outcome_of(gains, is_known), gains }
}

fn freshness(office: Office, person: Str) -> Freshness {
  post = office.posts.get(person) else return :missing
  if post.is_out_of_date { :out_of_date } else { :up_to_date }
}

fn outcome_of(gains: [Gain], is_known: Bool) -> Outcome {
  if gains.any(gain => gain.excepted_until is none) { return :conflict }
  if not is_known { return :unknown }
  if gains.is_empty() { :clear } else { :excepted }
}

fn gain_of(db: State, stand_in: Str, pair: Pair, today: Date) -> Gain {
  claim succeeds == db.forbids(pair)
  claim if succeeds {
    result.forbidden.pair.ids == pair and result.is_true(db, stand_in, today)
  }

  Gain {
    forbidden: pairs.listed(db, pair),
    excepted_until: db.excepted_until(stand_in, pair, today),
  }
}

fn duty_names(db: State, office: Office, person: Str) -> List<Text> {
  office.duties_of(person).map(id => db.duty(id).wording.name)
}
