// What the auditor has to be told of an absence, for the claims in absences.stet. No code calls
// these.
part of absences

spec fn Gain.is_true(self, db: State, person: Str, today: Date) -> Bool {
  @forbidden.is_true(db) and every day: Date {
    (@excepted_until == day) == db.is_excepted(person, @forbidden.pair.ids, today, day)
  }
}

spec fn Freshness.is_true(self, db: State, person: Str) -> Bool {
  (self is not :missing) == db.has_answered(person)
    and (self is :up_to_date) == db.is_up_to_date(person)
}

// Whether this has just the duties that they take and the pairs that they gain, with their own
// exception for each.
spec fn Share.is_true(self, db: State, absent: Str, today: Date) -> Bool {
  @person.is_true(db)
    and @form.is_true(db, @person.id)
    and (every id: Text {
      @duties.any(it => it.id == id) == db.takes(@person.id, id, absent)
    })
    and (every duty in @duties { duty.is_true(db) })
    and (every pair: Pair {
      @gains.any(gain => gain.forbidden.pair.ids == pair) == db.gains(@person.id, pair, absent)
    })
    and every gain in @gains { gain.is_true(db, @person.id, today) }
}

// Whether this has each pair that they would gain and no other, with their own exception for it.
spec fn Candidate.is_true(self, db: State, absent: Str, today: Date) -> Bool {
  @person.is_true(db)
    and @form.is_true(db, @person.id)
    and @outcome.fits(
      has_open_pair: any gain in @gains { gain.excepted_until is none },
      has_gap: false,
      is_known: db.is_up_to_date(absent) and db.is_up_to_date(@person.id),
      has_pair: not @gains.is_empty(),
    )
    and (every pair: Pair {
      @gains.any(gain => gain.forbidden.pair.ids == pair) == db.would_gain(@person.id, pair, absent)
    })
    and every gain in @gains { gain.is_true(db, @person.id, today) }
}

spec fn Outcome.fits(
  self,
  has_open_pair: Bool,
  has_gap: Bool,
  is_known: Bool,
  has_pair: Bool,
) -> Bool {
  match self {
    :conflict => has_open_pair
    :uncovered => not has_open_pair and has_gap
    :unknown => not has_open_pair and not has_gap and not is_known
    :excepted => not has_open_pair and not has_gap and is_known and has_pair
    :clear => not has_gap and is_known and not has_pair
  }
}

spec fn Outcome.looks_safe(self) -> Bool { self is :excepted | :clear }

spec fn Absence.is_true(self, db: State, today: Date) -> Bool {
  @absent.is_true(db)
    and @form.is_true(db, @absent.id)
    and (@duty_count is not none) == db.has_answered(@absent.id)
    and (@duty_count is some(count) and count > 0)
      == (any duty: Text { db.performs(@absent.id, duty) })
    and are_the_shares(@shares, db, @absent.id, today)
    and are_the_gaps(@uncovered, db, @absent.id)
    and @outcome.fits(
      has_open_pair: any it in @shares {
        any gain in it.gains { gain.excepted_until is none }
      },
      has_gap: not @uncovered.is_empty(),
      is_known: is_known(db, @absent.id),
      has_pair: any it in @shares { not it.gains.is_empty() },
    )
}

// Whether their form is up to date, and so is that of everyone who takes a duty.
spec fn is_known(db: State, absent: Str) -> Bool {
  db.is_up_to_date(absent) and every person: Text, duty: Text {
    if db.takes(person, duty, absent) { db.is_up_to_date(person) }
  }
}

spec fn AbsenceFile.is_true(self, db: State, today: Date) -> Bool {
  id = @absence.absent.id
  @absence.is_true(db, today)
    and @holds_a_pair == (any pair: Pair { db.forbids(pair) and db.holds_both(id, pair, none) })
    and @suggestion.is_true(db, id, @absence.outcome)
    and are_the_candidates(@others, db, id, today)
}

spec fn Suggestion.is_true(self, db: State, absent: Str, outcome: Outcome) -> Bool {
  (self is :not_needed) == (outcome is :unknown | :clear) and match self {
    :not_needed => true
    :form_out_of_date => not db.is_up_to_date(absent)
    :split(split) => db.is_up_to_date(absent) and suggestion.is_split_of(split, db, absent)
  }
}

spec fn are_the_shares(shares: [Share], db: State, absent: Str, today: Date) -> Bool {
  (every person: Text {
    shares.any(it => it.person.id == person) == is_stand_in(db, person, absent)
  }) and every it in shares { it.is_true(db, absent, today) }
}

// Someone with nothing to hand over still has their main stand-in.
spec fn is_stand_in(db: State, person: Str, absent: Str) -> Bool {
  if any duty: Text { db.performs(absent, duty) } {
    any duty: Text { db.takes(person, duty, absent) }
  } else {
    db.is_main_stand_in(person, absent)
  }
}

spec fn are_the_gaps(gaps: [NamedDuty], db: State, absent: Str) -> Bool {
  (every id: Text { gaps.any(it => it.id == id) == is_gap(db, id, absent) })
    and every duty in gaps { duty.is_true(db) }
}

spec fn is_gap(db: State, duty: Str, absent: Str) -> Bool {
  db.performs(absent, duty) and every person: Text { not db.takes(person, duty, absent) }
}

// Whether everyone else in the office is considered, and nobody looks safer than they are.
spec fn are_the_candidates(candidates: [Candidate], db: State, absent: Str, today: Date) -> Bool {
  (every person: Text {
    candidates.any(it => it.person.id == person) == is_candidate(db, person, absent)
  }) and every it in candidates { it.is_true(db, absent, today) }
}

// There's nothing to try without the absent person's form, or for a stand-in who has all of the
// duties already.
spec fn is_candidate(db: State, person: Str, absent: Str) -> Bool {
  db.has_answered(absent)
    and db.works_here(person)
    and person != absent
    and not has_them_all(db, person, absent)
}

spec fn has_them_all(db: State, person: Str, absent: Str) -> Bool {
  is_stand_in(db, person, absent) and every duty: Text {
    if db.performs(absent, duty) { db.takes(person, duty, absent) }
  }
}
