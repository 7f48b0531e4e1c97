// Suggests who could take each of an absent person's duties. It never goes back on a choice, so it
// can miss a split that exists.
import extra/text_order
import ./conflicts { Office, Pair }
import ./duties { NamedDuty }
import ./named { Named, named }
import ./state { State }

// `on_form` is who takes the duty today. `suggested` is none if nobody safe was found.
pub data Proposal { duty: NamedDuty, on_form: Named?, suggested: Named? }

// ## What the auditor has to be told

pub spec fn gives(split: [Proposal], person: Str, duty: Str) -> Bool {
  any it in split { it.duty.id == duty and it.suggested?.id == person }
}

pub spec fn would_hold(split: [Proposal], db: State, person: Str, duty: Str) -> Bool {
  db.performs(person, duty) or gives(split, person, duty)
}

// Exceptions make nobody safe.
spec fn is_safe_for(split: [Proposal], db: State, person: Str, duty: Str, absent: Str) -> Bool {
  person != absent and db.is_up_to_date(person) and every pair: Pair {
    if db.forbids(pair) {
      not (pair.first == duty and would_hold(split, db, person, pair.second))
        and not (pair.second == duty and would_hold(split, db, person, pair.first))
    }
  }
}

// Whether it goes to someone safe, who is its present stand-in if they are, or else nobody is safe.
spec fn Proposal.is_true(self, split: [Proposal], db: State, absent: Str) -> Bool {
  @duty.is_true(db)
    and (if @on_form is some(it) { it.is_true(db) })
    and (if @suggested is some(it) { it.is_true(db) })
    and every person: Text {
      is_safe = is_safe_for(split, db, person, @duty.id, absent)
      (@on_form?.id == person) == db.takes(person, @duty.id, absent)
        and (if @suggested?.id == person { is_safe })
        and (if is_safe { @suggested is not none })
        and (if is_safe and @on_form?.id == person { @suggested?.id == person })
    }
}

pub spec fn is_split_of(split: [Proposal], db: State, absent: Str) -> Bool {
  (every duty: Text {
    split.any(it => it.duty.id == duty) == db.performs(absent, duty)
  }) and every it in split { it.is_true(split, db, absent) }
}

// ## Working it out

// A form's duties are in the order that they were added, as their ids are.
pub fn split(db: State, office: Office, absent: Str) -> List<Proposal> {
  proved require db.is_described_by(office)
  claim is_split_of(result, db, absent)

  post = office.posts.get(absent) else return []
  given = assign(db, office, absent)
  proposals = post.duties.map(id => Proposal {
    duty: duties.named(db, id),
    on_form: post.taker(id).map(person => named(db, person)),
    suggested: given.get(id).map(person => named(db, person)),
  })

  prove every person: Text, duty: Text {
    gives(proposals, person, duty) == (given.get(duty) == person)
  }

  prove every person: Text, duty: Text {
    is_safe_for(proposals, db, person, duty, absent)
      == can_take(office, given, person, duty, absent)
  }

  proposals
}

// This is is_safe_for, in the terms of the search.
spec fn can_take(
  office: Office,
  given: Map<Text, Text>,
  person: Str,
  duty: Str,
  absent: Str,
) -> Bool {
  person != absent and has_room(office, given, person, duty)
}

spec fn has_room(office: Office, given: Map<Text, Text>, person: Str, duty: Str) -> Bool {
  office.posts.get(person)?.is_out_of_date == false and every other: Text {
    if office.are_rivals(duty, other) {
      not office.performs(person, other) and given.get(other) != person
    }
  }
}

spec fn is_all_safe(office: Office, given: Map<Text, Text>, absent: Str) -> Bool {
  every duty, person in given {
    office.performs(absent, duty) and can_take(office, given, person, duty, absent)
  }
}

spec fn stays_if_safe(office: Office, given: Map<Text, Text>, duty: Str, absent: Str) -> Bool {
  every person: Text {
    if office.takes(person, duty, absent) and can_take(office, given, person, duty, absent) {
      given.get(duty) == person
    }
  }
}

spec fn is_given_if_safe(office: Office, given: Map<Text, Text>, duty: Str, absent: Str) -> Bool {
  given.has(duty) or every person: Text { not can_take(office, given, person, duty, absent) }
}

// Gives who is suggested for each duty that has someone safe.
fn assign(db: State, office: Office, absent: Str) -> Map<Text, Text> {
  claim is_all_safe(office, result, absent)
  claim every duty: Text {
    if office.performs(absent, duty) {
      stays_if_safe(office, result, duty, absent) and is_given_if_safe(office, result, duty, absent)
    }
  }

  var given = Map<Text, Text>()
  post = office.posts.get(absent) else return given
  for done, duty in post.duties {
    invariant is_all_safe(office, given, absent)
    invariant every it, person in given { post.taker(it) == person }
    invariant every it in post.duties[..done] { stays_if_safe(office, given, it, absent) }

    person = post.taker(duty) else continue
    if person != absent and is_safe(office, given, person, office.rivals(duty)) {
      given[duty] = person
    }
  }

  colleagues = by_name(db, office.posts.keys().filter(id => id != absent))
  areas = Map.of(db.asked_duties(), ((id, duty)) => (id, Text(duty.wording.area)))
  for done, duty in post.duties {
    invariant is_all_safe(office, given, absent)
    invariant every it in post.duties { stays_if_safe(office, given, it, absent) }
    invariant every it in post.duties[..done] { is_given_if_safe(office, given, it, absent) }

    if given.has(duty) { continue }
    safe = safe_among(office, given, colleagues, duty)
    given[duty] = closest(office, areas, safe, duty) else continue
  }

  given
}

fn safe_among(office: Office, given: Map<Text, Text>, people: [Text], duty: Str) -> List<Text> {
  claim every person: Text {
    result.has(person) == (people.has(person) and has_room(office, given, person, duty))
  }

  rivals = office.rivals(duty)
  people.filter(person => is_safe(office, given, person, rivals))
}

// `rivals` are the duties that make a forbidden pair with the one in question.
fn is_safe(office: Office, given: Map<Text, Text>, person: Str, rivals: [Text]) -> Bool {
  office.posts.get(person) is some(post)
    and not post.is_out_of_date
    and rivals.all(duty => not post.duties.has(duty) and given.get(duty) != person)
}

// Gives the first who performs the duty, else the first with a duty in its area, else the first.
fn closest(office: Office, areas: Map<Text, Text>, people: [Text], duty: Str) -> Text? {
  claim if result is some(person) { people.has(person) } else { people.is_empty() }

  people.first_where(id => office.has_ticked(id, duty))
    else people.first_where(id => office.duties_of(id).any(own => areas[own] == areas[duty]))
    else people.first()
}

fn by_name(db: State, people: [Text]) -> List<Text> {
  claim every id: Text { result.has(id) == people.has(id) }

  people.map(id => (text_order.sort_key(db.person(id).profile.name), id)).sorted().map(it => it.1)
}
