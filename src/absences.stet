// What happens while each person is away, and who else could stand in for them.
import calls
import time { Date }
import server/backend { Now, ServerZone, Staff }
import ./access
import ./conflicts { Office }
import ./pairs { ListedPair }
import ./people { Named, named }
import ./state { State }

// A forbidden pair that a stand-in would come to hold, and the end of their exception for it.
pub data Gain { forbidden: ListedPair, excepted_until: Date? }

// What would happen if this person stood in. Without a form, their own duties aren't known.
pub data Cover { person: Named, has_form: Bool, gains: List<Gain> }

pub data Absence { absent: Named, duty_count: Int, stand_in: Cover? }

// Lists everyone who has sent a form.
export query list(staff: Staff, db: State, now: Now, zone: ServerZone) -> List<Absence> {
  (office, today) = (access.office(db, staff), zone.to_local(now).date)
  office.posts.map((id, post) => Absence {
    absent: named(db, id),
    duty_count: post.duties.size,
    stand_in: post.stand_in.map(stand_in => cover(db, office, stand_in, id, today)),
  })
}

// `handed_over` and `stand_in_duties` are duties' names.
pub data AbsenceFile {
  absent: Named,
  handed_over: List<Text>,
  holds_a_pair: Bool,
  stand_in: Cover?,
  stand_in_duties: List<Text>,
  others: List<Cover>,
}

export query file(staff: Staff, db: State, now: Now, zone: ServerZone, id: Text) -> AbsenceFile {
  (office, today) = (access.office(db, staff), zone.to_local(now).date)
  post =
    office.posts.get(id) else fail calls.not_found("That person has left, or hasn't sent a form.")
  others =
    db.present_people().map(((other, _)) => other).filter(it => it != id and it != post.stand_in)
  AbsenceFile {
    absent: named(db, id),
    handed_over: duty_names(db, office, id),
    holds_a_pair: office.conflicts().any(found => found.holder == id and found.absent is none),
    stand_in: post.stand_in.map(stand_in => cover(db, office, stand_in, id, today)),
    stand_in_duties: post.stand_in.map(stand_in => duty_names(db, office, stand_in)) else [],
    others: others.map(other => cover(db, office, other, id, today)),
  }
}

fn cover(db: State, office: Office, stand_in: Str, absent: Str, today: Date) -> Cover {
  gains = office.pairs_gained(stand_in, absent).map(pair => Gain {
    forbidden: pairs.listed(db, pair),
    excepted_until: db.excepted_until(stand_in, pair, today),
  })

  Cover { person: named(db, stand_in), has_form: office.posts.has(stand_in), gains }
}

fn duty_names(db: State, office: Office, person: Str) -> List<Text> {
  office.duties_of(person).map(id => db.duty(id).wording.name)
}
