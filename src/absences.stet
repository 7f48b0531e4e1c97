// What happens while each person is away, and who else could stand in for them.
import time { Date }
import server/backend { Now, ServerZone, Staff }
import ./access
import ./conflicts { Office }
import ./pairs { ListedPair }
import ./people { Named, named }
import ./state { State }

// A forbidden pair that a stand-in would come to hold, and the end of their exception for it.
pub data Gain { forbidden: ListedPair, excepted_until: Date? }

// What would happen if this person stood in. Without a form, their own duties aren't known.
pub data Cover { person: Named, has_form: Bool, gains: List<Gain> }

pub data Absence { absent: Named, duty_count: Int, stand_in: Cover? }

// Lists everyone who has sent a form.
export query list(staff: Staff, db: State, now: Now, zone: ServerZone) -> List<Absence> {
  (office, today) = (access.office(db, staff), zone.to_local(now).date)
  office.posts.map((id, post) => Absence {
    absent: named(db, id),
    duty_count: post.duties.size,
    stand_in: post.stand_in.map(stand_in => cover(db, office, stand_in, id, today)),
  })
}

fn cover(db: State, office: Office, stand_in: Str, absent: Str, today: Date) -> Cover {
  gains = office.pairs_gained(stand_in, absent).map(pair => Gain {
    forbidden: pairs.listed(db, pair),
    excepted_until: db.excepted_until(stand_in, pair, today),
  })

  Cover { person: named(db, stand_in), has_form: office.posts.has(stand_in), gains }
}
