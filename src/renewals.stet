// Renewing, in one go, the exceptions that are ending soon.
import extra/text_order
import server/backend { Now, ServerZone, Staff }
import ./access
import ./cases
import ./conflicts { Pair }
import ./exceptions { ListedException }
import ./pairs { NamedPair }
import ./state { Exception, State }

// Why an exception that's ending soon can't be renewed by this auditor.
pub type LeftOut = case_gone | own

// `pair` has today's names, which a renewal would record.
pub data Due { exception: ListedException, pair: NamedPair, left_out: LeftOut? }

// Gives the earliest last day first, and then goes by name.
export query due(staff: Staff, db: State, now: Now, zone: ServerZone) -> List<Due> {
  today = zone.to_local(now).date
  held = cases.keys(db, staff)
  db.exceptions.all()
    .to_list()
    .filter(((_, exception)) => exception.is_ending_soon(today))
    .map(((id, exception)) => Due {
      exception: exceptions.listed(db, id, exception, today),
      pair: pairs.named(db, exception.pair),
      left_out: why_left_out(exception, staff.id, held),
    })
    .sorted_by(it => (it.exception.ends_on, text_order.sort_key(it.exception.holder.name)))
}

// `held` has the person and the pair of each case.
fn why_left_out(exception: Exception, auditor_id: Str, held: Set<(Text, Pair)>) -> LeftOut? {
  if not held.has((exception.holder_id, exception.pair)) { return :case_gone }
  if access.may_decide(auditor_id, exception.holder_id) { none } else { :own }
}
