// Renewing, in one go, the exceptions that are ending soon.
import calls
import time { Date }
import extra/text_order
import server/backend { Now, ServerZone, Staff, Tx }
import ./access
import ./cases
import ./conflicts { Pair }
import ./exceptions { ListedException }
import ./pairs { NamedPair }
import ./state { Closing, Exception, State }

// Why an exception that's ending soon can't be renewed by this auditor.
pub type LeftOut = case_gone | own

// `pair` has today's names, which a renewal would record.
pub data Due { exception: ListedException, pair: NamedPair, left_out: LeftOut? }

// Gives the earliest last day first, and then goes by name.
export query due(staff: Staff, db: State, now: Now, zone: ServerZone) -> List<Due> {
  today = zone.to_local(now).date
  held = cases.keys(db, staff)
  db.exceptions.all()
    .to_list()
    .filter(((_, exception)) => exception.is_ending_soon(today))
    .map(((id, exception)) => Due {
      exception: exceptions.listed(db, id, exception, today),
      pair: pairs.named(db, exception.pair),
      left_out: why_left_out(exception, staff.id, held),
    })
    .sorted_by(it => (it.exception.ends_on, text_order.sort_key(it.exception.holder.name)))
}

// `held` has the person and the pair of each case.
fn why_left_out(exception: Exception, auditor_id: Str, held: Set<(Text, Pair)>) -> LeftOut? {
  if not held.has((exception.holder_id, exception.pair)) { return :case_gone }
  if access.may_decide(auditor_id, exception.holder_id) { none } else { :own }
}

// An exception's terms never change, so its id says exactly what the auditor saw. Returns how many
// were renewed.
export mutation renew(
  staff: Staff,
  edit db: State,
  edit tx: Tx,
  zone: ServerZone,
  ticked: Set<Text>,
  ends_on: Date,
) -> Int {
  if ticked.is_empty() { fail calls.invalid("Tick at least one exception to renew.") }
  today = zone.to_local(tx.now).date
  held = cases.keys(db, staff)
  for id in ticked { check_renewable(db, tx, id, today, ends_on, held) }
  for id in ticked { renew_one(edit db, edit tx, id, today, ends_on) }
  ticked.size
}

fn check_renewable(
  db: State,
  tx: Tx,
  id: Str,
  today: Date,
  ends_on: Date,
  held: Set<(Text, Pair)>,
) {
  exception = db.exceptions.get(id) else fail calls.not_found()
  access.check_may_decide(tx, exception.holder_id)
  if obstacle(exception, today, held) is some(words) {
    (holder, pair) = (db.person(exception.holder_id).profile.name, pairs.named(db, exception.pair))
    fail calls.invalid(
      "{holder}'s exception for {pair.first} and {pair.second} {words}. Untick it, or open this list again."
    )
  }

  if ends_on <= exception.ends_on {
    fail calls.invalid(
      "The new last day has to be later than that of every ticked exception.",
      field: "ends_on",
    )
  }
}

fn obstacle(exception: Exception, today: Date, held: Set<(Text, Pair)>) -> Text? {
  if exception.closing is some(closing) { return "has been {closing.kind.name}" }
  if not exception.is_in_force(today) { return "has expired" }
  if not held.has((exception.holder_id, exception.pair)) { return "has lost its case" }
  if exception.is_ending_soon(today) { none } else { "isn't ending soon" }
}

fn renew_one(edit db: State, edit tx: Tx, id: Str, today: Date, ends_on: Date) {
  earlier = db.exceptions.get(id) else panic("an exception is never deleted")
  NamedPair { first, second, .. } = pairs.named(db, earlier.pair)
  exceptions.close(edit db, id, Closing { kind: :replaced, on: today, by: tx.user_id })
  db.exceptions.insert(tx.new_id(), Exception {
    holder_id: earlier.holder_id,
    pair: earlier.pair,
    duty_names: (first, second),
    reason: earlier.reason,
    recorded_by: tx.user_id,
    recorded_on: today,
    ends_on,
  })
}
