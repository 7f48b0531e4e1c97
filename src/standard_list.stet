// Duties and pairs that most revenue offices have, for an auditor to start from and then adapt.
import calls
import server/backend { Staff, Tx }
import ./changes
import ./conflicts { Pair }
import ./duties
import ./pairs
import ./state { Area, Ban, Change, Concern, DutyName, Note, Risk, State, Wording }

table StandardDuty   | area: Str     | title: Str                     | description: Str {
  prepare_refunds    | "Refunds"     | "Prepare refunds"              | "Work out a refund and enter it for payment."
  approve_refunds    | "Refunds"     | "Approve refunds"              | "Check a refund and authorize it."
  pay_refunds        | "Refunds"     | "Release refund payments"      | "Send the payment file, or sign the checks."
  assess             | "Assessments" | "Assess tax"                   | "Set or amend what a taxpayer owes."
  decide_appeals     | "Assessments" | "Decide appeals"               | "Rule on a taxpayer's objection to an assessment."
  take_payments      | "Receipts"    | "Receive payments"             | "Take cash or checks, at the counter or by mail."
  post_payments      | "Receipts"    | "Post payments"                | "Credit receipts to taxpayers' accounts."
  reconcile          | "Receipts"    | "Reconcile the bank account"   | "Match the bank's statement to the ledger."
  propose_write_offs | "Debts"       | "Propose write-offs"           | "Put a debt forward as uncollectable."
  approve_write_offs | "Debts"       | "Approve write-offs"           | "Authorize canceling a debt or a penalty."
  edit_bank_details  | "Records"     | "Change taxpayer bank details" | "Edit the account that refunds are paid into."
  grant_access       | "Records"     | "Grant system access"          | "Create users and set what they may do."
}

data StandardPair { one: StandardDuty, other: StandardDuty, risk: Risk, harm: Text }

fn pair(one: StandardDuty, other: StandardDuty, risk: Risk, harm: Str) -> StandardPair {
  StandardPair { one, other, risk, harm }
}

const standard_pairs = [
  pair(:prepare_refunds, :approve_refunds, :high, "They could invent a refund and approve it."),
  pair(
    :approve_refunds,
    :pay_refunds,
    :medium,
    "They could pay a refund that nobody else has seen.",
  ),
  pair(
    :prepare_refunds,
    :edit_bank_details,
    :high,
    "They could send a refund to their own account.",
  ),
  pair(
    :pay_refunds,
    :edit_bank_details,
    :high,
    "They could divert a refund just before it's paid.",
  ),
  pair(:pay_refunds, :reconcile, :high, "They could make a false payment and hide it."),
  pair(:assess, :decide_appeals, :medium, "They would judge appeals against their own decisions."),
  pair(
    :take_payments,
    :post_payments,
    :high,
    "They could keep one payment and cover it with the next.",
  ),
  pair(:take_payments, :reconcile, :high, "They could keep cash and hide the shortfall."),
  pair(
    :take_payments,
    :approve_write_offs,
    :high,
    "They could keep a payment and write off the debt.",
  ),
  pair(:post_payments, :reconcile, :low, "Their own posting errors could go unnoticed."),
  pair(:propose_write_offs, :approve_write_offs, :high, "They could cancel a friend's debt."),
  pair(
    :approve_refunds,
    :grant_access,
    :medium,
    "They could create a user to prepare refunds for them.",
  ),
]

spec fn are_additions(made: [Change], before: State, after: State) -> Bool {
  (every change in made {
    state.was_made(change, before, after) and change is not :pair(_, _, _, none)
  })
    and every key: (Text, Text) {
      before.pairs.row(key) is none or after.pairs.row(key) is not none
    }
}

export mutation load(_: Staff, edit db: State, edit tx: Tx) {
  if db.duties.size() > 0 {
    fail calls.invalid("Some duties have been listed already, so the standard list wasn't added.")
  }

  var ids = Map<StandardDuty, Text>(), made: List<Change> = [:standard_list]
  for duty in StandardDuty.all {
    invariant every _, listed in ids { db.duties.row(listed)?.is_retired == false }
    invariant are_additions(made, old db, db)

    id = duties.new_id(db, edit tx)
    wording = Wording { name: duty.title, area: duty.area, description: duty.description }
    made.push(:duty(id, none, wording))
    duties.ask_anew(edit db, id, wording)
    ids[duty] = id
  }

  for StandardPair { one, other, risk, harm } in standard_pairs {
    invariant are_additions(made, old db, db)

    forbidden = Pair.of(ids[one], ids[other]) else panic("each pair has two duties")
    concern = Concern { risk, harm }
    made.push(pairs.change_to(db, forbidden, concern))
    db.pairs.insert(forbidden.key(), Ban { concern })
  }

  changes.record(edit db, tx, made)
}
