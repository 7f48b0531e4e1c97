// An exception as it's saved, and when it applies. exceptions.stet has what auditors do with one.
part of state

pub type Reason = Text
  where not it.is_blank() and it.char_count() <= 1_000,
    "Give the reason, in up to 1,000 characters."

pub type ClosingKind = withdrawn | replaced

pub data Closing { kind: ClosingKind, on: Date, by: Text }

// `duty_names` are the pair's as they were when this was recorded. Dates are in the office's zone.
pub data Exception {
  holder_id: Text,
  pair: Pair,
  duty_names: (Text, Text),
  reason: Reason,
  recorded_by: Text,
  recorded_on: Date,
  ends_on: Date,
  closing: Closing? = none,
} where recorded_on <= ends_on

// `unclosed` is unique, so that withdrawing an exception can't leave a second one in force.
pub data ExceptionIndexes { holder: store.Index<Text>, unclosed: store.Index<(Text, Text, Text)> }

pub ExceptionIndexes is store.Indexes<Text, Exception> {
  fn add_keys(edit self, _id: Text, exception: Exception) {
    @holder.add(exception.holder_id)
    if exception.closing is none {
      @unclosed.add_unique((exception.holder_id, exception.pair.first, exception.pair.second))
    }
  }
}

pub fn Exception.is_in_force(self, today: Date) -> Bool { @closing is none and today <= @ends_on }

// An exception is pointed out this many days before its last, to leave time to review it.
const days_of_notice = 14

pub fn Exception.is_ending_soon(self, today: Date) -> Bool {
  @is_in_force(today) and time.days_between(today, @ends_on) <= days_of_notice
}

// Gives the exception that hasn't been withdrawn or replaced, though it may have expired.
pub fn State.unclosed_exception(self, holder_id: Str, pair: Pair) -> (Text, Exception)? {
  claim every id: Text {
    (result?.0 == id)
      == (@exceptions.row(id) is some(it)
        and it.holder_id == holder_id
        and it.pair == pair
        and it.closing is none)
  }

  @exceptions.find(it => it.unclosed, (Text(holder_id), pair.first, pair.second))
}

// Gives the last day of the exception that covers this person and this pair today, if there is one.
pub fn State.excepted_until(self, holder_id: Str, pair: Pair, today: Date) -> Date? {
  // Nobody is let off by another person's exception, another pair's, or one that has ended.
  claim if result is some(last_day) {
    today <= last_day and any id: Text {
      @exceptions.row(id) is some(it)
        and it.holder_id == holder_id
        and it.pair == pair
        and it.closing is none
        and it.ends_on == last_day
    }
  }

  // Nobody loses an exception before the end of its last day.
  claim every id: Text {
    if @exceptions.row(id) is some(it)
        and it.holder_id == holder_id
        and it.pair == pair
        and it.closing is none
        and today <= it.ends_on {
      result == it.ends_on
    }
  }

  (_, exception) = try @unclosed_exception(holder_id, pair)
  if exception.is_in_force(today) { exception.ends_on } else { none }
}
