// What the saved rows mean, in the brief's words. The claims in other files are stated in these
// terms. No code calls them, and they call none of the code that they judge.
part of state

pub spec fn form_in(stored: Private<Form>) -> Form {
  stored.read(private_rows.read_as(stored.owner)) else never
}

pub spec fn State.latest_form(self, person: Str) -> Form? { form_in(try @forms.row(person)) }

// The form that they sent `age` forms before their latest.
pub spec fn State.sent_form(self, person: Str, age: Int) -> Form? {
  if age == 0 { return @latest_form(person) }
  form_in(try @past_forms.row((Text(person), @past_forms.count_under(Text(person)) - age)))
}

// ## Who does what

pub spec fn State.works_here(self, person: Str) -> Bool {
  @people.row(person) is some(it) and not it.has_left
}

pub spec fn State.has_answered(self, person: Str) -> Bool {
  @works_here(person) and @forms.row(person) is not none
}

// Whether they've sent their form since the last new question or round. It makes no difference
// whether their stand-in has left.
pub spec fn State.is_up_to_date(self, person: Str) -> Bool {
  @works_here(person) and @latest_form(person) is some(form) and form.edition >= @edition
}

// A form counts even if it's out of date, but a retired duty doesn't.
pub spec fn State.form_lists(self, form: Form, duty: Str) -> Bool {
  @duties.row(duty)?.is_retired == false and any tick in form.ticks { tick.duty_id == duty }
}

pub spec fn State.form_names(self, form: Form, stand_in: Str) -> Bool {
  form.stand_in == stand_in and @works_here(stand_in)
}

// Whom the form chooses for a duty. That's only the main stand-in if it makes no choice of its own,
// and is nobody if the one who was chosen has left.
pub spec fn State.form_chooses(self, form: Form, duty: Str, stand_in: Str) -> Bool {
  chosen = form.handed.get(duty) else return @form_names(form, stand_in)
  chosen == stand_in and @works_here(stand_in)
}

pub spec fn State.performs(self, person: Str, duty: Str) -> Bool {
  @works_here(person) and @latest_form(person) is some(form) and @form_lists(form, duty)
}

pub spec fn State.is_main_stand_in(self, person: Str, absent: Str) -> Bool {
  @works_here(absent) and @latest_form(absent) is some(form) and @form_names(form, person)
}

// Only what the absent person performs is handed on, and not what that person holds in turn.
pub spec fn State.takes(self, person: Str, duty: Str, absent: Str) -> Bool {
  @performs(absent, duty)
    and @latest_form(absent) is some(form)
    and @form_chooses(form, duty, person)
}

pub spec fn State.forbids(self, pair: Pair) -> Bool {
  @pairs.row((pair.first, pair.second)) is not none
}

// Whether the search would be given just what the rows say.
pub spec fn State.is_described_by(self, office: Office) -> Bool {
  (every person: Text { office.posts.has(person) == @has_answered(person) })
    and (every person: Text {
      (office.posts.get(person)?.is_out_of_date == false) == @is_up_to_date(person)
    })
    and (every person: Text, duty: Text {
      office.performs(person, duty) == @performs(person, duty)
    })
    and (every person: Text, absent: Text {
      (office.posts.get(absent)?.stand_in == person) == @is_main_stand_in(person, absent)
    })
    and (every person: Text, duty: Text, absent: Text {
      office.takes(person, duty, absent) == @takes(person, duty, absent)
    })
    and (every pair: Pair { office.forbidden.has(pair) == @forbids(pair) })
}

// ## Cases

pub spec fn State.holds(self, person: Str, duty: Str, absent: Text?) -> Bool {
  @performs(person, duty) or (absent is some(away) and @takes(person, duty, away))
}

pub spec fn State.holds_both(self, person: Str, pair: Pair, absent: Text?) -> Bool {
  @holds(person, pair.first, absent) and @holds(person, pair.second, absent)
}

// Whether they hold a forbidden pair every day, or would during some one absence.
pub spec fn State.is_case(self, person: Str, pair: Pair) -> Bool {
  @forbids(pair) and any absent: Text? { @holds_both(person, pair, absent) }
}

// Whether this absence would give them a forbidden pair that they don't hold every day.
pub spec fn State.gains(self, person: Str, pair: Pair, absent: Str) -> Bool {
  @forbids(pair) and @holds_both(person, pair, Text(absent)) and not @holds_both(person, pair, none)
}

// The same, if they were to take all of the duties, whether or not they've been named.
pub spec fn State.would_gain(self, person: Str, pair: Pair, absent: Str) -> Bool {
  @forbids(pair)
    and (@performs(person, pair.first) or @performs(absent, pair.first))
    and (@performs(person, pair.second) or @performs(absent, pair.second))
    and not @holds_both(person, pair, none)
}

pub spec fn State.is_conflict(self, found: Conflict) -> Bool {
  if found.absent is some(away) { return @gains(found.holder, found.pair, away) }
  @forbids(found.pair) and @holds_both(found.holder, found.pair, none)
}

// Whether an exception for this person and this pair is in force today, and ends on `last_day`.
pub spec fn State.is_excepted(self, person: Str, pair: Pair, today: Date, last_day: Date) -> Bool {
  today <= last_day and any id: Text {
    @exceptions.row(id) is some(it)
      and it.holder_id == person
      and it.pair == pair
      and it.closing is none
      and it.ends_on == last_day
  }
}

pub spec fn Exception.counts_as_ending_soon(self, today: Date) -> Bool {
  @closing is none and today <= @ends_on and time.days_between(today, @ends_on) <= 14
}

// Whether they have an exception in force for a pair with this duty, even one that's no longer
// forbidden.
pub spec fn State.is_excepted_for_duty(self, person: Str, duty: Str, today: Date) -> Bool {
  any id: Text {
    @exceptions.row(id) is some(it)
      and it.holder_id == person
      and (it.pair.first == duty or it.pair.second == duty)
      and it.closing is none
      and today <= it.ends_on
  }
}

// Whether these are just the cases that a change ended, under the names that they had.
pub spec fn are_ended(listed: [EndedCase], before: State, after: State) -> Bool {
  (every person: Text, pair: Pair {
    listed.any(it => it.holder_id == person and it.pair == pair)
      == (before.is_case(person, pair) and not after.is_case(person, pair))
  })
    and every it in listed {
      before.people.row(it.holder_id)?.profile.name == it.holder_name
        and before.duties.row(it.pair.first)?.wording.name == it.duty_names.0
        and before.duties.row(it.pair.second)?.wording.name == it.duty_names.1
    }
}
