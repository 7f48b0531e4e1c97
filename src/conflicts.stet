// Finds who holds both duties of a forbidden pair, every day or during one colleague's absence.
// People and duties are known here only by their ids.

// Two duties. They're kept in order, so that a pair can be written in only one way.
pub data Pair { first: Text, second: Text } where first < second

// Returns none if the two are the same duty.
pub fn Pair.of(one: Str, other: Str) -> Pair? {
  if one < other { return Pair { first: one, second: other } }
  if other < one { return Pair { first: other, second: one } }
  none
}

pub fn Pair.key(self) -> (Text, Text) { (@first, @second) }

// What one person's form says. `stand_in` is the main one, and `handed` has each duty that goes to
// someone else instead, or to nobody.
pub data Post {
  duties: List<Text>,
  stand_in: Text? = none,
  handed: Map<Text, Text?> = Map(),
  is_out_of_date: Bool = false,
}

// Someone who hasn't sent a form has no post, but can still be another's stand-in.
pub data Office { posts: Map<Text, Post>, forbidden: List<Pair> }

// `absent` is none if the holder has both duties every day.
pub data Conflict { holder: Text, pair: Pair, absent: Text? }

// ## What a conflict is
// These put the brief's words in a form that the claims can use. No code calls them.

pub spec fn Office.performs(self, person: Str, duty: Str) -> Bool {
  @posts.get(person) is some(post) and post.duties.has(duty)
}

// Only what the absent person performs is handed on, and not what that person holds in turn.
pub spec fn Office.takes(self, person: Str, duty: Str, absent: Str) -> Bool {
  @posts.get(absent) is some(post)
    and post.duties.has(duty)
    and if post.handed.get(duty) is some(chosen) {
      chosen == person
    } else {
      post.stand_in == person
    }
}

spec fn Office.holds(self, person: Str, duty: Str, absent: Text?) -> Bool {
  @performs(person, duty) or (absent is some(away) and @takes(person, duty, away))
}

spec fn Office.holds_both(self, person: Str, pair: Pair, absent: Text?) -> Bool {
  @holds(person, pair.first, absent) and @holds(person, pair.second, absent)
}

// A pair that's held every day isn't counted again for each absence.
spec fn Office.is_conflict(self, found: Conflict) -> Bool {
  @forbidden.has(found.pair)
    and @holds_both(found.holder, found.pair, found.absent)
    and (found.absent is none or not @holds_both(found.holder, found.pair, none))
}

pub spec fn Office.is_case(self, person: Str, pair: Pair) -> Bool {
  @forbidden.has(pair) and any absent: Text? { @holds_both(person, pair, absent) }
}

pub spec fn Office.are_rivals(self, one: Str, other: Str) -> Bool {
  any pair in @forbidden {
    (pair.first == one and pair.second == other) or (pair.first == other and pair.second == one)
  }
}

// ## Who takes what

// Gives who takes one of their duties, or none if it goes to nobody.
pub fn Post.taker(self, duty: Str) -> Text? { @handed.get(duty) else @stand_in }

// Gives each stand-in who takes a duty, with the duties that they take.
pub fn Office.inherited_from(self, absent: Str) -> Map<Text, List<Text>> {
  claim every person: Text {
    result.has(person) == any duty: Text { @takes(person, duty, absent) }
  }

  claim every person, duties in result {
    every duty: Text { duties.has(duty) == @takes(person, duty, absent) }
  }

  var taken = Map<Text, List<Text>>()
  post = @posts.get(absent) else return taken
  for done, duty in post.duties {
    invariant every person, duties in taken {
      not duties.is_empty() and every it: Text {
        duties.has(it) == (post.duties[..done].has(it) and @takes(person, it, absent))
      }
    }

    invariant every person: Text, it: Text {
      if post.duties[..done].has(it) and @takes(person, it, absent) { taken.has(person) }
    }

    if post.taker(duty) is some(stand_in) { taken.get_or_insert(stand_in, []).push(duty) }
  }

  taken
}

// Gives the duties that go to nobody.
pub fn Office.uncovered(self, absent: Str) -> List<Text> {
  claim every duty: Text {
    result.has(duty)
      == (@performs(absent, duty) and every person: Text { not @takes(person, duty, absent) })
  }

  post = @posts.get(absent) else return []
  prove every duty in post.duties {
    if post.taker(duty) is some(person) { @takes(person, duty, absent) }
  }

  post.duties.filter(duty => post.taker(duty) is none)
}

// ## Finding them

// Gives the everyday conflicts, and then those of each absence.
pub fn Office.conflicts(self) -> List<Conflict> {
  claim every found: Conflict { result.has(found) == @is_conflict(found) }

  // Whoever is away, nobody holds both keys without the auditor being told of them and that pair.
  claim every person: Text, pair: Pair, absent: Text? {
    if @forbidden.has(pair) and @holds_both(person, pair, absent) {
      any found in result { found.holder == person and found.pair == pair }
    }
  }

  // Nobody is blamed for a duty that's on neither their own form nor the absent colleague's.
  claim every found in result {
    every duty in [found.pair.first, found.pair.second] {
      @performs(found.holder, duty) or (found.absent is some(away) and @performs(away, duty))
    }
  }

  // Nor for one that the absent colleague handed to someone else, or to nobody.
  claim every found in result {
    every duty in [found.pair.first, found.pair.second] {
      if found.absent is some(away) and @posts.get(away)?.handed.get(duty) is some(chosen) {
        chosen == found.holder or @performs(found.holder, duty)
      }
    }
  }

  @everyday_conflicts() + @absence_conflicts()
}

fn Office.everyday_conflicts(self) -> List<Conflict> {
  claim every found: Conflict {
    result.has(found) == (found.absent is none and @is_conflict(found))
  }

  var conflicts = List<Conflict>()
  for holder, post in @posts {
    invariant every found: Conflict {
      conflicts.has(found)
        == (found.absent is none and @is_conflict(found) and not _rest.has(found.holder))
    }

    held = @forbidden.filter(pair => post.duties.has(pair.first) and post.duties.has(pair.second))
    conflicts += held.map(pair => Conflict { holder, pair, absent: none })
  }

  conflicts
}

fn Office.absence_conflicts(self) -> List<Conflict> {
  claim every found: Conflict {
    result.has(found) == (found.absent is not none and @is_conflict(found))
  }

  var conflicts = List<Conflict>()
  for absent, _ in @posts {
    invariant every found: Conflict {
      conflicts.has(found)
        == (found.absent is some(away) and @is_conflict(found) and not _rest.has(away))
    }

    conflicts += @conflicts_without(absent)
  }

  conflicts
}

// Gives the conflicts that arise while this one person is away.
pub fn Office.conflicts_without(self, absent: Str) -> List<Conflict> {
  claim every found: Conflict {
    result.has(found) == (found.absent == absent and @is_conflict(found))
  }

  var conflicts = List<Conflict>()
  taken = @inherited_from(absent)
  for holder, duties in taken {
    invariant every found: Conflict {
      conflicts.has(found)
        == (found.absent == absent and @is_conflict(found) and not _rest.has(found.holder))
    }

    conflicts += @pairs_gained(holder, duties)
      .map(pair => Conflict { holder, pair, absent: Text(absent) })
  }

  conflicts
}

// Gives the forbidden pairs that someone would come to hold by taking on these duties.
pub fn Office.pairs_gained(self, stand_in: Str, inherited: [Text]) -> List<Pair> {
  claim every pair: Pair {
    result.has(pair)
      == (@forbidden.has(pair)
        and (@performs(stand_in, pair.first) or inherited.has(pair.first))
        and (@performs(stand_in, pair.second) or inherited.has(pair.second))
        and not @holds_both(stand_in, pair, none))
  }

  own = @duties_of(stand_in)
  @forbidden.filter(pair => match (inherited.has(pair.first), inherited.has(pair.second)) {
    (true, true) => not own.has(pair.first) or not own.has(pair.second)
    (true, false) => own.has(pair.second) and not own.has(pair.first)
    (false, true) => own.has(pair.first) and not own.has(pair.second)
    (false, false) => false
  })
}

// Gives each person and pair that's a case here, and isn't in `later`. It goes a pair at a time,
// since a request may not have the memory for every conflict in both.
pub fn Office.lost_cases(self, later: Office) -> List<(Text, Pair)> {
  claim every person: Text, pair: Pair {
    result.has((person, pair)) == (@is_case(person, pair) and not later.is_case(person, pair))
  }

  var lost = List<(Text, Pair)>()
  for done, pair in @forbidden {
    invariant every person: Text, earlier: Pair {
      lost.has((person, earlier))
        == (@forbidden[..done].has(earlier)
          and @is_case(person, earlier)
          and not later.is_case(person, earlier))
    }

    remaining = later.holders(pair)
    lost += @holders(pair).keys().filter(id => not remaining.has(id)).map(id => (id, pair))
  }

  lost
}

fn Office.holders(self, pair: Pair) -> Set<Text> {
  claim every person: Text { result.has(person) == @is_case(person, pair) }

  var holders = Set<Text>()
  if not @forbidden.has(pair) { return holders }
  for id, post in @posts {
    invariant every person: Text {
      holders.has(person) == any done: Text {
        not _rest.has(done)
          and @posts.has(done)
          and ((person == done and @holds_both(person, pair, none))
            or ((@takes(person, pair.first, done) or @takes(person, pair.second, done))
              and @holds_both(person, pair, done)))
      }
    }

    (has_first, has_second) = (post.duties.has(pair.first), post.duties.has(pair.second))
    if has_first and has_second { holders.add(id) }
    first = if has_first { post.taker(pair.first) } else { none }
    second = if has_second { post.taker(pair.second) } else { none }
    if first is some(stand_in) and (second == stand_in or @has_ticked(stand_in, pair.second)) {
      holders.add(stand_in)
    }

    if second is some(stand_in) and @has_ticked(stand_in, pair.first) { holders.add(stand_in) }
  }

  holders
}

// Gives the duties that make a forbidden pair with this one.
pub fn Office.rivals(self, duty: Str) -> List<Text> {
  claim every other: Text { result.has(other) == @are_rivals(duty, other) }

  @forbidden.filter(pair => pair.first == duty).map(pair => pair.second)
    + @forbidden.filter(pair => pair.second == duty).map(pair => pair.first)
}

pub fn Office.has_ticked(self, person: Str, duty: Str) -> Bool {
  @posts.get(person) is some(post) and post.duties.has(duty)
}

pub fn Office.duties_of(self, person: Str) -> List<Text> {
  claim every duty: Text { result.has(duty) == @performs(person, duty) }

  @posts.get(person)?.duties else []
}
