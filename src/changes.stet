// The record of what auditors have changed. Only auditors see it.
import server/backend { Staff, Tx }
import ./state { Change, EndedCase, Entry, State }

// Adds the entry for one request, unless it changed nothing.
pub fn record(edit db: State, tx: Tx, changes: List<Change>, ended: List<EndedCase> = []) {
  if changes.all(changes_nothing) { return }
  by_name = db.person(tx.user_id).profile.name
  db.record.insert(db.record.size(), Entry {
    at: tx.now,
    by_id: tx.user_id,
    by_name,
    changes,
    ended,
  })
}

fn changes_nothing(change: Change) -> Bool {
  match change {
    :duty(_, was, now) => was == now
    :pair(_, _, was, now) => was == now
    :profile(_, was, now) => was == now
    else => false
  }
}

pub data ListedEntry {
  key number: Int,
  at: Moment,
  by_id: Text,
  by_name: Text,
  changes: List<Change>,
  ended: List<EndedCase>,
  ends_own_case: Bool,
}

spec fn ListedEntry.is_true(self, db: State) -> Bool {
  db.record.row(@number)
      == Entry { at: @at, by_id: @by_id, by_name: @by_name, changes: @changes, ended: @ended }
    and @ends_own_case == any case in @ended { case.holder_id == @by_id }
}

pub data RecordPage { entries: List<ListedEntry>, page_count: Size }

pub type PageNumber = u32 where it >= 1

const entries_per_page = 25

// Page 1 starts with the newest entry.
export query list(_: Staff, db: State, page: PageNumber = 1) -> RecordPage {
  // However long the record grows, a reply has only a page of it, and no entry is kept out of
  // sight.
  spec left = db.record.size() - (page - 1) * entries_per_page
  claim succeeds and result.entries.size == max(0, min(left, entries_per_page))
  claim succeeds and every i in 0..result.entries.size {
    result.entries[i].number == left - 1 - i and result.entries[i].is_true(db)
  }

  claim succeeds and result.page_count * entries_per_page >= db.record.size()

  newest = db.record.size() - 1 - (Int(page) - 1) * entries_per_page
  RecordPage {
    entries: List.filled_by((newest + 1).clamp(0, entries_per_page), i => listed(db, newest - i)),
    page_count: db.record.size().ceil_div(entries_per_page),
  }
}

fn listed(db: State, number: Int) -> ListedEntry {
  Entry { at, by_id, by_name, changes, ended } =
    db.record.get(number) else panic("entries are numbered in turn")
  ends_own_case = ended.any(case => case.holder_id == by_id)
  ListedEntry { number, at, by_id, by_name, changes, ended, ends_own_case }
}
