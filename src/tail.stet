// The end of an item's books, which no count has checked yet.
import ./calendar { Day }
import ./daily { Row }

pub data Posted { day: Day, issues: Size, lowest: Int, closing: Int, is_held: Bool }

// An item's books for the day of its last count, and for each later day that has entries or
// begins or ends a run of days on hold.
pub type Tail { pub readonly counted: Day, pub readonly days: List<Posted> }

// With no count, it's the day when the books open.
pub spec fn last_count_day(rows: [Row], today: Day) -> Int {
  rows.get(rows.find_last_where(row => row.has_count) else 0)?.day else today
}

pub fn Tail.of(rows: [Row], today: Day) -> Tail {
  claim result.counted == last_count_day(rows, today)

  if rows.is_empty() {
    return Tail {
      counted: today,
      days: [Posted { day: today, issues: 0, lowest: 0, closing: 0, is_held: false }],
    }
  }

  since = rows[(rows.find_last_where(row => row.has_count) else 0)..]
  kept = since.filter(row => {
    before = since.get(row.day - since[0].day - 1) else return true
    row.receipts + row.issues + row.spoilage > 0 or row.is_held_all_day != before.is_held_all_day
  })

  Tail {
    counted: since[0].day,
    days: kept.map(row => Posted {
      day: row.day,
      issues: row.issues,
      lowest: row.lowest,
      closing: row.closing,
      is_held: row.is_held_all_day,
    }),
  }
}
