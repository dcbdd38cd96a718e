// While fresh milk was out, its drinkers took powder. The projection passes that demand to powder
// itself, so it has to come out of powder's own rate, or it would be counted twice.
import ./calendar { Day }
import ./catalog
import ./daily { Row }
import ./projection { Fallback }
import ./rates { Rate }
import ./roster { People, Roster }
import ./usage { Usage }

// A stocked day is `measured` if its loss is known too. On a day that's `out`, none of the item was
// used and none was left. On one that's `held`, none was used and what was left was on hold all
// day.
pub type Presence = measured | stocked | short | held | out

// The person-days that an item's issues are learned from, and those that its losses are.
data Basis { whole: Int = 0, measured: Int = 0 }

fn Basis.add(edit self, presence: Presence, people: People, is_over: Bool) {
  if presence is :measured | :stocked and is_over { @whole += people }
  if presence is :measured { @measured += people }
}

// The little that's kept of each item's rows, which are too large to hold for all items at once.
pub type History {
  first_day: Day,
  days: List<Presence>,
  basis: Basis,
  cancelled: Rate,  // how much miscounts took off its usual loss
  last_seen: Day?,  // the day of its last issue or count
  pub readonly observed: Usage,
}

pub fn History.of(rows: [Row], today: Day) -> History {
  claim result.observed == usage.learn(rows, today)
  claim every day: Int {
    at = day - (rows.first()?.day else today)
    result.was_short(day) == (0 <= at < rows.size and rows[at].is_unavailable)
  }

  var basis = Basis {}
  for row in rows {
    basis.add(presence(row), row.people, is_over: row.day < today)
  }

  History {
    first_day: rows.first()?.day else today,
    days: rows.map(row => presence(row)),
    basis,
    last_seen: rows.last_where(row => row.has_count or row.issues > 0)?.day,
    cancelled: usage.cancelled_loss(rows),
    observed: usage.learn(rows, today),
  }
}

// Whether it knows of all that a replay found about the days from `first_day` on.
pub fn History.knows(self, first_day: Day, found: [Presence]) -> Bool {
  for offset, seen in found {
    known = @days[first_day - @first_day + offset]
    if scarcer(known, seen) != known { return false }
  }

  true
}

// Adds what a replay found, and learns from the item's own rows again.
pub fn History.revise(
  edit self,
  first_day: Day,
  found: [Presence],
  take rows: List<Row>,
  today: Day,
) {
  claim every day: Int {
    if (old self).was_short(day) { @was_short(day) }
  }

  for offset, seen in found {
    at = first_day - @first_day + offset
    @days[at] = scarcer(@days[at], seen)
  }

  learned = History.of(@marked(rows), today)
  @basis = learned.basis
  @observed = learned.observed
}

// Returns the item's own rows, on which the days that standing in had emptied it are short too.
pub fn History.marked(self, take rows: List<Row>) -> List<Row> {
  for at, edit row in rows {
    if @days[at] is :short | :held | :out { row.is_unavailable = true }
  }

  rows
}

// If unwritten use has emptied the shelf, it may have done so on any day after it was last seen.
fn History.may_have_been_out(self, day: Day) -> Bool {
  @days.last() is some(:out) and @observed.lost > 0 and @last_seen is some(last) and day > last
}

table scarcer(known: Presence, seen: Presence) -> Presence {
  :out  | _      => :out
  _     | :out   => :out
  :held | _      => :held
  _     | :short => :short
  _     | _      => known
}

// An item that nobody is known to use has no demand to pass on, however often it's unavailable.
pub fn History.has_demand(self) -> Bool { @observed.total() > 0 }

// Whether the item was available on any day before today, with people there.
pub fn History.has_whole_day(self) -> Bool { @basis.whole > 0 }

pub spec fn History.was_short(self, day: Int) -> Bool {
  @days.get(day - @first_day) is some(:short | :held | :out)
}

pub fn History.last_short_day(self) -> Int? {
  claim if result is some(day) { @was_short(day) }

  @first_day + try @days.find_last_where(it => it is :short | :held | :out)
}

// On a day before an item's books begin, neither of these is true.
pub fn History.had_none(self, day: Day) -> Bool {
  @days.get(day - @first_day) is some(:held | :out)
}

pub fn History.had_some(self, day: Day) -> Bool {
  @days.get(day - @first_day) is some(:measured | :stocked | :short)
}

fn presence(row: Row) -> Presence {
  if not row.is_unavailable {
    return if row.loss_status is :measured { :measured } else { :stocked }
  }

  if row.issues + row.lost > 0 { return :short }
  if row.likely_stock() == 0 { return :out }
  if row.is_held_all_day { :held } else { :short }
}

// The part of a substitute's basis for which it took all of `item`'s demand.
data Cover { item: Size, substitute: Fallback, basis: Basis = Basis {} }

// The demand that a substitute took over, averaged over each of its two bases. `issued` is the part
// of `whole` that used to be written down.
data TakenOver { whole: Rate = 0, issued: Rate = 0, measured: Rate = 0 }

fn TakenOver.add(edit self, wanted: Usage, cover: Cover, basis: Basis) {
  total = wanted.total() * cover.substitute.ratio.units / catalog.ratio_of_one
  issued = wanted.issued * cover.substitute.ratio.units / catalog.ratio_of_one
  if cover.basis.measured > 0 { @measured += total * cover.basis.measured / basis.measured }
  if cover.basis.whole > 0 {
    @whole += total * cover.basis.whole / basis.whole
    @issued += issued * cover.basis.whole / basis.whole
  }
}

// A substitute's issues hold the demand that used to be written down, and then the rest. Returns
// the share of that rest that's left over.
fn TakenOver.unissued(self, issued: Rate) -> Int {
  if issued <= @issued { return rates.all }
  rates.share(max(@whole - issued, 0), @whole - @issued)
}

// An item's use on the days that no other's demand may have reached it.
data Unshared { usage: Usage, has_whole_day: Bool }

pub spec fn is_fallback(fallbacks: [List<Fallback>], item: Int) -> Bool {
  any list in fallbacks { list.any(it => it.item == item) }
}

pub data OwnUse {
  rate: Rate,       // without the demand that it took over from others
  unshared: Usage,  // on the days that no other's demand may have reached it
  unissued: Int,    // the share of their unwritten demand that its issues can't hold
}

// Tells each item's own use from its standing in. `rows_of` returns the rows of its own books.
pub fn own_uses(
  histories: [History],
  fallbacks: [List<Fallback>],
  roster: Roster,
  today: Day,
  rows_of: fn(Size) -> List<Row>,
) -> List<OwnUse> {
  claim result.size == histories.size
  claim every item in 0..histories.size {
    observed = histories[item].observed.total()
    result[item].rate == observed or (result[item].rate < observed and is_fallback(fallbacks, item))
  }

  // For each item and day, whether another item's demand may have reached it.
  var is_shared = histories.map(history => List.filled(history.days.size, false))
  var covers = List<Cover>()
  for item in 0..histories.size {
    invariant every cover in covers { is_fallback(fallbacks, cover.substitute.item) }

    covers.append(trace_demand(item, histories, fallbacks[item], roster, today, edit is_shared))
  }

  // What was taken over is judged by unshared days alone. Otherwise, of two items that stand in for
  // each other, one's empty days would raise the other's rate, and so lower its own.
  unshared = List.filled_by(histories.size, item => {
    history = histories[item]
    if not is_shared[item].has(true) {
      return Unshared { usage: history.observed, has_whole_day: history.has_whole_day() }
    }

    all_rows = history.marked(rows_of(item))
    rows = all_rows.filter(row => not is_shared[item][row.day - history.first_day])
    others = all_rows.filter(row => is_shared[item][row.day - history.first_day])
    Unshared {
      usage: usage.learn_apart(rows, others, today),
      has_whole_day: rows.any(row => usage.is_whole_day(row, today) and row.people > 0),
    }
  })

  var taken_over = List.filled(histories.size, TakenOver {})
  for cover in covers {
    invariant every item in 0..taken_over.size {
      taken_over[item] == TakenOver {} or is_fallback(fallbacks, item)
    }

    substitute = cover.substitute.item
    taken_over[substitute].add(unshared[cover.item].usage, cover, histories[substitute].basis)
  }

  List.filled_by(histories.size, item => OwnUse {
    rate: own_rate(histories[item], taken_over[item], unshared[item]),
    unshared: unshared[item].usage,
    unissued: taken_over[item].unissued(histories[item].observed.issued),
  })
}

// Takes off only what the observed rate can hold: demand that was written down, and the rest for
// just those days whose loss was measured.
fn own_rate(history: History, taken: TakenOver, unshared: Unshared) -> Rate {
  claim result <= history.observed.total()
  claim if taken == TakenOver {} { result == history.observed.total() }

  observed = history.observed

  // Unshared days show how far the issues rose. Without any, it's taken that people wrote down no
  // more than they used to.
  rise = max(observed.issued - unshared.usage.issued, 0)
  written = min(rise, if unshared.has_whole_day { taken.whole } else { taken.issued })
  var unwritten = taken.measured * (rates.all - rates.share(written, taken.whole)) / rates.all

  // A miscount may have cancelled the losses that held this demand. So the issues give up just the
  // part that they would have without it.
  unwritten = max(min(unwritten, observed.lost), unwritten - history.cancelled)

  // People may have gone without instead of switching, so the rate stays at least what it was on
  // unshared days.
  min(observed.total(), max(observed.total() - written - unwritten, unshared.usage.total()))
}

// Follows an item's demand, on each day when it was short, to the first fallback that had stock.
fn trace_demand(
  item: Size,
  histories: [History],
  fallbacks: [Fallback],
  roster: Roster,
  today: Day,
  edit is_shared: [List<Bool>],
) -> List<Cover> {
  claim every cover in result { fallbacks.has(cover.substitute) }

  if not histories[item].has_demand() { return [] }
  var covers = fallbacks.map(substitute => Cover { item, substitute })
  for offset, wanted in histories[item].days {
    if wanted is :measured | :stocked { continue }
    day = histories[item].first_day + offset
    for edit cover in covers {
      other = cover.substitute.item
      at = day - histories[other].first_day
      offered = histories[other].days.get(at) else continue
      is_shared[other][at] = true
      if offered is :measured | :stocked {
        if wanted is :held | :out and not histories[other].may_have_been_out(day) {
          cover.basis.add(offered, roster.people_on(day), is_over: day < today)
        }

        break
      }
    }
  }

  covers.filter(cover => cover.basis != Basis {})
}
