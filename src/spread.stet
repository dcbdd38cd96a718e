// Shares an unexplained loss among the days between two counts.
import ./roster { People }

// `room` is the most that can have gone missing by the end of that day.
pub data Slot { people: People, room: Size }

// Shares go by people. What doesn't fit in a day's room moves to later days, and the last day takes
// whatever is left, since that's when the loss was found.
pub fn shares(loss: Size, slots: [Slot]) -> List<Size> {
  require not slots.is_empty()
  claim result.size == slots.size and result.sum() == loss
  claim every i in 0..slots.size - 1 { result[i] == 0 or result[..i + 1].sum() <= slots[i].room }

  var given = List<Size>(), left = loss, people_left = slots.sum(slot => Int(slot.people))
  for slot in slots[..slots.size - 1] {
    fair = if slot.people == 0 { 0 } else { Int(i128(left) * slot.people / people_left) }
    share = min(fair, max(slot.room - (loss - left), 0))
    given.push(share)
    left -= share
    people_left -= slot.people
  }

  given.push(left)
  given
}
