// The orders and withdrawals that open.log has had, as far as the logger knows. The book keeps only
// how they came out, so it can't tell a line that was undone from one that someone else added.
import ./calendar { Order }
import ./change { Change }
import ./ship_time { Instant }

// Each instant's are oldest first. A file that's written anew keeps just the one that stands.
pub type OrderTrail { by_instant: Map<Instant, List<Change>> }

pub fn OrderTrail.of(standing: [Order]) -> OrderTrail {
  OrderTrail { by_instant: Map.of(standing, order => (order.at, [Change.order(order)])) }
}

fn instant_of(change: Change) -> Instant? {
  if change is :order(Order { at, .. }) | :withdrawal(at) { at } else { none }
}

pub fn OrderTrail.note(edit self, change: Change) {
  if instant_of(change) is some(at) { @by_instant.get_or_insert(at, []).push(change) }
}

// Returns whether the file had this change, after those for its instant that were crossed off.
pub fn OrderTrail.cross_off(edit self, change: Change) -> Bool {
  at = instant_of(change) else return false
  edit changes = @by_instant.get(at) else return false
  position = changes.find(change) else return false
  changes.remove_range(0, position + 1)
  true
}
