// What decay has left of the contents of a tape.
import ./addresses { AddressSet }
import ./extents { Span }
import ./front_copies { FrontCopies }

// `intact` has the addresses that are in undamaged blocks of the data partition. `readable` has
// those too, and the ones that the front has a copy of. Any other is lost.
pub data Condition { intact: AddressSet, readable: AddressSet }

// `good` has the spans of the undamaged blocks.
pub fn Condition.of(take good: List<Span>, copies: FrontCopies) -> Condition {
  intact = AddressSet.of(good)
  readable = AddressSet.of(intact.runs + copies.spans())
  Condition { intact, readable }
}

// Returns the condition of just those addresses.
pub fn Condition.within(self, wanted: AddressSet) -> Condition {
  Condition { intact: @intact.intersection(wanted), readable: @readable.intersection(wanted) }
}

pub fn Condition.only_at_front(self) -> AddressSet { @readable.difference(@intact) }
