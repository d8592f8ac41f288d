// The lookups that are waiting at one node, first for a grant and then for the log to be applied.
import ./checks { CheckId, Grant, Ticket }

pub data Lookup { ticket: Ticket, service: Text }

// The lookups that one grant covers.
pub data Batch { grant: Grant, lookups: List<Lookup> }

pub type Lookups {
  pub readonly arrived: Ticket = 0,
  pub readonly unchecked: List<Lookup> = [],
  pub readonly granted: List<Batch> = [],
  soonest: Size? = none,  // the lowest position that a batch is waiting for
}
  claim every i, lookup in @unchecked {
    lookup.ticket <= @arrived and every j in 0..i { @unchecked[j].ticket < lookup.ticket }
  }
  claim (@soonest is none) == @granted.is_empty()
  claim if @soonest is some(index) {
    (every batch in @granted { index <= batch.grant.index })
      and any batch in @granted { index == batch.grant.index }
  }
  claim every batch in @granted {
    every lookup in batch.lookups { lookup.ticket <= batch.grant.through }
  }

pub fn Lookups.new() -> Lookups { Lookups {} }

// How many times this lookup is waiting, with or without a grant.
pub spec fn Lookups.copies_of(self, lookup: Lookup) -> Int {
  @unchecked.count(each => each == lookup) + copies_in(@granted, lookup)
}

pub spec fn copies_in(batches: [Batch], lookup: Lookup) -> Int {
  batches.sum(batch => batch.lookups.count(each => each == lookup))
}

pub fn Lookups.add(edit self, service: Str) -> Lookup {
  @arrived += 1
  lookup = Lookup { ticket: @arrived, service }
  @unchecked.push(lookup)
  lookup
}

pub fn Lookups.grant(edit self, grant: Grant) {
  claim every lookup: Lookup { @copies_of(lookup) == (old self).copies_of(lookup) }

  // No lookup that the grant covers is left without one.
  claim every lookup in @unchecked { lookup.ticket > grant.through }

  // A grant can come many times, so finding it spent mustn't take longer when more are waiting.
  oldest = @unchecked.first() else return
  if oldest.ticket > grant.through { return }
  lookups = @unchecked.filter(lookup => lookup.ticket <= grant.through)
  @unchecked.retain(lookup => lookup.ticket > grant.through)
  @granted.push(Batch { grant, lookups })
  @soonest = min(@soonest else grant.index, grant.index)
}

// Removes and returns the batches that can be answered with the log applied this far.
pub fn Lookups.release(edit self, applied: Size) -> List<Batch> {
  claim every lookup: Lookup {
    @copies_of(lookup) + copies_in(result, lookup) == (old self).copies_of(lookup)
  }

  // No batch that's ready is held back.
  claim every batch in @granted { batch.grant.index > applied }

  // A node asks at every flush, so finding nothing mustn't take longer when more are waiting.
  soonest = @soonest else return []
  if applied < soonest { return [] }
  ready = @granted.filter(batch => batch.grant.index <= applied)
  @granted.retain(batch => batch.grant.index > applied)
  @soonest = @granted.map(batch => batch.grant.index).min()
  ready
}

// Removes and returns every lookup, in the order they arrived. The count goes on from where it was,
// so that no grant for one of these can ever cover a later lookup.
pub fn Lookups.crash(edit self) -> List<Lookup> {
  claim every lookup: Lookup {
    result.count(each => each == lookup) == (old self).copies_of(lookup)
  }

  claim @unchecked.is_empty() and @granted.is_empty() and @arrived == old @arrived

  lost = @granted.flat_map(batch => batch.lookups) + @unchecked
  self = Lookups { arrived: @arrived }
  lost
}

test "a lookup is released once, when it has a grant and its position is applied" {
  var lookups = Lookups()
  (first, second) = (lookups.add("api"), lookups.add("db"))
  expect lookups.release(9).is_empty()
  grant = Grant { through: first.ticket, check: CheckId { term: 1, number: 1 }, index: 5 }
  for _ in 0..2 { lookups.grant(grant) }
  expect lookups.release(4).is_empty()
  expect lookups.release(5) == [Batch { grant, lookups: [first] }]
  expect lookups.release(9).is_empty() and lookups.unchecked == [second]
}
