part of rules

pub spec fn checks_started(node: Node) -> Int {
  if node.role is :leader(leadership) { leadership.checks.started } else { 0 }
}

pub spec fn running_check(node: Node) -> Check? {
  if node.role is :leader(leadership) { leadership.checks.running } else { none }
}

// The last of a reader's lookups that this leader's next check will cover.
pub spec fn requested(node: Node, reader: Int) -> Int {
  if node.role is :leader(leadership) { leadership.checks.requested.get(reader) else 0 } else { 0 }
}

pub spec fn id_of(check: Check, leader: Node) -> CheckId {
  CheckId { term: leader.term, number: check.number }
}

pub spec fn covered(check: Check, reader: Int) -> Int { check.covers.get(reader) else 0 }

// The last of a reader's lookups that this leader's running check covers.
pub spec fn checking(node: Node, reader: Int) -> Int {
  if running_check(node) is some(check) { covered(check, reader) } else { 0 }
}

// The last grant that this leader has sent to a reader in its term.
pub spec fn latest_grant(node: Node, reader: Int) -> Grant? {
  :leader(leadership) = node.role else return none
  if 0 <= reader < leadership.checks.granted.size {
    leadership.checks.granted[reader]
  } else {
    none
  }
}

// The last of a reader's lookups that this leader remembers checking.
pub spec fn checked(node: Node, reader: Int) -> Int {
  max(checking(node, reader), latest_grant(node, reader)?.through else 0)
}

pub spec fn has_confirmed(check: Check, follower: Int) -> Bool {
  check.confirmations.has_agreed.get(follower) == true
}

// Whether the node knows that a reader's lookups have arrived, as far as this ticket.
pub spec fn Step.knows_arrival(self, reader: Int, ticket: Int) -> Bool {
  ticket <= requested(@before, reader)
    or (@heard_from(reader) is some(:check_request(through)) and ticket == through)
    or (reader == @before.id and ticket <= @before.lookups.arrived)
}

pub spec fn Step.knows_confirmation(self, check: Check, follower: Int) -> Bool {
  has_confirmed(check, follower) or @heard_from(follower) == :confirmation(check.number)
}

pub spec fn obeys_requesting(step: Step) -> Bool {
  every reader in 0..step.before.cluster_size {
    step.knows_arrival(reader, requested(step.after, reader))
  }
}

pub spec fn obeys_checking(step: Step) -> Bool {
  (if leads(step.after) { checks_started(step.after) >= checks_started(step.before) })
    and if running_check(step.after) is some(check) {
      step.continues(check)
        or (step.starts(check) and step.reports_start(id_of(check, step.after), check.index))
    }
}

// A check starts with a new number, at the commit position of a leader that has committed in its
// own term. It covers only lookups that have already arrived.
pub spec fn Step.starts(self, check: Check) -> Bool {
  leads(@before)
    and is_established(@before)
    and check.number > checks_started(@before)
    and check.index == @before.replica.committed
    and every id in 0..@before.cluster_size {
      @knows_arrival(id, covered(check, id)) and not has_confirmed(check, id)
    }
}

// A check is reported as it starts, with the position that it notes. It has to cover a new lookup.
pub spec fn Step.may_announce(self, id: CheckId, index: Int) -> Bool {
  check = running_check(@after) else return false
  @starts(check)
    and id == id_of(check, @after)
    and index == check.index
    and any reader in 0..@before.cluster_size { covered(check, reader) > checked(@before, reader) }
}

pub spec fn Step.reports_start(self, id: CheckId, index: Int) -> Bool {
  any event in @output.events {
    event is :check_started(check, at, _) and check == id and at == index
  }
}

// A running check only gathers confirmations that bear its number.
pub spec fn Step.continues(self, check: Check) -> Bool {
  was = running_check(@before) else return false
  check.number == was.number
    and check.index == was.index
    and check.covers == was.covers
    and every id in 0..@before.cluster_size {
      if has_confirmed(check, id) { @knows_confirmation(was, id) }
    }
}

// The nodes that are reported to have confirmed a check did so, and are a majority.
pub spec fn Step.may_conclude(self, id: CheckId, majority: [NodeId]) -> Bool {
  check = running_check(@before) else return false
  @after.term == @before.term
    and id == id_of(check, @before)
    and names_most_nodes(majority, @before.cluster_size)
    and every follower in majority { @knows_confirmation(check, follower) }
}

// The list is in order, so it names no node twice.
pub spec fn names_most_nodes(ids: [NodeId], cluster_size: Int) -> Bool {
  2 * ids.size > cluster_size and every i, id in ids {
    id < cluster_size and every j in 0..i { ids[j] < id }
  }
}

pub spec fn Step.concludes(self, id: CheckId) -> Bool {
  any event in @output.events { event is :check_confirmed(check, _) and check == id }
}

// A grant passes on what a check noted, once a majority has confirmed it and that's been reported.
pub spec fn Step.may_grant(self, reader: Int, grant: Grant) -> Bool {
  check = running_check(@before) else return false
  @after.term == @before.term
    and grant.check.term == @before.term
    and grant.check.number == check.number
    and grant.index == check.index
    and grant.through == covered(check, reader)
    and most_nodes(@before.cluster_size, id => @knows_confirmation(check, id))
    and @concludes(grant.check)
}

pub spec fn has_grant(messages: [Message], reader: Int, grant: Grant) -> Bool {
  any message in messages { message.to == reader and message.body == :grant(grant) }
}

// A leader keeps only grants that it has sent, and doesn't forget in its term what it has checked.
pub spec fn obeys_remembering(step: Step) -> Bool {
  Step { before, after, .. } = step
  every reader in 0..before.cluster_size {
    (if leads(after) { checked(after, reader) >= checked(before, reader) })
      and if latest_grant(after, reader) is some(grant) {
        latest_grant(before, reader) == grant or has_grant(step.output.messages, reader, grant)
      }
  }
}

pub spec fn holds_grant(node: Node, grant: Grant) -> Bool {
  any batch in node.lookups.granted { batch.grant == grant }
}

pub spec fn obeys_granting(step: Step) -> Bool {
  every batch in step.after.lookups.granted {
    holds_grant(step.before, batch.grant) or step.received()?.body == :grant(batch.grant)
  }
}

// An answer needs a grant that covers the lookup, and gives the latest address in a committed part
// of the log that reaches the grant's position. A leader must first commit in its own term.
pub spec fn may_answer(node: Node, answer: Answer) -> Bool {
  holds_grant(node, answer.grant)
    and answer.lookup.ticket <= answer.grant.through
    and answer.grant.index <= answer.applied
    and answer.applied == node.replica.applied
    and answer.address == latest_address(node.replica.log[..answer.applied], answer.lookup.service)
    and (if leads(node) { is_established(node) })
}

// Whether a client asks for this lookup in this step.
pub spec fn Step.brings(self, lookup: Lookup) -> Bool {
  @input == :look_up(lookup.service) and lookup.ticket == @before.lookups.arrived + 1
}

// Each lookup that a client asks for gets the next ticket, and is reported.
pub spec fn obeys_asking(step: Step) -> Bool {
  (was, arrived) = (step.before.lookups.arrived, step.after.lookups.arrived)
  :look_up(service) = step.input else return arrived == was
  arrived == was + 1 and step.output.events == [:asked(Lookup { ticket: arrived, service })]
}

pub spec fn answers_to(lookup: Lookup, events: [Event]) -> Int {
  events.count(event => event is :answered(answer) and answer.lookup == lookup)
}

pub spec fn losses_of(lookup: Lookup, events: [Event]) -> Int {
  events.count(event => event is :lost(lost) and lost == lookup)
}

// A lookup waits from when it's asked until it's answered, or reported lost in a crash. None is
// made up, changed, repeated or dropped.
pub spec fn obeys_waiting(step: Step) -> Bool {
  every lookup: Lookup {
    lost = if step.input is :crash { losses_of(lookup, step.output.events) } else { 0 }
    step.after.lookups.copies_of(lookup) + answers_to(lookup, step.output.events) + lost
      == step.before.lookups.copies_of(lookup) + Int(step.brings(lookup))
  }
}
