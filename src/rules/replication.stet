part of rules

pub spec fn holds(log: [Entry], term: Int, index: Int) -> Bool {
  0 <= index <= log.size and term_at(log, index) == term
}

pub spec fn has_registration(log: [Entry], position: Position, registration: Registration) -> Bool {
  log.get(position.index - 1) == Entry { term: position.term, change: :register(registration) }
}

// How much of its log a leader believes that a node holds.
pub spec fn matched(node: Node, follower: Int) -> Int {
  :leader(leadership) = node.role else return 0
  if leadership.progress.get(follower) is some(progress) { progress.matched } else { 0 }
}

pub spec fn is_established(node: Node) -> Bool {
  leads(node) and holds(node.replica.log, node.term, node.replica.committed)
}

pub spec fn commit_position(node: Node) -> Position {
  Position { term: node.term, index: node.replica.committed }
}

// The append that the node took in, if it follows on from an entry in the node's log.
pub spec fn Step.accepted(self) -> Append? {
  :append(append) = (try @received()).body else return none
  if holds(@before.replica.log, append.after.term, append.after.index) { append } else { none }
}

// A log changes only by merging in an append, or by a leader adding an entry of its own term.
// That's the no-op which it has to add on its election, or else a client's registration.
pub spec fn obeys_logging(step: Step) -> Bool {
  Step { before, after, .. } = step
  (was, log) = (before.replica.log, after.replica.log)
  adds_entry =
    log.size == was.size + 1 and was.is_prefix_of(log) and holds(log, after.term, log.size)
  if leads(after) and not leads(before) {
    return adds_entry and log[was.size].change is :no_op and step.accepted() is none
  }

  if step.accepted() is some(append) {
    return log == merged(was, append.after.index, append.entries)
  }

  :register(registration) = step.input else return log == was
  if leads(after) {
    adds_entry and log[was.size].change == :register(registration)
  } else {
    log == was
  }
}

// Whether a node can take this message in without overwriting an entry that it has committed. It's
// all that a node asks of its input, and src/safety.stet shows that every message in a run meets
// it.
pub spec fn spares_commits(node: Node, message: Message) -> Bool {
  :append(append) = message.body else return true
  (log, after) = (node.replica.log, append.after)
  if message.term >= node.term and holds(log, after.term, after.index) {
    log[..node.replica.committed].is_prefix_of(merged(log, after.index, append.entries))
  }
}

// A follower commits what its leader has. A leader commits an entry of its own term once a majority
// has reported holding it. Only a crash lowers a commit position.
pub spec fn obeys_committing(step: Step) -> Bool {
  Step { before, after, .. } = step
  committed = after.replica.committed
  if committed <= before.replica.committed {
    return committed == before.replica.committed or step.input is :crash
  }

  if step.accepted() is some(append) {
    return committed <= append.committed and committed <= append.after.index + append.entries.size
  }

  leads(before)
    and is_established(after)
    and most_nodes(after.cluster_size, follower => matched(after, follower) >= committed)
}

// Whether a leader makes the first commit of its own term in this step.
pub spec fn Step.establishes(self) -> Bool {
  leads(@before) and @accepted() is none and not is_established(@before) and is_established(@after)
}

pub spec fn obeys_establishing(step: Step) -> Bool {
  if step.establishes() {
    step.output.events.has(:established(commit_position(step.after)))
  }
}

pub spec fn obeys_matching(step: Step) -> Bool {
  every follower in 0..step.before.cluster_size {
    index = matched(step.after, follower)
    index <= matched(step.before, follower)
      or (step.heard_from(follower) is some(:appended(through)) and index == through)
  }
}

pub spec fn may_offer(node: Node, append: Append) -> Bool {
  leads(node)
    and is_cut_from(append, node.replica.log)
    and append.committed == node.replica.committed
}

pub spec fn is_cut_from(append: Append, log: [Entry]) -> Bool {
  holds(log, append.after.term, append.after.index)
    and (log[..append.after.index] + append.entries).is_prefix_of(log)
}
