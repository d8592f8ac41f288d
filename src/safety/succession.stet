// An entry that a majority stores in its own term is in every later leader's log. That majority may
// only be complete after the later leader's election, so the invariant covers each entry that could
// still get one.
part of safety

spec fn World.stored(self, id: Int, position: Position) -> Bool {
  any message in @sent {
    message.from == id
      and message.term == position.term
      and message.body is :appended(through)
      and through >= position.index
  }
}

// A majority has stored the position, or hasn't left its term and so still may.
spec fn World.is_viable(self, position: Position) -> Bool {
  most_nodes(@nodes.size, id => @stored(id, position) or @term_of(id) <= position.term)
}

// The position's leader has filled that index, and if that was in its own term, `log` has the
// entry.
spec fn World.carries(self, log: [Entry], position: Position) -> Bool {
  Position { term, index } = position
  index <= @log_of(term).size and if holds(@log_of(term), term, index) { holds(log, term, index) }
}

spec fn succession_is_sound(world: World) -> Bool {
  every position: Position {
    if world.is_viable(position) { world.protects(position) }
  }
}

spec fn World.protects(self, position: Position) -> Bool {
  @holders_carry(position) and @candidates_carry(position) and @later_leaders_carry(position)
}

spec fn World.holders_carry(self, position: Position) -> Bool {
  every node in @nodes {
    if @stored(node.id, position) { @carries(node.replica.log, position) }
  }
}

spec fn World.candidates_carry(self, position: Position) -> Bool {
  every node in @nodes {
    every voter in 0..@nodes.size {
      if @is_backed_by_holder(node, voter, position) { @carries(node.replica.log, position) }
    }
  }
}

spec fn World.is_backed_by_holder(self, node: Node, voter: Int, position: Position) -> Bool {
  campaigns(node)
    and node.term > position.term
    and @voted(voter, node.term, node.id)
    and @stored(voter, position)
}

spec fn World.later_leaders_carry(self, position: Position) -> Bool {
  every term: Size {
    if term > position.term and @log_of(term).size > 0 { @carries(@log_of(term), position) }
  }
}

// A node only stores an entry of a term that it hasn't left.
proof fn was_viable(world: World, step: Step, position: Position) {
  require elections_are_sound(world), world.allows(step)
  claim if world.after(step).is_viable(position) { world.is_viable(position) }

  prove every id in 0..world.nodes.size {
    if world.after(step).stored(id, position) or world.after(step).term_of(id) <= position.term {
      world.stored(id, position) or world.term_of(id) <= position.term
    }
  }
}

proof fn holders_still_carry(world: World, step: Step, position: Position) {
  require elections_are_sound(world), logs_are_sound(world), world.allows(step)
  require world.protects(position)
  claim world.after(step).holders_carry(position)

  (next, id) = (world.after(step), step.before.id)
  logs_grow(world, step)
  prove if next.stored(id, position) { world.carries(step.after.replica.log, position) } by {
    if step.accepted() is some(append) {
      source = world.log_of(step.after.term)
      append_copies_leader(world, step, append)
      prove position.term <= step.after.term
      prove world.carries(source, position)
      prove world.explains(step.before.replica.log) and world.explains(source)
    }
  }
}

// This is why a voter compares logs.
proof fn newer_log_carries(
  world: World,
  older: [Entry],
  newer: [Entry],
  term: Int,
  position: Position,
) {
  require leaders_logs_are_sound(world), world.later_leaders_carry(position)
  require world.explains(older), world.explains(newer), is_in_order(older, term)
  require is_no_older(term_at(newer, newer.size), newer.size, older)
  claim if world.carries(older, position) { world.carries(newer, position) }
}

proof fn candidate_still_carries(
  world: World,
  step: Step,
  node: Node,
  voter: Int,
  position: Position,
) {
  require elections_are_sound(world), logs_are_sound(world), world.allows(step)
  require world.protects(position), world.after(step).nodes.has(node), 0 <= voter < world.nodes.size
  require world.after(step).is_backed_by_holder(node, voter, position)
  claim world.carries(node.replica.log, position)

  was = world.nodes[node.id]
  vote_was_requested(world, step, voter, node.term, node.id)
  prove campaigns(was) and was.term == node.term and was.replica.log == node.replica.log
  prove world.stored(voter, position)
  if world.voted(voter, node.term, node.id) {
    prove world.is_backed_by_holder(was, voter, position)
  } else {
    prove voter == step.before.id and world.carries(step.before.replica.log, position)
    newer_log_carries(world, step.before.replica.log, was.replica.log, step.before.term, position)
  }
}

// One of the winner's voters has left the position's term, and so must have stored it.
proof fn winner_carries(world: World, node: Node, position: Position) {
  require elections_are_sound(world), world.is_viable(position), world.candidates_carry(position)
  require world.nodes.has(node), campaigns(node), world.has_won(node.id, node.term)
  claim if node.term > position.term { world.carries(node.replica.log, position) }

  majorities_overlap(
    world.nodes.size,
    id => world.voted(id, node.term, node.id),
    id => world.stored(id, position) or world.term_of(id) <= position.term,
  )
}

proof fn leaders_still_carry(world: World, step: Step, position: Position) {
  require elections_are_sound(world), logs_are_sound(world), world.allows(step)
  require world.is_viable(position), world.protects(position)
  claim world.after(step).later_leaders_carry(position)

  logs_grow(world, step)
  if leads(step.after) {
    leader_has_won(world, step)
    if not leads(step.before) { winner_carries(world, step.before, position) }
  }
}

proof fn stays_protected(world: World, step: Step, position: Position) {
  require elections_are_sound(world), logs_are_sound(world), succession_is_sound(world)
  require world.allows(step), world.after(step).is_viable(position)
  claim world.after(step).protects(position)

  next = world.after(step)
  was_viable(world, step, position)
  holders_still_carry(world, step, position)
  leaders_still_carry(world, step, position)
  logs_grow(world, step)
  prove every node in next.nodes {
    every voter in 0..next.nodes.size {
      if next.is_backed_by_holder(node, voter, position) {
        next.carries(node.replica.log, position)
      }
    }
  } by {
    candidate_still_carries(world, step, node, voter, position)
  }
}

proof fn succession_stays_sound(world: World, step: Step) {
  require elections_are_sound(world), logs_are_sound(world), succession_is_sound(world)
  require world.allows(step)
  claim succession_is_sound(world.after(step))

  prove every position: Position {
    if world.after(step).is_viable(position) { world.after(step).protects(position) }
  } by {
    stays_protected(world, step, position)
  }
}
