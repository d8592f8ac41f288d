// Whatever a node has committed lies at or before an entry that a majority stored in its own term.
part of safety

spec fn World.is_chosen(self, position: Position) -> Bool {
  position.index > 0
    and holds(@log_of(position.term), position.term, position.index)
    and most_nodes(@nodes.size, id => @stored(id, position))
}

// The log's first entries lead up to this chosen position.
spec fn World.settles(self, position: Position, log: [Entry], count: Int) -> Bool {
  @is_chosen(position) and count <= position.index and agree(log, @log_of(position.term), count)
}

spec fn World.is_settled(self, log: [Entry], count: Int, by_term: Int) -> Bool {
  count == 0
    or any position: Position { position.term <= by_term and @settles(position, log, count) }
}

spec fn commits_are_sound(world: World) -> Bool {
  matches_are_true(world)
    and (every node in world.nodes {
      world.is_settled(node.replica.log, node.replica.committed, node.term)
    })
    and every message in world.sent { world.is_true_of_commits(message) }
}

spec fn World.is_true_of_commits(self, message: Message) -> Bool {
  if message.body is :append(append) {
    @is_settled(@log_of(message.term), append.committed, message.term)
  }
}

spec fn matches_are_true(world: World) -> Bool {
  every node in world.nodes {
    every id in 0..world.nodes.size {
      every position: Position {
        if position.term == node.term and 0 < position.index <= matched(node, id) {
          world.stored(id, position)
        }
      }
    }
  }
}

proof fn later_leaders_agree(world: World, position: Position, term: Size) {
  require logs_are_sound(world), succession_is_sound(world), world.is_chosen(position)
  require position.term <= term, world.log_of(term).size > 0
  claim agree(world.log_of(position.term), world.log_of(term), position.index)

  prove holds(world.log_of(term), position.term, position.index)
}

proof fn leader_has_settled(world: World, log: [Entry], count: Int, by_term: Int, term: Size) {
  require logs_are_sound(world), succession_is_sound(world), world.is_settled(log, count, by_term)
  require by_term <= term, world.log_of(term).size > 0
  claim agree(log, world.log_of(term), count)

  prove every position: Position {
    if position.term <= by_term and world.settles(position, log, count) {
      agree(log, world.log_of(term), count)
    }
  } by {
    later_leaders_agree(world, position, term)
  }
}

// This follows from the rules, without the help of the panic in `Replica.merge`.
proof fn settled_entries_stay(world: World, step: Step, count: Int) {
  require is_sound(world), world.allows(step)
  require world.is_settled(step.before.replica.log, count, step.before.term)
  claim agree(step.before.replica.log, step.after.replica.log, count)
  claim world.is_settled(step.after.replica.log, count, step.after.term)

  if step.accepted() is some(append) {
    append_copies_leader(world, step, append)
    leader_has_settled(world, step.before.replica.log, count, step.before.term, step.after.term)
  }
}

spec fn choices_last(earlier: World, later: World) -> Bool {
  logs_have_grown(earlier, later) and every position: Position {
    if earlier.is_chosen(position) { later.is_chosen(position) }
  }
}

proof fn stays_chosen(world: World, step: Step, position: Position) {
  require logs_have_grown(world, world.after(step)), world.is_chosen(position)
  claim world.after(step).is_chosen(position)
}

proof fn step_keeps_choices(world: World, step: Step) {
  require is_sound(world), world.allows(step)
  claim choices_last(world, world.after(step))

  logs_grow(world, step)
  prove every position: Position {
    if world.is_chosen(position) { world.after(step).is_chosen(position) }
  } by {
    stays_chosen(world, step, position)
  }
}

proof fn new_commit_is_settled(world: World, step: Step) {
  spec replica = step.after.replica

  require is_sound(world), world.allows(step)

  claim world.is_settled(replica.log, replica.committed, step.after.term)

  if step.input is :crash { return }
  if replica.committed == step.before.replica.committed {
    settled_entries_stay(world, step, replica.committed)
  } else if step.accepted() is some(append) {
    append_copies_leader(world, step, append)
    prove world.is_settled(world.log_of(step.after.term), append.committed, step.after.term)
  } else {
    position = Position { term: step.after.term, index: replica.committed }
    prove every id in 0..world.nodes.size {
      if matched(step.after, id) >= replica.committed { world.stored(id, position) }
    }

    prove most_nodes(world.nodes.size, id => world.stored(id, position))
    prove position.index <= world.log_of(position.term).size
    prove world.settles(position, replica.log, replica.committed)
  }
}

proof fn stays_settled(earlier: World, later: World, log: [Entry], count: Int, by_term: Int) {
  require choices_last(earlier, later)
  claim if earlier.is_settled(log, count, by_term) { later.is_settled(log, count, by_term) }
}

proof fn commit_report_stays_true(world: World, step: Step, message: Message) {
  require is_sound(world), world.allows(step), world.sent.has(message) or step.may_send(message)
  claim world.after(step).is_true_of_commits(message)

  if message.body is :append(append) {
    log = world.after(step).log_of(message.term)
    logs_grow(world, step)
    new_commit_is_settled(world, step)
    prove world.is_settled(log, append.committed, message.term)
    step_keeps_choices(world, step)
  }
}

proof fn commits_stay_sound(world: World, step: Step) {
  require is_sound(world), world.allows(step)
  claim commits_are_sound(world.after(step))

  next = world.after(step)
  prove matches_are_true(next)
  prove every message in next.sent { next.is_true_of_commits(message) } by {
    commit_report_stays_true(world, step, message)
  }

  step_keeps_choices(world, step)
  new_commit_is_settled(world, step)
  prove every node in next.nodes {
    next.is_settled(node.replica.log, node.replica.committed, node.term)
  } by {
    stays_settled(world, next, node.replica.log, node.replica.committed, node.term)
  }
}

proof fn chosen_logs_agree(world: World, a: Position, b: Position) {
  require logs_are_sound(world), succession_is_sound(world), world.is_chosen(a), world.is_chosen(b)
  claim agree(world.log_of(a.term), world.log_of(b.term), min(a.index, b.index))

  // The later term's leader has the earlier position.
  if a.term <= b.term {
    later_leaders_agree(world, a, b.term)
  } else {
    later_leaders_agree(world, b, a.term)
  }
}

proof fn commits_agree(earlier: World, later: World, a: Node, b: Node) {
  require is_sound(later), choices_last(earlier, later)
  require earlier.is_settled(a.replica.log, a.replica.committed, a.term)
  require later.is_settled(b.replica.log, b.replica.committed, b.term)
  claim agree(a.replica.log, b.replica.log, min(a.replica.committed, b.replica.committed))

  prove every p: Position {
    every q: Position {
      if later.is_chosen(p) and later.is_chosen(q) {
        agree(later.log_of(p.term), later.log_of(q.term), min(p.index, q.index))
      }
    }
  } by {
    chosen_logs_agree(later, p, q)
  }
}

proof fn run_keeps_choices(size: Size, run: [Step], earlier: Size, later: Int) {
  require is_run(size, run), earlier <= later <= run.size
  claim choices_last(world_at(size, run, earlier), world_at(size, run, later))

  if later > earlier {
    run_keeps_choices(size, run, earlier, later - 1)
    always_sound(size, run, later - 1)
    step_keeps_choices(world_at(size, run, later - 1), run[later - 1])
  }
}

// A node's commit position falls when it crashes, so this goes by what was once settled.
proof fn run_keeps_commits(size: Size, run: [Step], earlier: Size, later: Int, id: Size) {
  require is_run(size, run), earlier <= later <= run.size, id < size

  spec was = world_at(size, run, earlier).nodes[id].replica
  spec now = world_at(size, run, later).nodes[id]
  claim agree(was.log, now.replica.log, was.committed)
  claim world_at(size, run, later).is_settled(now.replica.log, was.committed, now.term)

  if later == earlier {
    always_sound(size, run, earlier)
  } else {
    run_keeps_commits(size, run, earlier, later - 1, id)
    (world, step) = (world_at(size, run, later - 1), run[later - 1])
    if step.before.id == id { settled_entries_stay(world, step, was.committed) }
    step_keeps_choices(world, step)
    stays_settled(world, world.after(step), now.replica.log, was.committed, now.term)
  }
}
