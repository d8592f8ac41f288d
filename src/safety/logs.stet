// A leader's log only grows, and any other log is a copy of the start of some leader's. So two logs
// that share a position are the same up to there.
part of safety

// The log of a term's leader, as it last stood. It's empty if the term has had no leader.
spec fn World.log_of(self, term: Int) -> [Entry] { last_log(@leaders, term) }

spec fn last_log(leaders: [Node], term: Int) -> [Entry] {
  claim result.size == 0 or any leader in leaders { leader.term == term }

  last = leaders.last() else return []
  if last.term == term { last.replica.log } else { last_log(leaders[..leaders.size - 1], term) }
}

spec fn agree(a: [Entry], b: [Entry], through: Int) -> Bool {
  0 <= through <= a.size and through <= b.size and every i in 0..through { a[i] == b[i] }
}

// Up to each of its entries, the log is that of the leader who made the entry.
spec fn World.explains(self, log: [Entry]) -> Bool {
  every i in 0..log.size { agree(log, @log_of(log[i].term), i + 1) }
}

spec fn is_in_order(log: [Entry], latest_term: Int) -> Bool {
  every i in 0..log.size {
    1 <= log[i].term <= latest_term and every j in 0..i { log[j].term <= log[i].term }
  }
}

spec fn logs_are_sound(world: World) -> Bool {
  nodes_logs_are_sound(world) and leaders_logs_are_sound(world) and reports_are_true(world)
}

spec fn nodes_logs_are_sound(world: World) -> Bool {
  every node in world.nodes {
    log = node.replica.log
    world.explains(log)
      and is_in_order(log, node.term)
      and if leads(node) { log.size > 0 and log == world.log_of(node.term) }
  }
}

spec fn leaders_logs_are_sound(world: World) -> Bool {
  every term: Size {
    world.explains(world.log_of(term)) and is_in_order(world.log_of(term), term)
  }
}

spec fn reports_are_true(world: World) -> Bool {
  every message in world.sent { world.is_true_of_logs(message) }
}

spec fn World.is_true_of_logs(self, message: Message) -> Bool {
  log = @log_of(message.term)
  match message.body {
    :append(append) => log.size > 0 and is_cut_from(append, log)
    :appended(through) => through <= log.size
    :vote_request(last) => if @nodes.get(message.from) is some(node)
        and node.term == message.term
        and campaigns(node) {
      ends_at(node.replica.log, last)
    }
    else => true
  }
}

// After an append, a log matches the leader's as far as the append went. It's only changed if it
// didn't already.
proof fn append_copies_leader(world: World, step: Step, append: Append) {
  spec through = append.after.index + append.entries.size
  spec source = world.log_of(step.after.term)

  require logs_are_sound(world), world.allows(step), step.accepted() == append

  claim source.size > 0 and agree(step.after.replica.log, source, through)
  claim if agree(step.before.replica.log, source, through) {
    step.after.replica.log == step.before.replica.log
  } else {
    step.after.replica.log.size == through
  }

  prove source.size > 0 and is_cut_from(append, source)

  // The two logs share the position that the append follows, so they agree up to there.
  prove agree(step.before.replica.log, source, append.after.index)
}

proof fn leader_extends_its_log(world: World, step: Step) {
  require elections_are_sound(world), logs_are_sound(world), world.allows(step), leads(step.after)
  claim agree(step.before.replica.log, step.after.replica.log, step.before.replica.log.size)
  claim leads(step.before) or world.log_of(step.after.term).size == 0
  claim every node in world.nodes {
    if leads(node) and node.term == step.after.term { node.id == step.after.id }
  }

  leader_has_won(world, step)
  prove every leader in world.leaders {
    leader.term != step.after.term or leader.id == step.after.id
  } by {
    one_winner(world, step.after.term, leader.id, step.after.id)
  }

  prove every node in world.nodes {
    if leads(node) and node.term == step.after.term { node.id == step.after.id }
  } by {
    one_winner(world, step.after.term, node.id, step.after.id)
  }

  if step.accepted() is some(append) { append_copies_leader(world, step, append) }
}

spec fn logs_have_grown(earlier: World, later: World) -> Bool {
  every term: Size {
    agree(earlier.log_of(term), later.log_of(term), earlier.log_of(term).size)
  }
}

proof fn logs_grow(world: World, step: Step) {
  require elections_are_sound(world), logs_are_sound(world), world.allows(step)
  claim every term: Size {
    world.after(step).log_of(term)
      == if leads(step.after) and term == step.after.term {
        step.after.replica.log
      } else {
        world.log_of(term)
      }
  }

  claim logs_have_grown(world, world.after(step))

  if leads(step.after) { leader_extends_its_log(world, step) }
}

proof fn still_explains(earlier: World, later: World, log: [Entry]) {
  require logs_have_grown(earlier, later)
  claim if earlier.explains(log) { later.explains(log) }
}

proof fn new_log_is_sound(world: World, step: Step) {
  require elections_are_sound(world), logs_are_sound(world), world.allows(step)
  claim world.after(step).explains(step.after.replica.log)
  claim is_in_order(step.after.replica.log, step.after.term)

  logs_grow(world, step)
  prove world.explains(step.before.replica.log)
    and is_in_order(step.before.replica.log, step.before.term)
  if step.accepted() is some(append) { append_copies_leader(world, step, append) }
}

proof fn report_stays_true(world: World, step: Step, message: Message) {
  require elections_are_sound(world), logs_are_sound(world), world.allows(step)
  require world.sent.has(message) or step.may_send(message)
  claim world.after(step).is_true_of_logs(message)

  logs_grow(world, step)
  if step.accepted() is some(append) { append_copies_leader(world, step, append) }
}

proof fn logs_stay_sound(world: World, step: Step) {
  require elections_are_sound(world), logs_are_sound(world), world.allows(step)
  claim logs_are_sound(world.after(step))

  next = world.after(step)
  logs_grow(world, step)
  new_log_is_sound(world, step)
  if leads(step.after) { leader_extends_its_log(world, step) }
  prove every node in next.nodes { next.explains(node.replica.log) } by {
    still_explains(world, next, node.replica.log)
  }

  prove every message in next.sent { next.is_true_of_logs(message) } by {
    report_stays_true(world, step, message)
  }
}
