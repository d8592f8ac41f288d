// Compares the cluster with how it stood `then`, before some lookup arrived. A check that covers
// the lookup started since, so its confirmations were sent since. One of those came from a node
// that had stored the latest commit, so the check's leader is no older than that commit, and noted
// it.
part of safety

spec fn descends_from(now: World, then: World) -> Bool {
  now.nodes.size == then.nodes.size
    and then.leaders.is_prefix_of(now.leaders)
    and (every id in 0..now.nodes.size { now.term_of(id) >= then.term_of(id) })
    and (every node in now.nodes { then.expects_of_node(node) })
    and every message in now.sent { then.expects_of_message(message) }
}

spec fn World.expects_of_node(self, node: Node) -> Bool {
  check = running_check(node) else return true
  every reader in 0..@nodes.size {
    if covered(check, reader) > @arrived(reader) {
      @precedes_check(node.term, check.number, check.index)
    }
  }
}

spec fn World.expects_of_message(self, message: Message) -> Bool {
  match message.body {
    :confirmation(number) =>
      @has_started(message.term, number) or message.term >= @term_of(message.from)
    :grant(grant) => if message.to < @nodes.size and grant.through > @arrived(message.to) {
      @precedes_check(grant.check.term, grant.check.number, grant.index)
    }
    else => true
  }
}

// The check is yet to start, and will note all that has been committed in its term or before.
spec fn World.precedes_check(self, term: Int, number: Int, index: Int) -> Bool {
  not @has_started(term, number) and every leader in @leaders {
    if is_established(leader) and leader.term <= term { leader.replica.committed <= index }
  }
}

proof fn new_check_is_fresh(world: World, step: Step, check: Check) {
  require is_sound(world), world.allows(step), step.starts(check)
  claim world.precedes_check(step.before.term, check.number, check.index)

  prove every was in world.leaders {
    if is_established(was) and was.term <= step.before.term { was.replica.committed <= check.index }
  } by {
    established_leader_is_current(world, was, step.before)
  }
}

proof fn step_descends(then: World, world: World, step: Step) {
  require is_sound(world), world.allows(step), descends_from(world, then)
  claim descends_from(world.after(step), then)

  grant_is_new_or_repeated(world, step)
  if running_check(step.after) is some(check) and step.starts(check) {
    new_check_is_fresh(world, step, check)
  }
}

proof fn run_descends(size: Size, run: [Step], earlier: Size, later: Int) {
  require is_run(size, run), earlier <= later <= run.size
  claim descends_from(world_at(size, run, later), world_at(size, run, earlier))

  if later == earlier {
    always_sound(size, run, earlier)
  } else {
    run_descends(size, run, earlier, later - 1)
    step_descends(world_at(size, run, earlier), world_at(size, run, later - 1), run[later - 1])
  }
}

// This is why a deposed leader's check can't be confirmed.
proof fn confirmed_check_is_current(then: World, now: World, check: CheckId, position: Position) {
  require is_well_formed(then), descends_from(now, then), then.is_chosen(position)
  require now.is_confirmed(check), not then.has_started(check.term, check.number)
  claim position.term <= check.term

  majorities_overlap(
    then.nodes.size,
    id => then.stored(id, position),
    id => now.confirmed(id, check.term, check.number),
  )
}

// Nothing past this index has ever been committed, even by a leader that has since crashed.
spec fn World.commits_end_by(self, index: Int) -> Bool {
  every leader in @leaders {
    if is_established(leader) { leader.replica.committed <= index }
  }
}

proof fn grant_is_fresh(then: World, now: World, reader: Size, grant: Grant) {
  require is_sound(then), grants_are_sound(now), descends_from(now, then), reader < then.nodes.size
  require now.granted(reader, grant), grant.through > then.arrived(reader)
  claim not then.has_started(grant.check.term, grant.check.number)
  claim then.commits_end_by(grant.index)

  prove every leader in then.leaders {
    if is_established(leader) { leader.term <= grant.check.term }
  } by {
    confirmed_check_is_current(then, now, grant.check, commit_position(leader))
  }
}

proof fn answer_is_fresh(size: Size, run: [Step], asked: Size, answered: Size, answer: Answer) {
  spec then = world_at(size, run, asked)

  require is_run(size, run), is_lookup(run, asked, answered, answer)

  claim not then.has_started(answer.grant.check.term, answer.grant.check.number)
  claim then.commits_end_by(answer.applied)

  always_sound(size, run, asked)
  run_descends(size, run, asked, answered)
  prove may_answer(run[answered].before, answer)
  prove answer.lookup.ticket > then.arrived(run[asked].before.id)
  grant_is_fresh(then, world_at(size, run, answered), run[asked].before.id, answer.grant)
}

proof fn latest_is_no_older(log: [Entry], at: Int, registration: Registration) {
  require 0 <= at < log.size, log[at].change == :register(registration)
  claim any i in at..log.size {
    registers(log[i], registration.service, latest_address(log, registration.service))
  }

  if at < log.size - 1 { latest_is_no_older(log[..log.size - 1], at, registration) }
}
