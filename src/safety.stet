// What's proved of a whole cluster, of any size, whose nodes obey src/rules.stet. The three rules
// that SPEC.md asks for come first. The theorems about lookups, checks and the log follow them.
//
// A run is any sequence of steps. The network may lose, repeat, delay and reorder messages, and
// timers may fire and nodes may crash at any time. A node that's down just takes no steps. All
// that's assumed is that a message is only received by its addressee, after it was sent.

// What a run is.
part safety/runs

// The invariants that each step preserves, layer by layer, and then all together.
part safety/elections, safety/logs, safety/succession, safety/commits, safety/grants, safety/leaders
part safety/soundness

// The lemmas behind particular theorems: those about lookups, then checks, then the log.
part safety/freshness, safety/origins, safety/tickets
part safety/reports, safety/coverage
part safety/durability, safety/first_commits

import ./checks { Check, CheckId, Grant }
import ./entries { Entry, Position, Registration, latest_address, term_at }
import ./lookups { Lookup }
import ./messages { Append, Message }
import ./node { Answer, Event, Node }
import ./quorum { NodeId }
import ./rules {
  Step, campaigns, ends_at, has_vote, holds, is_allowed, is_cut_from, is_no_older, leads, matched,
  checks_started, covered, has_confirmed, requested, running_check, is_established, may_answer,
  most_nodes, answers_to, id_of, names_most_nodes, commit_position, has_registration,
  spares_commits, checking, checked, latest_grant, losses_of,
}

// --- The three rules that SPEC.md asks for ---

// A lookup reflects every registration that was acknowledged before it began: its answer is the
// service's latest address in a committed log that has that registration.
pub proof fn lookups_reflect_acknowledgements(
  size: Size,
  run: [Step],
  acknowledged: Size,
  position: Position,
  registration: Registration,
  asked: Size,
  answered: Size,
  answer: Answer,
) {
  require is_run(size, run), is_lookup(run, asked, answered, answer)
  require acknowledged <= asked, happens(run, acknowledged, :acknowledged(position, registration))

  spec replica = run[answered].before.replica
  claim 1 <= position.index <= replica.applied
    and replica.log[position.index - 1].change == :register(registration)
    and answer.address == latest_address(replica.log[..replica.applied], answer.lookup.service)

  // So nobody is given an old address. It's the acknowledged one, or one that was committed later.
  claim if answer.lookup.service == registration.service {
    any i in position.index - 1..replica.committed {
      registers(replica.log[i], registration.service, answer.address)
    }
  }

  answer_is_fresh(size, run, asked, answered, answer)
  (leader, reader) = (run[acknowledged].before.id, run[answered].before.id)
  commit_is_recorded(size, run, acknowledged, asked, leader)
  commits_are_final(size, run, acknowledged, answered, leader, reader)
  prove may_answer(run[answered].before, answer)
  prove 1 <= position.index <= replica.applied
  latest_is_no_older(replica.log[..replica.applied], position.index - 1, registration)
}

pub spec fn registers(entry: Entry, service: Text, address: Text?) -> Bool {
  entry.change is :register(registration)
    and registration.service == service
    and address == registration.address
}

// A lookup never relies on a check that started before it arrived, or on a confirmation that was
// sent before then.
pub proof fn checks_follow_lookups(
  size: Size,
  run: [Step],
  started: Size,
  index: Size,
  asked: Size,
  answered: Size,
  answer: Answer,
) {
  require is_run(size, run), is_lookup(run, asked, answered, answer)

  spec check = answer.grant.check
  claim not world_at(size, run, asked).has_started(check.term, check.number)
  claim if check_starts(run, started, check, index) { asked < started }
  claim every id in 0..size {
    not world_at(size, run, asked).confirmed(id, check.term, check.number)
  }

  always_sound(size, run, asked)
  answer_is_fresh(size, run, asked, answered, answer)
  if started < asked and check_starts(run, started, check, index) {
    stays_started(size, run, check, started, asked)
  }
}

// A leader starts no check and answers no lookup until it has reported a commit in its own term.
pub proof fn new_leaders_wait(size: Size, run: [Step], time: Size, event: Event) {
  require is_run(size, run), happens(run, time, event)

  spec node = run[time].before
  claim if leads(node) and event is :check_started(_, _, _) | :answered(_) {
    was_established(run, time, node.id, node.term)
  }

  leaders_stay_announced(size, run, time)
}

pub spec fn was_established(run: [Step], time: Int, id: Int, term: Int) -> Bool {
  any earlier in 0..min(time, run.size) {
    run[earlier].before.id == id and any event in run[earlier].output.events {
      event is :established(position) and position.term == term
    }
  }
}

// --- Lookups and their answers ---

// An address never goes back once it has been seen, even if it's never acknowledged. A lookup is
// answered from at least as much of the log as any answer that was given before it began.
pub proof fn answers_never_go_back(
  size: Size,
  run: [Step],
  seen: Size,
  first: Answer,
  asked: Size,
  answered: Size,
  second: Answer,
) {
  require is_run(size, run), is_lookup(run, asked, answered, second)
  require seen <= asked, happens(run, seen, :answered(first))
  claim first.applied <= second.applied

  answers_are_committed(size, run, seen, first)
  commit_is_recorded(size, run, seen, asked, run[seen].before.id)
  answer_is_fresh(size, run, asked, answered, second)
}

// Whether or not anything has been acknowledged, an answer comes from committed entries alone. So
// nobody is given an address that a later leader could undo.
pub proof fn answers_are_committed(size: Size, run: [Step], time: Size, answer: Answer) {
  require is_run(size, run), happens(run, time, :answered(answer))

  spec replica = run[time].before.replica
  claim answer.applied <= replica.committed
    and answer.address == latest_address(replica.log[..answer.applied], answer.lookup.service)
}

// Nobody is given an address that no client registered for that service.
pub proof fn addresses_were_registered(size: Size, run: [Step], time: Size, answer: Answer) {
  require is_run(size, run), happens(run, time, :answered(answer))
  claim if answer.address is some(address) {
    was_registered(run, time, Registration { service: answer.lookup.service, address })
  }

  replica = run[time].before.replica
  entries_stay_genuine(size, run, time)
  prove may_answer(run[time].before, answer)
  latest_is_logged(replica.log[..replica.applied], answer.lookup.service)
}

pub spec fn was_registered(run: [Step], time: Int, registration: Registration) -> Bool {
  any earlier in 0..min(time, run.size) { run[earlier].input == :register(registration) }
}

// Every answer is to a lookup that a client asked of that node, for that service. So the theorems
// that require `is_lookup` cover every answer.
pub proof fn answers_were_asked(size: Size, run: [Step], answered: Size, answer: Answer) {
  require is_run(size, run), happens(run, answered, :answered(answer))
  claim any asked in 0..answered {
    is_lookup(run, asked, answered, answer) and run[asked].input == :look_up(answer.lookup.service)
  }

  id = run[answered].before.id
  lookups_balance(size, run, answered + 1, id, answer.lookup)
  prove answers_to(answer.lookup, run[answered].output.events) > 0
}

// A lookup that was asked is exactly one of these: answered once, lost once, or still waiting.
pub proof fn lookups_are_answered_once(
  size: Size,
  run: [Step],
  asked: Size,
  time: Size,
  lookup: Lookup,
) {
  require is_run(size, run), happens(run, asked, :asked(lookup)), asked < time <= run.size

  spec id = run[asked].before.id
  claim times_answered(run, time, id, lookup)
      + times_lost(run, time, id, lookup)
      + world_at(size, run, time).nodes[id].lookups.copies_of(lookup)
    == 1

  lookups_balance(size, run, time, id, lookup)
}

// How many answers a node gives to a lookup before step number `time`.
pub spec fn times_answered(run: [Step], time: Int, id: Int, lookup: Lookup) -> Int {
  claim result >= 0

  if not 0 < time <= run.size { return 0 }
  step = run[time - 1]
  times_answered(run, time - 1, id, lookup)
    + if step.before.id == id { answers_to(lookup, step.output.events) } else { 0 }
}

// How often a node reports a lookup lost before step number `time`.
pub spec fn times_lost(run: [Step], time: Int, id: Int, lookup: Lookup) -> Int {
  claim result >= 0

  if not 0 < time <= run.size { return 0 }
  step = run[time - 1]
  times_lost(run, time - 1, id, lookup)
    + if step.before.id == id { losses_of(lookup, step.output.events) } else { 0 }
}

// A node loses a lookup just when it crashes with that lookup waiting there.
pub proof fn only_crashes_lose_lookups(size: Size, run: [Step], time: Size, lookup: Lookup) {
  require is_run(size, run), time < run.size
  claim happens(run, time, :lost(lookup))
    == (run[time].input is :crash and run[time].before.lookups.copies_of(lookup) > 0)
}

// --- Checks ---

// No lookup is answered until a majority has confirmed its check, and the node has applied the log
// as far as that check noted. Both the start and the majority have been reported by then.
pub proof fn answers_are_checked(size: Size, run: [Step], time: Size, answer: Answer) {
  require is_run(size, run), happens(run, time, :answered(answer))
  claim world_at(size, run, time).is_confirmed(answer.grant.check)
  claim was_started(run, time, answer.grant.check, answer.grant.index)
  claim was_concluded(run, time, answer.grant.check)
  claim run[time].before.replica.applied == answer.applied >= answer.grant.index

  always_sound(size, run, time)
  checks_stay_reported(size, run, time)
  prove world_at(size, run, time).granted(run[time].before.id, answer.grant)
}

pub spec fn was_started(run: [Step], time: Int, check: CheckId, index: Size) -> Bool {
  any started in 0..min(time, run.size) { check_starts(run, started, check, index) }
}

pub spec fn was_concluded(run: [Step], time: Int, check: CheckId) -> Bool {
  any concluded in 0..min(time, run.size) { run[concluded].concludes(check) }
}

// The nodes that are reported to have confirmed a check are a majority, and each has sent its
// confirmation of that check.
pub proof fn majorities_are_real(
  size: Size,
  run: [Step],
  time: Size,
  check: CheckId,
  majority: List<NodeId>,
) {
  require is_run(size, run), happens(run, time, :check_confirmed(check, majority))
  claim names_most_nodes(majority, size)
  claim every id in majority {
    world_at(size, run, time).confirmed(id, check.term, check.number)
  }

  always_sound(size, run, time)
  named_nodes_confirmed(world_at(size, run, time), run[time], check, majority)
}

// A check starts once, at a leader that has committed in its own term, and the position that's
// reported is that leader's commit position. So a grant has the only position that its check noted.
pub proof fn checks_start_once(
  size: Size,
  run: [Step],
  check: CheckId,
  started: Size,
  index: Size,
  again: Size,
  other_index: Size,
) {
  require is_run(size, run), check_starts(run, started, check, index)

  spec leader = run[started].before
  claim is_established(leader) and check.term == leader.term and index == leader.replica.committed
  claim if check_starts(run, again, check, other_index) {
    again == started and other_index == index
  }

  if check_starts(run, again, check, other_index) {
    never_restarts(size, run, check, started, again)
    never_restarts(size, run, check, again, started)
  }
}

// A leader starts a check only if it covers a lookup that no earlier check of that term covered.
pub proof fn checks_are_needed(
  size: Size,
  run: [Step],
  started: Size,
  check: CheckId,
  index: Size,
) {
  require is_run(size, run), check_starts(run, started, check, index)
  claim any reader in 0..size {
    ticket = checking(run[started].after, reader)
    1 <= ticket <= world_at(size, run, started).arrived(reader)
      and not was_covered(run, started, check.term, reader, ticket)
  }

  (world, step) = (world_at(size, run, started), run[started])
  always_sound(size, run, started)
  check_covers_arrivals(world, step, check, index)
  prove every reader in 0..size {
    if checking(step.after, reader) > checked(step.before, reader) {
      not was_covered(run, started, check.term, reader, checking(step.after, reader))
    }
  } by {
    covered_is_remembered(size, run, started, reader, checking(step.after, reader))
  }
}

// Whether a check of this term covered a reader's lookup before step number `time`.
pub spec fn was_covered(run: [Step], time: Int, term: Int, reader: Int, ticket: Int) -> Bool {
  any earlier in 0..min(time, run.size) {
    run[earlier].after.term == term and ticket <= checking(run[earlier].after, reader)
  }
}

// --- The log and its leaders ---

// An acknowledged registration is never lost. From then on it's in the logs of a majority, of every
// leader of that term or a later one, and of every node that has committed that far.
pub proof fn acknowledgements_are_kept(
  size: Size,
  run: [Step],
  acknowledged: Size,
  position: Position,
  registration: Registration,
  later: Size,
) {
  require is_run(size, run), acknowledged <= later <= run.size
  require happens(run, acknowledged, :acknowledged(position, registration))

  spec world = world_at(size, run, later)
  claim most_nodes(size, id => world.keeps(id, position, registration))
  claim every id, node in world.nodes {
    if (leads(node) and node.term >= position.term) or node.replica.committed >= position.index {
      world.keeps(id, position, registration)
    }
  }

  step = run[acknowledged]
  always_sound(size, run, acknowledged)
  prove step.may_report(:acknowledged(position, registration))
  acknowledged_is_chosen(world_at(size, run, acknowledged), step.before, position, registration)
  run_keeps_choices(size, run, acknowledged, later)
  majority_keeps(world, position, registration)
  prove every id, node in world.nodes {
    if leads(node) and node.term >= position.term { world.keeps(id, position, registration) }
  } by {
    later_leaders_agree(world, position, node.term)
  }

  prove every id, node in world.nodes {
    if node.replica.committed >= position.index { world.keeps(id, position, registration) }
  } by {
    commits_are_final(size, run, acknowledged, later, step.before.id, id)
  }
}

pub spec fn World.keeps(self, id: Int, position: Position, registration: Registration) -> Bool {
  @nodes.get(id) is some(node) and has_registration(node.replica.log, position, registration)
}

// Once any node has committed an entry, no node ever commits another at that index.
pub proof fn commits_are_final(
  size: Size,
  run: [Step],
  earlier: Size,
  later: Size,
  a: Size,
  b: Size,
) {
  require is_run(size, run), earlier <= later <= run.size, a < size, b < size

  spec first = world_at(size, run, earlier).nodes[a]
  spec second = world_at(size, run, later).nodes[b]
  claim every i in 0..min(first.replica.committed, second.replica.committed) {
    first.replica.log[i] == second.replica.log[i]
  }

  always_sound(size, run, earlier)
  run_keeps_choices(size, run, earlier, later)
  commits_agree(world_at(size, run, earlier), world_at(size, run, later), first, second)
}

// A node keeps each entry that it has committed, even after a crash has made it forget the commit.
pub proof fn commits_outlast_crashes(
  size: Size,
  run: [Step],
  earlier: Size,
  later: Size,
  id: Size,
) {
  require is_run(size, run), earlier <= later <= run.size, id < size

  spec was = world_at(size, run, earlier).nodes[id].replica
  claim was.log[..was.committed].is_prefix_of(world_at(size, run, later).nodes[id].replica.log)

  run_keeps_commits(size, run, earlier, later, id)
}

// No term has two leaders, even one after the other.
pub proof fn one_leader_per_term(
  size: Size,
  run: [Step],
  earlier: Size,
  later: Size,
  a: Size,
  b: Size,
) {
  require is_run(size, run), earlier <= later <= run.size, a < size, b < size

  spec first = world_at(size, run, earlier).nodes[a]
  spec second = world_at(size, run, later).nodes[b]
  claim if leads(first) and leads(second) and first.term == second.term { a == b }

  always_sound(size, run, earlier)
  always_sound(size, run, later)
  run_keeps_wins(size, run, earlier, later, a, first.term)
  one_winner(world_at(size, run, later), first.term, a, b)
}

// When a leader reports that commit, it's of an entry of its own term, which a majority has stored.
pub proof fn first_commits_are_real(size: Size, run: [Step], time: Size, position: Position) {
  require is_run(size, run), happens(run, time, :established(position))

  spec leader = run[time].after
  claim leads(leader) and position == commit_position(leader)
  claim position.index > 0 and holds(leader.replica.log, position.term, position.index)
  claim most_nodes(size, id => world_at(size, run, time + 1).stored(id, position))

  always_sound(size, run, time + 1)
  prove world_at(size, run, time + 1).is_chosen(position)
}

// --- What a driver needs, to show that it makes a run ---

// This is how a driver shows that it makes a run, a step at a time.
pub proof fn run_goes_on(size: Size, run: [Step], step: Step) {
  require is_run(size, run), world_after(size, run).allows(step)
  claim is_run(size, run + [step])
  claim identical(world_after(size, run + [step]), world_after(size, run).after(step))
}

// No message that has been sent, however late it arrives, asks a node to overwrite a committed
// entry. A run has only steps that finished, so this is about the step that could come next. It's
// why the panic in `Replica.merge` can't happen.
pub proof fn messages_spare_commits(size: Size, run: [Step], message: Message) {
  spec world = world_after(size, run)

  require is_run(size, run), world.sent.has(message), message.to < size

  claim spares_commits(world.nodes[message.to], message)

  always_sound(size, run, run.size)
  append_spares_commits(world, world.nodes[message.to], message)
}
