// A term has one leader, because nobody votes twice and any two majorities share a node.
part of safety

spec fn World.term_of(self, id: Int) -> Int {
  if @nodes.get(id) is some(node) { node.term } else { 0 }
}

spec fn World.voted(self, voter: Int, term: Int, candidate: Int) -> Bool {
  any message in @sent {
    message.body is :vote
      and message.from == voter
      and message.term == term
      and message.to == candidate
  }
}

spec fn World.has_won(self, candidate: Int, term: Int) -> Bool {
  most_nodes(@nodes.size, voter => @voted(voter, term, candidate))
}

spec fn elections_are_sound(world: World) -> Bool {
  is_well_formed(world)
    and votes_are_single(world)
    and tallies_are_true(world)
    and leaders_won(world)
}

spec fn is_well_formed(world: World) -> Bool {
  (every id, node in world.nodes { node.id == id and node.cluster_size == world.nodes.size })
    and every message in world.sent {
      message.from < world.nodes.size and message.term <= world.nodes[message.from].term
    }
}

spec fn votes_are_single(world: World) -> Bool {
  every vote in world.sent {
    if vote.body is :vote and world.nodes.get(vote.from) is some(voter) {
      vote.term <= world.term_of(vote.to)
        and (voter.term != vote.term or voter.voted_for == vote.to)
        and every other in world.sent {
          if other.body is :vote and other.from == vote.from and other.term == vote.term {
            other.to == vote.to
          }
        }
    }
  }
}

spec fn tallies_are_true(world: World) -> Bool {
  every node in world.nodes {
    (if leads(node) { world.has_won(node.id, node.term) }) and every voter in 0..world.nodes.size {
      if has_vote(node, voter) { world.voted(voter, node.term, node.id) }
    }
  }
}

// A leader that has crashed is a follower for the rest of its term, so it can't win that term
// again.
spec fn leaders_won(world: World) -> Bool {
  every leader in world.leaders {
    world.has_won(leader.id, leader.term)
      and world.nodes.get(leader.id) is some(now)
      and (now.term > leader.term or (now.term == leader.term and not campaigns(now)))
  }
}

proof fn majorities_overlap(size: Int, first: fn(Int) -> Bool, second: fn(Int) -> Bool) {
  claim if most_nodes(size, first) and most_nodes(size, second) and size >= 0 {
    any id in 0..size { first(id) and second(id) }
  }
}

proof fn one_winner(world: World, term: Int, a: Int, b: Int) {
  require votes_are_single(world)
  claim if world.has_won(a, term) and world.has_won(b, term) { a == b }

  // Some node voted for both.
  majorities_overlap(
    world.nodes.size,
    id => world.voted(id, term, a),
    id => world.voted(id, term, b),
  )
}

proof fn wins_last(world: World, step: Step, candidate: Int, term: Int) {
  claim if world.has_won(candidate, term) { world.after(step).has_won(candidate, term) }
}

proof fn run_keeps_wins(size: Size, run: [Step], earlier: Size, later: Int, id: Int, term: Int) {
  require earlier <= later <= run.size
  claim if world_at(size, run, earlier).has_won(id, term) {
    world_at(size, run, later).has_won(id, term)
  }

  if later > earlier {
    run_keeps_wins(size, run, earlier, later - 1, id, term)
    wins_last(world_at(size, run, later - 1), run[later - 1], id, term)
  }
}

proof fn vote_was_requested(world: World, step: Step, voter: Int, term: Int, candidate: Int) {
  require elections_are_sound(world), world.allows(step)
  claim if world.after(step).voted(voter, term, candidate) { term <= world.term_of(candidate) }
}

proof fn leader_has_won(world: World, step: Step) {
  require elections_are_sound(world), world.allows(step)
  claim if leads(step.after) { world.has_won(step.after.id, step.after.term) }
}

proof fn elections_stay_sound(world: World, step: Step) {
  require elections_are_sound(world), world.allows(step)
  claim elections_are_sound(world.after(step))

  next = world.after(step)
  leader_has_won(world, step)
  prove is_well_formed(next)
  prove votes_are_single(next)
  prove every node in next.nodes {
    if leads(node) { next.has_won(node.id, node.term) }
  } by {
    wins_last(world, step, node.id, node.term)
  }

  prove tallies_are_true(next)
  prove every leader in next.leaders { next.has_won(leader.id, leader.term) } by {
    wins_last(world, step, leader.id, leader.term)
  }

  prove leaders_won(next)
}
