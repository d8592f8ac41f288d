// Within its term, a leader's commit position and its count of checks never fall. And no node has
// committed further than some leader did, with an entry of that leader's own term.
part of safety

spec fn World.was_committed(self, count: Int) -> Bool {
  count == 0
    or any leader in @leaders { is_established(leader) and count <= leader.replica.committed }
}

spec fn leaders_are_sound(world: World) -> Bool {
  leaders_only_advance(world)
    and commits_come_from_leaders(world)
    and every leader in world.leaders {
      if is_established(leader) { world.is_chosen(commit_position(leader)) }
    }
}

spec fn leaders_only_advance(world: World) -> Bool {
  every was in world.leaders {
    every now in world.nodes {
      if leads(now) and now.term == was.term {
        checks_started(was) <= checks_started(now)
          and was.replica.committed <= now.replica.committed
      }
    }
  }
}

spec fn commits_come_from_leaders(world: World) -> Bool {
  (every node in world.nodes { world.was_committed(node.replica.committed) })
    and every message in world.sent {
      if message.body is :append(append) { world.was_committed(append.committed) }
    }
}

proof fn commit_position_is_chosen(world: World, node: Node) {
  require leaders_logs_are_sound(world), is_established(node)
  require world.is_settled(node.replica.log, node.replica.committed, node.term)
  claim world.is_chosen(commit_position(node))
}

proof fn leaders_advance(world: World, step: Step) {
  require elections_are_sound(world), logs_are_sound(world), leaders_only_advance(world)
  require world.allows(step)
  claim leaders_only_advance(world.after(step))

  if leads(step.after) {
    leader_has_won(world, step)
    leader_extends_its_log(world, step)
    prove every was in world.leaders { was.term != step.after.term or was.id == step.after.id } by {
      one_winner(world, step.after.term, was.id, step.after.id)
    }
  }
}

proof fn leaders_stay_sound(world: World, step: Step) {
  require is_sound(world), world.allows(step)
  claim leaders_are_sound(world.after(step))

  leaders_advance(world, step)
  prove commits_come_from_leaders(world.after(step))
  step_keeps_choices(world, step)
  new_commit_is_settled(world, step)
  if is_established(step.after) { commit_position_is_chosen(world, step.after) }
}

// This is why a new leader waits: an entry of its own term comes after all that was committed
// before.
proof fn established_leader_is_current(world: World, was: Node, now: Node) {
  require is_sound(world), world.leaders.has(was), world.nodes.has(now)
  require is_established(was), is_established(now), was.term <= now.term
  claim was.replica.committed <= now.replica.committed

  later_leaders_agree(world, commit_position(was), now.term)
}

// A commit that its node has forgotten in a crash is still among the leaders' past states.
proof fn commit_is_recorded(size: Size, run: [Step], earlier: Size, later: Int, id: Size) {
  require is_run(size, run), earlier <= later <= run.size, id < size
  claim world_at(size, run, later)
    .was_committed(world_at(size, run, earlier).nodes[id].replica.committed)

  if later == earlier {
    always_sound(size, run, earlier)
  } else {
    commit_is_recorded(size, run, earlier, later - 1, id)
  }
}
