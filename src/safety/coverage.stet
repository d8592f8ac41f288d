// A leader remembers all that the checks of its term have covered, so a lookup that's new to it is
// new to the term.
part of safety

spec fn checks_are_remembered(world: World) -> Bool {
  every was in world.leaders {
    every now in world.nodes {
      if leads(now) and now.term == was.term {
        every reader in 0..world.nodes.size { checked(was, reader) <= checked(now, reader) }
      }
    }
  }
}

proof fn step_remembers(world: World, step: Step) {
  require elections_are_sound(world), checks_are_remembered(world), world.allows(step)
  claim checks_are_remembered(world.after(step))

  if leads(step.after) {
    leader_has_won(world, step)
    prove every was in world.leaders { was.term != step.after.term or was.id == step.after.id } by {
      one_winner(world, step.after.term, was.id, step.after.id)
    }

    prove every now in world.nodes {
      if leads(now) and now.term == step.after.term { now.id == step.after.id }
    } by {
      one_winner(world, step.after.term, now.id, step.after.id)
    }
  }
}

proof fn leaders_remember(size: Size, run: [Step], time: Int) {
  require is_run(size, run), 0 <= time <= run.size
  claim checks_are_remembered(world_at(size, run, time))

  if time > 0 {
    leaders_remember(size, run, time - 1)
    always_sound(size, run, time - 1)
    step_remembers(world_at(size, run, time - 1), run[time - 1])
  }
}

proof fn leader_is_recorded(size: Size, run: [Step], earlier: Int, later: Size) {
  require is_run(size, run), 0 <= earlier < later <= run.size
  claim if leads(run[earlier].after) { world_at(size, run, later).leaders.has(run[earlier].after) }

  if earlier + 1 < later { leader_is_recorded(size, run, earlier, later - 1) }
}

proof fn covered_is_remembered(size: Size, run: [Step], time: Size, reader: Int, ticket: Int) {
  require is_run(size, run), time < run.size, leads(run[time].before), 0 <= reader < size

  spec leader = run[time].before
  claim if was_covered(run, time, leader.term, reader, ticket) { ticket <= checked(leader, reader) }

  leaders_remember(size, run, time)
  prove world_at(size, run, time).nodes.has(leader)
  prove every earlier in 0..time {
    if leads(run[earlier].after) { world_at(size, run, time).leaders.has(run[earlier].after) }
  } by {
    leader_is_recorded(size, run, earlier, time)
  }
}

proof fn check_covers_arrivals(world: World, step: Step, check: CheckId, index: Size) {
  require is_well_formed(world), grants_are_sound(world), world.allows(step)
  require step.may_announce(check, index)
  claim leads(step.before) and check.term == step.before.term
  claim any reader in 0..world.nodes.size {
    0 <= checked(step.before, reader) < checking(step.after, reader) <= world.arrived(reader)
  }
}
