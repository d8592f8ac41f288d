// Each check that's running or has been granted was reported earlier in the run.
part of safety

spec fn checks_are_reported(world: World, run: [Step], time: Int) -> Bool {
  (every node in world.nodes {
    if running_check(node) is some(check) {
      was_started(run, time, id_of(check, node), check.index)
    }
  })
    and every message in world.sent {
      if message.body is :grant(grant) {
        was_started(run, time, grant.check, grant.index) and was_concluded(run, time, grant.check)
      }
    }
}

proof fn step_reports_checks(world: World, run: [Step], time: Size) {
  require time < run.size, world.allows(run[time]), checks_are_reported(world, run, time)
  require kept_grants_were_sent(world)
  claim checks_are_reported(world.after(run[time]), run, time + 1)
}

proof fn checks_stay_reported(size: Size, run: [Step], time: Int) {
  require is_run(size, run), 0 <= time <= run.size
  claim checks_are_reported(world_at(size, run, time), run, time)

  if time > 0 {
    checks_stay_reported(size, run, time - 1)
    always_sound(size, run, time - 1)
    step_reports_checks(world_at(size, run, time - 1), run, time - 1)
  }
}

proof fn named_nodes_confirmed(world: World, step: Step, check: CheckId, majority: List<NodeId>) {
  require is_well_formed(world), grants_are_sound(world), world.allows(step)
  require step.may_conclude(check, majority)
  claim every id in majority { world.confirmed(id, check.term, check.number) }
}

spec fn announces(step: Step, id: CheckId) -> Bool {
  running_check(step.after) is some(check) and step.may_announce(id, check.index)
}

proof fn stays_started(size: Size, run: [Step], check: CheckId, started: Size, later: Size) {
  require is_run(size, run), started < later <= run.size, announces(run[started], check)
  claim world_at(size, run, later).has_started(check.term, check.number)

  // The world remembers the leader's state after that step, and never forgets one.
  prove world_at(size, run, started + 1).leaders.has(run[started].after)
}

proof fn never_restarts(size: Size, run: [Step], check: CheckId, first: Size, second: Size) {
  require is_run(size, run), first < run.size, second < run.size
  require announces(run[first], check), announces(run[second], check)
  claim second <= first

  if first < second {
    stays_started(size, run, check, first, second)
    always_sound(size, run, second)
  }
}
