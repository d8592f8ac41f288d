// A node gives each ticket out once, and a lookup that has one is waiting, answered or lost.
part of safety

spec fn was_asked(run: [Step], time: Int, id: Int, lookup: Lookup) -> Bool {
  any asked in 0..min(time, run.size) { run[asked].before.id == id and run[asked].brings(lookup) }
}

proof fn lookups_balance(size: Size, run: [Step], time: Int, id: Size, lookup: Lookup) {
  require is_run(size, run), 0 <= time <= run.size, id < size

  spec lookups = world_at(size, run, time).nodes[id].lookups
  claim times_answered(run, time, id, lookup)
      + times_lost(run, time, id, lookup)
      + lookups.copies_of(lookup)
    == Int(was_asked(run, time, id, lookup))
  claim if was_asked(run, time, id, lookup) { lookup.ticket <= lookups.arrived }

  if time > 0 {
    lookups_balance(size, run, time - 1, id, lookup)
    prove world_at(size, run, time - 1).allows(run[time - 1])
    prove run[time - 1].input is :crash or losses_of(lookup, run[time - 1].output.events) == 0
  }
}
