// Puts the layers' invariants together, and shows that they hold at every time in a run.
part of safety

spec fn is_sound(world: World) -> Bool {
  elections_are_sound(world)
    and logs_are_sound(world)
    and succession_is_sound(world)
    and commits_are_sound(world)
    and grants_are_sound(world)
    and leaders_are_sound(world)
}

proof fn always_sound(size: Size, run: [Step], time: Int) {
  require is_run(size, run), 0 <= time <= run.size
  claim is_sound(world_at(size, run, time))

  if time > 0 {
    always_sound(size, run, time - 1)
    (world, step) = (world_at(size, run, time - 1), run[time - 1])
    elections_stay_sound(world, step)
    logs_stay_sound(world, step)
    succession_stays_sound(world, step)
    commits_stay_sound(world, step)
    grants_stay_sound(world, step)
    leaders_stay_sound(world, step)
  }
}
