// Plays a script on a simulated cluster, and writes the report of that run.
import ./durations { Millis }
import ./savings
import ./script { Script }
import ./simulation { Simulation }
import ./timeline

// The cluster runs on after the last command, so that a script needn't end with a wait.
const closing_time: Millis = 1000

pub fn run(scenario: Script, seed: Int) -> Text { render(play(scenario, seed)) }

fn play(scenario: Script, seed: Int) -> Simulation {
  var cluster = Simulation(scenario.cluster_size, seed)
  for command in scenario.commands { cluster.run(command) }
  cluster.run(:wait(closing_time))
  cluster
}

fn render(cluster: Simulation) -> Text {
  timeline.render(cluster.history) + savings.render(cluster.history, cluster.traffic)
}
