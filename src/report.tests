// Checks the reports of drawn scripts. Those of scripts that are written out are in src/reports/.
import random
import ./drawn { Faults, random_nodes, random_script }
import ./names { node_names }
import ./printout { read_report }
import ./simulation { Command }
import ./table_audit { audit_table }
import ./timeline_audit { audit_timeline }

const crashes = Faults { outages: 0.1 }

pub fn report_of(text: Str) -> Text { run(script.parse(text), seed: 1) }

// A test this slow is given only a few hundred inputs, so each input stands for eight seeds.
test "through any faults, the printed report agrees with the script and the rules" (input: Int) {
  seed = input *% 8 +% each(0..8)
  faults = each(Faults {}, crashes, Faults { ..crashes, probe_lists: 0.05 })
  scenario = random_script(seed, faults)
  cluster = play(scenario, seed)
  printout = read_report(render(cluster))
  audit_table(printout, audit_timeline(printout, scenario), cluster.traffic)
}

test "through any faults, a list that's too short gives the run that `probe all` does" (seed: Int) {
  var rng = random.new(seed)
  drawn = random_script(seed, crashes)
  cluster_size = max(drawn.cluster_size, rng.between(4, 7))

  // These make no majority, whichever node leads.
  var nodes = random_nodes(edit rng, cluster_size)
  nodes.truncate(cluster_size / 2 - 1)
  probe = Command.set(:probe_list(:only(nodes)))
  short = run(Script { cluster_size, commands: [probe] + drawn.commands }, seed)
  all = run(
    Script { cluster_size, commands: [Command.set(:probe_list(:all))] + drawn.commands },
    seed,
  )
  unremarked = short.replace(", and probes every node, as the list is too short\n", "\n")
  expect unremarked.replace("probe {node_names(nodes)}\n", "probe every node\n") == all
}

test "most drawn scripts with crashes lose, refuse, answer and acknowledge something" {
  reports = List.filled_by(100, seed => run(random_script(seed, crashes), seed))
  for words in [" loses a lookup ", " refuses a lookup ", " answers ", " acknowledges "] {
    expect reports.count(report => report.contains(words)) >= 50
  }
}

test "drawn scripts leave work unfinished, and have checks that fail or are shared" {
  printouts = List.filled_by(10, seed => read_report(run(random_script(seed), seed)))
  expect printouts.any(printout => not printout.unanswered.is_empty())
  expect printouts.any(printout => not printout.unacknowledged.is_empty())
  rows = printouts.flat_map(printout => printout.table)
  expect rows.any(row => row.has("no majority")) and rows.any(row => row.last() != "0")
}
