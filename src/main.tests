// These tests run the real main on a simulated machine.
import server/scenarios { CommandResult, run_command, start_command }
import ./drawn { random_script }
import ./printout { read_report }
import ./table_audit { audit_table }
import ./timeline_audit { audit_timeline }

const batching: Str = embed "../examples/batching.txt"
const deposed: Str = embed "../examples/deposed.txt"
const deposed_report: Str = embed "../test/deposed.out"
const waiting: Str = embed "../examples/waiting.txt"

fn with_tool(scene: fn()) {
  scenarios.run(main, autostart: false, files: [("deposed", deposed)], scene)
}

fn report_of(text: Str) -> Text { run(script.parse(text), seed: 1) }

test "a deposed leader waits, and then gives the new address" with scenarios {
  with_tool(() => {
    expected = CommandResult { stdout: deposed_report }
    expect run_command("deposed") == expected
    expect run_command("", input: deposed) == expected
  })
}

test "lookups wait for a new leader's commit, and for a follower to apply" {
  report = report_of(waiting)
  expect report.contains("may now answer\n    20ms  n1 starts check 1.1 at commit position 1\n")
  expect report.contains(" 30ms  n1 answers api isn't registered [asked at 12ms, check 1.1,")
  expect report.contains("160ms  n2 answers api = 10.0.0.1 [asked at 60ms, check 1.2,")
}

test "a thousand lookups that miss one check share the next" {
  // 999 lookups are spared a check's 8 messages, and 299 + 199 are spared the 2 that borrow it.
  report = report_of(batching)
  expect report.contains("Answered 1,001 lookups with 2 checks.\nLookups took 20 messages")
  expect report.contains("Batching saved 8,988 of the 9,008 ")
}

test "the replies that turn down a deposed leader's probes count as its check's" {
  // Check 1.1 sends 4 + 3 + 3 probes. One is confirmed, and the last three are turned down.
  printout = read_report(report_of(deposed))
  expect printout.table[0] == ["1.1", "n1", "2", "no majority", "14", "0", "0"]
  without_lookups = read_report(report_of(deposed.replace("\nlookup", "\n# lookup")))
  expect printout.summary.last() == without_lookups.summary.last()
}

test "a brief partition drops the probes that were on their way" {
  // The probes of 30ms were due at 35ms. They're repeated at the second heartbeat, at 100ms.
  report = report_of("campaign n1\nwait 30ms\nlookup api\nwait 1ms\npartition n1\nwait 3ms\nheal")
  expect report.contains(" 110ms  n1 has check 1.1 confirmed")
}

test "each change to the network, and each pause, is shown at its time" {
  (command, text) = each(
    ("partition n3 n1 | n2", "a partition isolates n3 n1 | n2"),
    ("heal", "the network heals"),
    ("delay 1s", "messages take 1000ms"),
    ("delay 2ms to 9ms", "messages take 2ms to 9ms"),
    ("loss 7%", "7% of messages are lost"),
    ("duplicate 8%", "8% of messages arrive twice"),
    ("pause n2", "n2 stops applying entries"),
    ("resume n3", "n3 applies entries again"),
  )
  expect report_of("wait 3ms\n{command}").starts_with("Timeline\n     3ms  -- {text}\n")
}

test "what a minority was asked is listed as unfinished" {
  report = report_of("campaign n1\nwait 30ms\npartition n1\nlookup api times 2\nregister api a")
  expect report.contains("Never answered\n    30ms  api at n1 (2 times)\n\n")
  expect report.contains("Never acknowledged\n    30ms  api = a at n1\n\n")
}

test "through any faults, the printed report agrees with the script and the rules" (seed: Int) {
  scenario = random_script(seed)
  cluster = play(scenario, seed)
  printout = read_report(render(cluster))
  audit_table(printout, audit_timeline(printout, scenario), cluster.traffic)
}

test "drawn scripts leave work unfinished, and have checks that fail or are shared" {
  printouts = List.filled_by(10, seed => read_report(run(random_script(seed), seed)))
  expect printouts.any(printout => not printout.unanswered.is_empty())
  expect printouts.any(printout => not printout.unacknowledged.is_empty())
  rows = printouts.flat_map(printout => printout.table)
  expect rows.any(row => row.has("no majority")) and rows.any(row => row.last() != "0")
}

test "a seed repeats a run, and another seed changes it" with scenarios {
  with_tool(() => {
    input = "loss 20%\ndelay 1ms to 20ms\nlookup api"
    expect run_command("--seed 7", input: input) == run_command("--seed 7", input: input)
    expect run_command("--seed 7", input: input) != run_command("--seed 8", input: input)
  })
}

test "a damaged script is run or refused, without a panic" (position: u16, new_byte: u8?) {
  var input = copy deposed.bytes
  index = Int(position) % input.size
  if new_byte is some(byte) { input[index] = byte } else { input.truncate(index) }
  _ = report_of(input.utf8_lossy()) catch mistake { expect mistake.line_number >= 1 }
}

test "each kind of mistake has its exit code" with scenarios {
  with_tool(() => {
    expect run_command("", input: "heal\nwait")
      == CommandResult { exit_code: 1, stderr: "readindex: line 2: expected `wait TIME`\n" }
    expect run_command("x")
      == CommandResult { exit_code: 2, stderr: "readindex: \"x\": no such file or folder\n" }
    expect run_command("--seed x").exit_code == 2
  })
}

test "a reader that goes away ends the tool with 141" with scenarios {
  with_tool(() => {
    process = start_command("deposed")
    process.close_output()
    expect process.wait_for_exit(1m) == 141
  })
}

// This is the slowest script that damage to one byte can make.
test "a partition that lasts a quarter of an hour still ends in the new address" {
  report = report_of(deposed.replace("wait 100ms", "wait 1009s"))
  expect report.contains("n1 answers api = 10.0.0.2 [asked at 80ms")
}
