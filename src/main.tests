// These tests run the real main on a simulated machine.
import server/scenarios { CommandResult, run_command, start_command }
import ./printout { read_report }
import ./report { report_of }

const batching: Str = embed "../examples/batching.txt"
const continents: Str = embed "../examples/continents.txt"
const deposed: Str = embed "../examples/deposed.txt"
const deposed_report: Str = embed "../test/deposed.out"
const power: Str = embed "../examples/power.txt"
const site: Str = embed "../examples/site.txt"
const waiting: Str = embed "../examples/waiting.txt"

fn with_tool(scene: fn()) {
  scenarios.run(main, autostart: false, files: [("deposed", deposed)], scene)
}

test "a deposed leader waits, and then gives the new address" with scenarios {
  with_tool(() => {
    expected = CommandResult { stdout: deposed_report }
    expect run_command("deposed") == expected
    expect run_command("", input: deposed) == expected
  })
}

test "lookups wait for a new leader's commit, and for a follower to apply" {
  report = report_of(waiting)
  expect report.contains("may now answer\n    20ms  n1 starts check 1.1 at commit position 1\n")
  expect report.contains(" 30ms  n1 answers api isn't registered [asked at 12ms, check 1.1,")
  expect report.contains("160ms  n2 answers api = 10.0.0.1 [asked at 60ms, check 1.2,")
}

test "a thousand lookups that miss one check share the next" {
  // 999 lookups are spared a check's 8 messages, and 299 + 199 are spared the 2 that borrow it.
  report = report_of(batching)
  expect report.contains("Answered 1,001 lookups with 2 checks.\nLookups took 20 messages")
  expect report.contains("Batching saved 8,988 of the 9,008 ")
}

test "the replies that turn down a deposed leader's probes count as its check's" {
  // Check 1.1 sends 4 + 3 + 3 probes. One is confirmed, and the last three are turned down.
  printout = read_report(report_of(deposed))
  expect printout.table[0] == ["1.1", "n1", "2", "no majority", "14", "0", "0"]
  without_lookups = read_report(report_of(deposed.replace("\nlookup", "\n# lookup")))
  expect printout.summary.last() == without_lookups.summary.last()
}

test "a brief partition drops the probes that were on their way" {
  // The probes of 30ms were due at 35ms. They're repeated at the second heartbeat, at 100ms.
  report = report_of("campaign n1\nwait 30ms\nlookup api\nwait 1ms\npartition n1\nwait 3ms\nheal")
  expect report.contains(" 110ms  n1 has check 1.1 confirmed")
}

test "each change to the network, and each pause, is shown at its time" {
  (command, text) = each(
    ("partition n3 n1 | n2", "a partition isolates n3 n1 | n2"),
    ("heal", "the network heals"),
    ("delay 1s", "messages take 1000ms"),
    ("delay 2ms to 9ms", "messages take 2ms to 9ms"),
    ("loss 7%", "7% of messages are lost"),
    ("duplicate 8%", "8% of messages arrive twice"),
    ("heartbeat 2s", "heartbeats come every 2000ms"),
    ("election 1s to 1000ms", "nodes campaign after 1000ms of silence"),
    ("election 1ms to 4294967295s", "nodes campaign after 1ms to 4294967295000ms of silence"),
    ("probe n3 n1 n2", "checks probe n1 n2 n3"),
    ("probe all", "checks probe every node"),
    ("pause n2", "n2 stops applying entries"),
    ("resume n3", "n3 applies entries again"),
  )
  expect report_of("wait 3ms\n{command}").starts_with("Timeline\n     3ms  -- {text}\n")
}

test "what a minority was asked is listed as unfinished" {
  report = report_of("campaign n1\nwait 30ms\npartition n1\nlookup api times 2\nregister api a")
  expect report.contains("Never answered\n    30ms  api at n1 (2 times)\n\n")
  expect report.contains("Never acknowledged\n    30ms  api = a at n1\n\n")
}

test "a seed repeats a run, and another seed changes it" with scenarios {
  with_tool(() => {
    input = "loss 20%\ndelay 1ms to 20ms\nlookup api"
    expect run_command("--seed 7", input: input) == run_command("--seed 7", input: input)
    expect run_command("--seed 7", input: input) != run_command("--seed 8", input: input)
  })
}

test "a damaged script is run or refused, without a panic" (position: u16, new_byte: u8?) {
  var input = copy deposed.bytes
  index = Int(position) % input.size
  if new_byte is some(byte) { input[index] = byte } else { input.truncate(index) }
  _ = report_of(input.utf8_lossy()) catch mistake { expect mistake.line_number >= 1 }
}

test "each kind of mistake has its exit code" with scenarios {
  with_tool(() => {
    expect run_command("", input: "heal\nwait")
      == CommandResult { exit_code: 1, stderr: "readindex: line 2: expected `wait TIME`\n" }
    expect run_command("x")
      == CommandResult { exit_code: 2, stderr: "readindex: \"x\": no such file or folder\n" }
    expect run_command("--seed x").exit_code == 2
  })
}

test "a reader that goes away ends the tool with 141" with scenarios {
  with_tool(() => {
    process = start_command("deposed")
    process.close_output()
    expect process.wait_for_exit(1m) == 141
  })
}

// This is the slowest script that damage to one byte can make.
test "a partition that lasts a quarter of an hour still ends in the new address" {
  report = report_of(deposed.replace("wait 100ms", "wait 1009s"))
  expect report.contains("n1 answers api = 10.0.0.2 [asked at 80ms")
}

test "an address with a # in it goes whole to the node that's named" {
  input = """
    # Addresses may have fragments.
    campaign n1
    wait 20ms #settle
    register docs http://h/app#v1 # the first
    register docs http://h/app#v2 at n2
    wait 20ms
    lookup docs
    """
  expect report_of(input) == """
    Timeline
         0ms  n1 campaigns for term 1
        10ms  n1 leads term 1
        20ms  n1 logs docs = http://h/app#v1 as entry 2
        20ms  n2 refuses docs = http://h/app#v2, as it doesn't lead
        20ms  n1 commits entry 1 in its own term, and may now answer
        30ms  n1 acknowledges docs = http://h/app#v1
        40ms  n1 is asked for docs
        40ms  n1 starts check 1.1 at commit position 2
        50ms  n1 has check 1.1 confirmed by n1 n2
        50ms  n1 answers docs = http://h/app#v1 [asked at 40ms, check 1.1, entry 2 applied]

    Check  Leader  Position  Confirmed by  Messages  Lookups  Saved
    1.1    n1             2  n1 n2                4        1      0

    Answered 1 lookup with 1 check.
    Lookups took 4 messages (4 for checks, 0 to borrow them).
    Batching saved 0 of the 4 that they'd have taken.
    Elections, entries and heartbeats took 96 messages.

    """
}

test "a heartbeat of no time is refused before anything runs" with scenarios {
  with_tool(() => {
    stderr = "readindex: line 2: expected `heartbeat TIME`, from 1ms up\n"
    expect run_command("", input: "nodes 3\nheartbeat 0ms\n")
      == CommandResult { exit_code: 1, stderr }
  })
}

test "a range of timeouts that's backward is refused before anything runs" with scenarios {
  with_tool(() => {
    usage = "expected `election TIME [to TIME]`, from 1ms up and with the shorter first"
    expect run_command("", input: "nodes 3\nelection 2s to 1s\n")
      == CommandResult { exit_code: 1, stderr: "readindex: line 2: {usage}\n" }
  })
}

test "README.md's slow network answers in four delays" {
  expect report_of(continents).contains("1560ms  n3 answers api = 10.0.0.1 [asked at 1000ms,")
}

test "a crash of two nodes on one line is refused before anything runs" with scenarios {
  with_tool(() => {
    stderr = "readindex: line 2: expected one node, such as n1\n"
    expect run_command("", input: "nodes 3\ncrash n1 n2\n")
      == CommandResult { exit_code: 1, stderr }
  })
}

test "README.md's power failure keeps both addresses, and costs 1,003 lookups" {
  report = report_of(power)
  expect report.contains("5102ms  n1 answers api = 10.0.0.1 [asked at 5062ms,")
  expect report.contains("5107ms  n2 answers db = 10.0.0.9 [asked at 5062ms,")
  expect report.contains("Never acknowledged\n    62ms  db = 10.0.0.9 at n1\n")
  expect report.contains("Crashes cost 1,003 lookups (3 lost, 1,000 refused).")
}

test "a mistake in `probe` is refused before anything runs" with scenarios {
  (input, message) = each(
    ("nodes 3\nprobe n1 n2 n4\n", "line 2: {script.Problem.unknown_node.message}"),
    (
      "nodes 3\nwait 5ms\nprobe\n",
      "line 3: expected `probe NODE...` with each node once, or `probe all`",
    ),
  )
  with_tool(() => {
    expect run_command("", input: input)
      == CommandResult { exit_code: 1, stderr: "readindex: {message}\n" }
  })
}

test "README.md's main site halves the messages of a check" {
  expect read_report(report_of(site)).table == [
    ["1.1", "n1", "2", "n1 n2 n3", "8", "100", "990"],
    ["1.2", "n1", "2", "n1 n2 n3", "4", "100", "594"],
  ]
}

test "a script that's over a limit is refused before anything runs" with scenarios {
  (input, message) = each(
    (
      "campaign n1\nlookup api times 6000000\nlookup db at n2 times 4000000\nlookup api\n",
      "line 4: a script may ask for at most 10,000,000 lookups in all",
    ),
    ("nodes 10002\n", "line 1: a cluster may have at most 10,001 nodes"),
  )
  with_tool(() => {
    expect run_command("", input: input)
      == CommandResult { exit_code: 1, stderr: "readindex: {message}\n" }
  })
}
