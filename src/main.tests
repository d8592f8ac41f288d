// These tests run the real main on a simulated machine.
import server/scenarios { CommandResult, run_command, start_command }
import ./drawn { random_script }
import ./printout { read_report }
import ./table_audit { audit_table }
import ./timeline_audit { audit_timeline }

const batching: Str = embed "../examples/batching.txt"
const continents: Str = embed "../examples/continents.txt"
const deposed: Str = embed "../examples/deposed.txt"
const deposed_report: Str = embed "../test/deposed.out"
const waiting: Str = embed "../examples/waiting.txt"

fn with_tool(scene: fn()) {
  scenarios.run(main, autostart: false, files: [("deposed", deposed)], scene)
}

fn report_of(text: Str) -> Text { run(script.parse(text), seed: 1) }

test "a deposed leader waits, and then gives the new address" with scenarios {
  with_tool(() => {
    expected = CommandResult { stdout: deposed_report }
    expect run_command("deposed") == expected
    expect run_command("", input: deposed) == expected
  })
}

test "lookups wait for a new leader's commit, and for a follower to apply" {
  report = report_of(waiting)
  expect report.contains("may now answer\n    20ms  n1 starts check 1.1 at commit position 1\n")
  expect report.contains(" 30ms  n1 answers api isn't registered [asked at 12ms, check 1.1,")
  expect report.contains("160ms  n2 answers api = 10.0.0.1 [asked at 60ms, check 1.2,")
}

test "a thousand lookups that miss one check share the next" {
  // 999 lookups are spared a check's 8 messages, and 299 + 199 are spared the 2 that borrow it.
  report = report_of(batching)
  expect report.contains("Answered 1,001 lookups with 2 checks.\nLookups took 20 messages")
  expect report.contains("Batching saved 8,988 of the 9,008 ")
}

test "the replies that turn down a deposed leader's probes count as its check's" {
  // Check 1.1 sends 4 + 3 + 3 probes. One is confirmed, and the last three are turned down.
  printout = read_report(report_of(deposed))
  expect printout.table[0] == ["1.1", "n1", "2", "no majority", "14", "0", "0"]
  without_lookups = read_report(report_of(deposed.replace("\nlookup", "\n# lookup")))
  expect printout.summary.last() == without_lookups.summary.last()
}

test "a brief partition drops the probes that were on their way" {
  // The probes of 30ms were due at 35ms. They're repeated at the second heartbeat, at 100ms.
  report = report_of("campaign n1\nwait 30ms\nlookup api\nwait 1ms\npartition n1\nwait 3ms\nheal")
  expect report.contains(" 110ms  n1 has check 1.1 confirmed")
}

test "each change to the network, and each pause, is shown at its time" {
  (command, text) = each(
    ("partition n3 n1 | n2", "a partition isolates n3 n1 | n2"),
    ("heal", "the network heals"),
    ("delay 1s", "messages take 1000ms"),
    ("delay 2ms to 9ms", "messages take 2ms to 9ms"),
    ("loss 7%", "7% of messages are lost"),
    ("duplicate 8%", "8% of messages arrive twice"),
    ("heartbeat 2s", "heartbeats come every 2000ms"),
    ("election 1s to 1000ms", "nodes campaign after 1000ms of silence"),
    ("election 1ms to 4294967295s", "nodes campaign after 1ms to 4294967295000ms of silence"),
    ("pause n2", "n2 stops applying entries"),
    ("resume n3", "n3 applies entries again"),
  )
  expect report_of("wait 3ms\n{command}").starts_with("Timeline\n     3ms  -- {text}\n")
}

test "what a minority was asked is listed as unfinished" {
  report = report_of("campaign n1\nwait 30ms\npartition n1\nlookup api times 2\nregister api a")
  expect report.contains("Never answered\n    30ms  api at n1 (2 times)\n\n")
  expect report.contains("Never acknowledged\n    30ms  api = a at n1\n\n")
}

test "through any faults, the printed report agrees with the script and the rules" (seed: Int) {
  scenario = random_script(seed)
  cluster = play(scenario, seed)
  printout = read_report(render(cluster))
  audit_table(printout, audit_timeline(printout, scenario), cluster.traffic)
}

test "drawn scripts leave work unfinished, and have checks that fail or are shared" {
  printouts = List.filled_by(10, seed => read_report(run(random_script(seed), seed)))
  expect printouts.any(printout => not printout.unanswered.is_empty())
  expect printouts.any(printout => not printout.unacknowledged.is_empty())
  rows = printouts.flat_map(printout => printout.table)
  expect rows.any(row => row.has("no majority")) and rows.any(row => row.last() != "0")
}

test "a seed repeats a run, and another seed changes it" with scenarios {
  with_tool(() => {
    input = "loss 20%\ndelay 1ms to 20ms\nlookup api"
    expect run_command("--seed 7", input: input) == run_command("--seed 7", input: input)
    expect run_command("--seed 7", input: input) != run_command("--seed 8", input: input)
  })
}

test "a damaged script is run or refused, without a panic" (position: u16, new_byte: u8?) {
  var input = copy deposed.bytes
  index = Int(position) % input.size
  if new_byte is some(byte) { input[index] = byte } else { input.truncate(index) }
  _ = report_of(input.utf8_lossy()) catch mistake { expect mistake.line_number >= 1 }
}

test "each kind of mistake has its exit code" with scenarios {
  with_tool(() => {
    expect run_command("", input: "heal\nwait")
      == CommandResult { exit_code: 1, stderr: "readindex: line 2: expected `wait TIME`\n" }
    expect run_command("x")
      == CommandResult { exit_code: 2, stderr: "readindex: \"x\": no such file or folder\n" }
    expect run_command("--seed x").exit_code == 2
  })
}

test "a reader that goes away ends the tool with 141" with scenarios {
  with_tool(() => {
    process = start_command("deposed")
    process.close_output()
    expect process.wait_for_exit(1m) == 141
  })
}

// This is the slowest script that damage to one byte can make.
test "a partition that lasts a quarter of an hour still ends in the new address" {
  report = report_of(deposed.replace("wait 100ms", "wait 1009s"))
  expect report.contains("n1 answers api = 10.0.0.2 [asked at 80ms")
}

test "a request that's repeated during its check starts no other" {
  input = """
    delay 30ms
    campaign n1
    wait 200ms
    register api 10.0.0.1
    wait 245ms
    lookup api at n2
    """
  expect report_of(input) == """
    Timeline
         0ms  -- messages take 30ms
         0ms  n1 campaigns for term 1
        60ms  n1 leads term 1
       120ms  n1 commits entry 1 in its own term, and may now answer
       200ms  n1 logs api = 10.0.0.1 as entry 2
       260ms  n1 acknowledges api = 10.0.0.1
       445ms  n2 is asked for api
       475ms  n1 starts check 1.1 at commit position 2
       535ms  n1 has check 1.1 confirmed by n1 n2
       565ms  n2 answers api = 10.0.0.1 [asked at 445ms, check 1.1, entry 2 applied]

    Check  Leader  Position  Confirmed by  Messages  Lookups  Saved
    1.1    n1             2  n1 n2                4        1      0

    Answered 1 lookup with 1 check.
    Lookups took 7 messages (4 for checks, 3 to borrow them).
    Batching saved 0 of the 7 that they'd have taken.
    Elections, entries and heartbeats took 124 messages.

    """
}

test "a request that crosses its grant gets that grant again, and no check" {
  input = """
    delay 30ms
    campaign n1
    wait 200ms
    register api 10.0.0.1
    wait 200ms
    lookup api at n2 times 10
    """
  expect report_of(input) == """
    Timeline
         0ms  -- messages take 30ms
         0ms  n1 campaigns for term 1
        60ms  n1 leads term 1
       120ms  n1 commits entry 1 in its own term, and may now answer
       200ms  n1 logs api = 10.0.0.1 as entry 2
       260ms  n1 acknowledges api = 10.0.0.1
       400ms  n2 is asked for api (10 times)
       430ms  n1 starts check 1.1 at commit position 2
       490ms  n1 has check 1.1 confirmed by n1 n2
       520ms  n2 answers api = 10.0.0.1 [asked at 400ms, check 1.1, entry 2 applied] (10 times)

    Check  Leader  Position  Confirmed by  Messages  Lookups  Saved
    1.1    n1             2  n1 n2                4       10     54

    Answered 10 lookups with 1 check.
    Lookups took 8 messages (4 for checks, 4 to borrow them).
    Batching saved 54 of the 62 that they'd have taken.
    Elections, entries and heartbeats took 120 messages.

    """
}

test "a lost grant is sent again, but a later lookup needs a new check" {
  input = """
    campaign n1
    wait 20ms
    register api 10.0.0.1
    wait 40ms
    lookup api at n2
    wait 17ms
    partition n2
    wait 1ms
    heal
    wait 182ms
    lookup api at n2
    wait 17ms
    partition n2
    wait 1ms
    heal
    register api 10.0.0.2
    wait 20ms
    lookup api at n2
    """
  expect report_of(input) == """
    Timeline
         0ms  n1 campaigns for term 1
        10ms  n1 leads term 1
        20ms  n1 logs api = 10.0.0.1 as entry 2
        20ms  n1 commits entry 1 in its own term, and may now answer
        30ms  n1 acknowledges api = 10.0.0.1
        60ms  n2 is asked for api
        65ms  n1 starts check 1.1 at commit position 2
        75ms  n1 has check 1.1 confirmed by n1 n2
        77ms  -- a partition isolates n2
        78ms  -- the network heals
       160ms  n2 answers api = 10.0.0.1 [asked at 60ms, check 1.1, entry 2 applied]
       260ms  n2 is asked for api
       265ms  n1 starts check 1.2 at commit position 2
       275ms  n1 has check 1.2 confirmed by n1 n2
       277ms  -- a partition isolates n2
       278ms  -- the network heals
       278ms  n1 logs api = 10.0.0.2 as entry 3
       288ms  n1 acknowledges api = 10.0.0.2
       298ms  n2 is asked for api
       355ms  n1 starts check 1.3 at commit position 3
       365ms  n1 has check 1.3 confirmed by n1 n2
       370ms  n2 answers api = 10.0.0.2 [asked at 260ms, check 1.3, entry 3 applied]
       370ms  n2 answers api = 10.0.0.2 [asked at 298ms, check 1.3, entry 3 applied]

    Check  Leader  Position  Confirmed by  Messages  Lookups  Saved
    1.1    n1             2  n1 n2                4        1      0
    1.2    n1             2  n1 n2                4        0      0
    1.3    n1             3  n1 n2                4        2      6

    Answered 3 lookups with 2 checks.
    Lookups took 20 messages (12 for checks, 8 to borrow them).
    Batching saved 6 of the 26 that they'd have taken.
    Elections, entries and heartbeats took 124 messages.

    """
}

test "an address with a # in it goes whole to the node that's named" {
  input = """
    # Addresses may have fragments.
    campaign n1
    wait 20ms #settle
    register docs http://h/app#v1 # the first
    register docs http://h/app#v2 at n2
    wait 20ms
    lookup docs
    """
  expect report_of(input) == """
    Timeline
         0ms  n1 campaigns for term 1
        10ms  n1 leads term 1
        20ms  n1 logs docs = http://h/app#v1 as entry 2
        20ms  n2 refuses docs = http://h/app#v2, as it doesn't lead
        20ms  n1 commits entry 1 in its own term, and may now answer
        30ms  n1 acknowledges docs = http://h/app#v1
        40ms  n1 is asked for docs
        40ms  n1 starts check 1.1 at commit position 2
        50ms  n1 has check 1.1 confirmed by n1 n2
        50ms  n1 answers docs = http://h/app#v1 [asked at 40ms, check 1.1, entry 2 applied]

    Check  Leader  Position  Confirmed by  Messages  Lookups  Saved
    1.1    n1             2  n1 n2                4        1      0

    Answered 1 lookup with 1 check.
    Lookups took 4 messages (4 for checks, 0 to borrow them).
    Batching saved 0 of the 4 that they'd have taken.
    Elections, entries and heartbeats took 96 messages.

    """
}

test "heartbeats fall at multiples of the latest interval, and repeat probes and requests" {
  // What's sent at 30ms is lost. It's repeated at the second heartbeat, at 140ms and not 170ms.
  (node, answered) = each(("n1", 150), ("n2", 160))
  start = "campaign n1\nheartbeat 1s\nwait 30ms\nheartbeat 70ms"
  report = report_of("{start}\nloss 100%\nlookup api at {node}\nwait 1ms\nloss 0%")
  expect report.contains(" {answered}ms  {node} answers api")
}

test "a heartbeat of no time is refused before anything runs" with scenarios {
  with_tool(() => {
    stderr = "readindex: line 2: expected `heartbeat TIME`, from 1ms up\n"
    expect run_command("", input: "nodes 3\nheartbeat 0ms\n")
      == CommandResult { exit_code: 1, stderr }
  })
}

test "a range of timeouts that's backward is refused before anything runs" with scenarios {
  with_tool(() => {
    usage = "expected `election TIME [to TIME]`, from 1ms up and with the shorter first"
    expect run_command("", input: "nodes 3\nelection 2s to 1s\n")
      == CommandResult { exit_code: 1, stderr: "readindex: line 2: {usage}\n" }
  })
}

test "`election` restarts the timers, and the run still ends a second after its last line" {
  input = """
    campaign n1
    wait 60ms
    partition n3
    election 400ms
    heartbeat 300ms
    lookup api at n3
    """
  expect report_of(input) == """
    Timeline
         0ms  n1 campaigns for term 1
        10ms  n1 leads term 1
        20ms  n1 commits entry 1 in its own term, and may now answer
        60ms  -- a partition isolates n3
        60ms  -- nodes campaign after 400ms of silence
        60ms  -- heartbeats come every 300ms
        60ms  n3 is asked for api
       460ms  n3 campaigns for term 2
       860ms  n3 campaigns for term 3

    Never answered
        60ms  api at n3

    Answered 0 lookups with 0 checks.
    Lookups took 1 message (0 for checks, 1 to borrow them).
    Batching saved 0 of the 1 that they'd have taken.
    Elections, entries and heartbeats took 29 messages.

    """
}

test "with longer timeouts, a slow network answers" {
  input = """
    nodes 5
    delay 140ms
    heartbeat 600ms
    election 2s to 4s
    campaign n1
    wait 600ms
    register api 10.0.0.1
    wait 400ms
    lookup api at n3 times 100
    wait 10s
    """
  expect report_of(input) == """
    Timeline
         0ms  -- messages take 140ms
         0ms  -- heartbeats come every 600ms
         0ms  -- nodes campaign after 2000ms to 4000ms of silence
         0ms  n1 campaigns for term 1
       280ms  n1 leads term 1
       560ms  n1 commits entry 1 in its own term, and may now answer
       600ms  n1 logs api = 10.0.0.1 as entry 2
       880ms  n1 acknowledges api = 10.0.0.1
      1000ms  n3 is asked for api (100 times)
      1140ms  n1 starts check 1.1 at commit position 2
      1420ms  n1 has check 1.1 confirmed by n1 n2 n3
      1560ms  n3 answers api = 10.0.0.1 [asked at 1000ms, check 1.1, entry 2 applied] (100 times)

    Check  Leader  Position  Confirmed by  Messages  Lookups  Saved
    1.1    n1             2  n1 n2 n3             8      100    990

    Answered 100 lookups with 1 check.
    Lookups took 10 messages (8 for checks, 2 to borrow them).
    Batching saved 990 of the 1,000 that they'd have taken.
    Elections, entries and heartbeats took 184 messages.

    """
}

test "README.md's slow network answers in four delays" {
  expect report_of(continents).contains("1560ms  n3 answers api = 10.0.0.1 [asked at 1000ms,")
}

test "a message is lost only if it arrives while its node is down" {
  // n2's vote is the only one that n1 can get, and the request for it arrives at 5ms.
  (restart, is_elected) = each((5, true), (6, false))
  report = report_of("crash n2\ncrash n3\ncampaign n1\nwait {restart}ms\nrestart n2")
  expect report.contains(" 10ms  n1 leads term 1\n") == is_elected
}

test "a node's messages still arrive after it crashes" {
  report = report_of("crash n3\ncampaign n1\nwait 6ms\ncrash n2")
  expect report.contains(" 10ms  n1 leads term 1\n")
}

test "a pause or a partition outlasts a crash, and can begin or end while the node is down" {
  (fault, cure) = each(("pause n2", "resume n2"), ("partition n2", "heal"))
  (commands, is_answered) = each(
    ("{fault}\ncrash n2", false),
    ("crash n2\n{fault}", false),
    ("{fault}\ncrash n2\n{cure}", true),
  )
  report = report_of("campaign n1\nwait 60ms\n{commands}\nrestart n2\nlookup api at n2")
  expect report.contains("n2 answers api") == is_answered
}
