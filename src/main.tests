// Tests the command itself, on a simulated machine: its input, its options and its exit codes.
import server/scenarios { CommandResult, run_command, start_command, write_file }
import ./report { report_of }

const deposed: Str = embed "../examples/deposed.txt"
const deposed_report: Str = embed "../test/deposed.out"

fn with_tool(scene: fn()) {
  scenarios.run(main, autostart: false, files: [("deposed", deposed)], scene)
}

test "a deposed leader waits, and then gives the new address" with scenarios {
  with_tool(() => {
    expected = CommandResult { stdout: deposed_report }
    expect run_command("deposed") == expected
    expect run_command("", input: deposed) == expected
  })
}

test "a seed repeats a run, and another seed changes it" with scenarios {
  with_tool(() => {
    input = "loss 20%\ndelay 1ms to 20ms\nlookup api"
    expect run_command("--seed 7", input: input) == run_command("--seed 7", input: input)
    expect run_command("--seed 7", input: input) != run_command("--seed 8", input: input)
  })
}

test "a seed gives the same run from one version to the next" with scenarios {
  faults = """
    delay 1ms to 20ms
    loss 20%
    duplicate 10%
    wait 600ms
    register api 10.0.0.1
    wait 200ms
    lookup api at n1 times 2
    lookup api at n2 times 3
    restart n3
    lookup api at n3
    """
  stdout = """
    Timeline
         0ms  -- messages take 1ms to 20ms
         0ms  -- 20% of messages are lost
         0ms  -- 10% of messages arrive twice
       192ms  n2 campaigns for term 1
       213ms  n2 leads term 1
       235ms  n2 commits entry 1 in its own term, and may now answer
       600ms  n2 logs api = 10.0.0.1 as entry 2
       613ms  n2 acknowledges api = 10.0.0.1
       800ms  n1 is asked for api (2 times)
       800ms  n2 is asked for api (3 times)
       800ms  -- n3 crashes
       800ms  -- n3 restarts in term 1, with its log up to entry 2
       800ms  n3 is asked for api
       800ms  n2 starts check 1.1 at commit position 2
       816ms  n2 has check 1.1 confirmed by n2 n3
       816ms  n2 starts check 1.2 at commit position 2
       816ms  n2 answers api = 10.0.0.1 [asked at 800ms, check 1.1, entry 2 applied] (3 times)
       838ms  n2 has check 1.2 confirmed by n2 n3
       843ms  n1 answers api = 10.0.0.1 [asked at 800ms, check 1.2, entry 2 applied] (2 times)
       912ms  n2 starts check 1.3 at commit position 2
       931ms  n2 has check 1.3 confirmed by n1 n2
       939ms  n3 answers api = 10.0.0.1 [asked at 800ms, check 1.3, entry 2 applied]

    Check  Leader  Position  Confirmed by  Messages  Lookups  Saved
    1.1    n2             2  n2 n3                4        3      8
    1.2    n2             2  n2 n3                3        2      5
    1.3    n2             2  n1 n2                4        1      0

    Answered 6 lookups with 3 checks.
    Crashes cost 0 lookups (0 lost, 0 refused).
    Lookups took 16 messages (11 for checks, 5 to borrow them).
    Batching saved 13 of the 29 that they'd have taken.
    Elections, entries and heartbeats took 133 messages.

    """
  with_tool(() => {
    write_file("faults.txt", faults)
    expect run_command("--seed 7 faults.txt") == CommandResult { stdout }
  })
}

test "a damaged script is run or refused, without a panic" (position: u16, new_byte: u8?) {
  var input = copy deposed.bytes
  index = Int(position) % input.size
  if new_byte is some(byte) { input[index] = byte } else { input.truncate(index) }
  _ = report_of(input.utf8_lossy()) catch mistake { expect mistake.line_number >= 1 }
}

test "each kind of mistake has its exit code" with scenarios {
  with_tool(() => {
    expect run_command("", input: "heal\nwait")
      == CommandResult { exit_code: 1, stderr: "readindex: line 2: expected `wait TIME`\n" }
    expect run_command("missing.txt") == CommandResult {
      exit_code: 2,
      stderr: "readindex: \"missing.txt\": no such file or folder\n",
    }

    expect run_command("--seed x").exit_code == 2
  })
}

test "a script with a mistake is refused before anything runs" with scenarios {
  (input, message) = each(
    ("# Five nodes.\n\ncampaign n1\nnodes 5\n", "line 4: `nodes` has to be the first command"),
    ("nodes 3\nheartbeat 0ms\n", "line 2: expected `heartbeat TIME`, from 1ms up"),
    (
      "nodes 3\nelection 2s to 1s\n",
      "line 2: expected `election TIME [to TIME]`, from 1ms up and with the shorter first",
    ),
    ("nodes 3\ncrash n1 n2\n", "line 2: expected one node, such as n1"),
    ("nodes 3\nprobe n1 n2 n4\n", "line 2: {script.Problem.unknown_node.message}"),
    (
      "nodes 3\nwait 5ms\nprobe\n",
      "line 3: expected `probe NODE...` with each node once, or `probe all`",
    ),
    ("nodes 10002\n", "line 1: a cluster may have at most 10,001 nodes"),
    (
      "campaign n1\nlookup api times 6000000\nlookup db at n2 times 4000000\nlookup api\n",
      "line 4: a script may ask for at most 10,000,000 lookups in all",
    ),
  )
  with_tool(() => {
    expect run_command("", input: input)
      == CommandResult { exit_code: 1, stderr: "readindex: {message}\n" }
  })
}

test "a reader that goes away ends the tool with 141" with scenarios {
  with_tool(() => {
    process = start_command("deposed")
    process.close_output()
    expect process.wait_for_exit(1m) == 141
  })
}
