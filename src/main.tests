// Tests the command itself, on a simulated machine: its input, its options and its exit codes.
import server/scenarios { CommandResult, run_command, start_command }
import ./report { report_of }

const deposed: Str = embed "../examples/deposed.txt"
const deposed_report: Str = embed "../test/deposed.out"

fn with_tool(scene: fn()) {
  scenarios.run(main, autostart: false, files: [("deposed", deposed)], scene)
}

test "a deposed leader waits, and then gives the new address" with scenarios {
  with_tool(() => {
    expected = CommandResult { stdout: deposed_report }
    expect run_command("deposed") == expected
    expect run_command("", input: deposed) == expected
  })
}

test "a seed repeats a run, and another seed changes it" with scenarios {
  with_tool(() => {
    input = "loss 20%\ndelay 1ms to 20ms\nlookup api"
    expect run_command("--seed 7", input: input) == run_command("--seed 7", input: input)
    expect run_command("--seed 7", input: input) != run_command("--seed 8", input: input)
  })
}

test "a damaged script is run or refused, without a panic" (position: u16, new_byte: u8?) {
  var input = copy deposed.bytes
  index = Int(position) % input.size
  if new_byte is some(byte) { input[index] = byte } else { input.truncate(index) }
  _ = report_of(input.utf8_lossy()) catch mistake { expect mistake.line_number >= 1 }
}

test "each kind of mistake has its exit code" with scenarios {
  with_tool(() => {
    expect run_command("", input: "heal\nwait")
      == CommandResult { exit_code: 1, stderr: "readindex: line 2: expected `wait TIME`\n" }
    expect run_command("x")
      == CommandResult { exit_code: 2, stderr: "readindex: \"x\": no such file or folder\n" }
    expect run_command("--seed x").exit_code == 2
  })
}

test "a script with a mistake is refused before anything runs" with scenarios {
  (input, message) = each(
    ("nodes 3\nheartbeat 0ms\n", "line 2: expected `heartbeat TIME`, from 1ms up"),
    (
      "nodes 3\nelection 2s to 1s\n",
      "line 2: expected `election TIME [to TIME]`, from 1ms up and with the shorter first",
    ),
    ("nodes 3\ncrash n1 n2\n", "line 2: expected one node, such as n1"),
    ("nodes 3\nprobe n1 n2 n4\n", "line 2: {script.Problem.unknown_node.message}"),
    (
      "nodes 3\nwait 5ms\nprobe\n",
      "line 3: expected `probe NODE...` with each node once, or `probe all`",
    ),
    ("nodes 10002\n", "line 1: a cluster may have at most 10,001 nodes"),
    (
      "campaign n1\nlookup api times 6000000\nlookup db at n2 times 4000000\nlookup api\n",
      "line 4: a script may ask for at most 10,000,000 lookups in all",
    ),
  )
  with_tool(() => {
    expect run_command("", input: input)
      == CommandResult { exit_code: 1, stderr: "readindex: {message}\n" }
  })
}

test "a reader that goes away ends the tool with 141" with scenarios {
  with_tool(() => {
    process = start_command("deposed")
    process.close_output()
    expect process.wait_for_exit(1m) == 141
  })
}
