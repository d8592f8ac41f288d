test "comments and blank lines are skipped, and a cluster has three nodes by default" {
  expect parse("") == Script { cluster_size: 3, commands: [] }
  expect parse("# five\r\n\r\n nodes\t5 # nodes\r\ncampaign n5")
    == Script { cluster_size: 5, commands: [:campaign(4)] }
}

fn command(line: Str) -> Command { parse(line).commands[0] }

test "each command is read" {
  registration = Registration { service: "api", address: "10.0.0.1:80" }
  expect command("register api 10.0.0.1:80") == :register(registration, none)
  expect command("register api 10.0.0.1:80 at n2") == :register(registration, 1)
  expect command("lookup at") == :look_up("at", none, 1)
  expect command("lookup café times 7") == :look_up("café", none, 7)
  expect command("lookup api at n3 times 7") == :look_up("api", 2, 7)
  expect command("wait 2s") == :wait(2000)
  expect command("partition n1 n3|n2") == :set(:network(:partition([[0, 2], [1]])))
  expect command("heal") == :set(:network(:heal))
  expect command("pause n1") == :pause(0)
  expect command("resume n1") == :resume(0)
  expect command("crash n2") == :crash(1)
  expect command("restart n3") == :restart(2)
  expect command("delay 3ms") == :set(:network(:delay(TimeRange { shortest: 3, longest: 3 })))
  expect command("delay 3ms to 1s")
    == :set(:network(:delay(TimeRange { shortest: 3, longest: 1000 })))
  expect command("loss 100%") == :set(:network(:loss(100)))
  expect command("duplicate 0%") == :set(:network(:duplication(0)))
  expect command("heartbeat 1ms") == :set(:heartbeat(1))
  expect command("election 1ms") == :set(:election(TimeRange { shortest: 1, longest: 1 }))
  expect command("election 2s to 4s")
    == :set(:election(TimeRange { shortest: 2000, longest: 4000 }))
}

type Printable = u8 where '!' <= it <= '~'

// Half of the characters are #, so that it turns up in every place.
fn spell(chars: [(Printable, Bool)]) -> Text {
  chars.map(((char, is_hash)) => if is_hash { u8('#') } else { u8(char) }).utf8_lossy()
}

test "a name and an address are read as written, whatever comment follows" (
  name: List<(Printable, Bool)>,
  path: List<(Printable, Bool)>,
  remark: List<(Printable, Bool)>,
) {
  (service, address) = ("s{spell(name)}", "h{spell(path)}")
  for ending in ["", " #{spell(remark)}", "\t#{spell(remark)} at n3"] {
    text = "#{spell(remark)}\nregister {service} {address} at n2{ending}\nlookup {service}{ending}"
    expect parse(text).commands
      == [:register(Registration { service, address }, 1), :look_up(service, none, 1)]
  }
}

fn mistake_in(text: Str) -> Mistake? {
  _ = parse(text) catch mistake { return mistake }
  none
}

fn problem_in(text: Str) -> Problem? { mistake_in(text)?.problem }

test "a mistake is reported with its line" {
  expect parse("heal\n\nnodes 3") fails Mistake { line_number: 3, problem: :late_nodes }
  expect problem_in("find api") == :unknown_command
  expect problem_in(each("nodes 0", "nodes -1", "lookup a times 0", "lookup a times 1e3"))
    == :bad_count
  expect problem_in(each("register api", "register api a b", "register api a at"))
    == :register_usage
  expect problem_in(each("lookup", "lookup a n1", "lookup a times")) == :lookup_usage
  expect problem_in(each("lookup a at n4", "pause n0", "partition 1")) == :unknown_node
  expect problem_in(each("partition", "partition n1 |")) == :partition_usage
  expect problem_in("partition n1 | n1") == :repeated_node
  expect problem_in(each("wait 5", "wait 1.5s", "wait 99999999999999999999s")) == :bad_time
  expect problem_in(each("delay 0ms", "delay 9ms to 8ms", "delay")) == :delay_usage
  expect problem_in(each("loss 101%", "loss 5", "duplicate")) == :bad_percent
  expect problem_in("wait 5ms#x") == :bad_time and problem_in("heal#") == :unknown_command
  expect problem_in("campaign n1 n2") == :one_node
  expect problem_in("lookup a\u{1b}b") == :control_character
}

test "a mistake in `heartbeat` shows the command's form" {
  line = each("heartbeat", "heartbeat 0ms", "heartbeat 0s", "heartbeat 1s 2s", "heartbeat 1s to 2s")
  expect problem_in(line) is some(problem) and problem.message.contains("`heartbeat TIME`")
}

test "a mistake in `election` shows the command's form" {
  words = each("", "0ms", "0s to 1s", "2s to 1s", "1s to", "1s 2s", "1s or 2s", "1s to 2s 3s")
  expect problem_in("election {words}") is some(problem)
    and problem.message.contains("`election TIME [to TIME]`")
}

test "`crash` and `restart` have the mistakes that `pause` has" {
  (verb, words) = (each("crash", "restart"), each("", "n1 n2", "n0", "n4", "1", "at n1"))
  expect problem_in("{verb} {words}") is some(problem) and problem == problem_in("pause {words}")
}

test "`probe` takes `all`, or nodes that it puts in number order" {
  expect command("probe all # the default") == :set(:probe_list(:all))
  expect command("probe n2") == :set(:probe_list(:only([1])))
  expect parse("nodes 12\nprobe n10 n2 n1").commands == [:set(:probe_list(:only([0, 1, 9])))]
}

test "`probe` needs `all` alone, or known nodes with none of them twice" {
  words = each("", "n1 n2 n1", "n2 n02", "all n1", "n1 all", "all all")
  expect problem_in("probe {words}") == :probe_usage
  expect problem_in(each("probe n1 n4", "probe n0", "probe n1 | n2")) == :unknown_node
  expect problem_in("probe all\nnodes 5") == :late_nodes
}

test "a script is refused at the line that first goes over a limit, which the message gives" {
  lookups = "campaign n1\nlookup api times 6000000\nlookup db at n2 times 4000000\nlookup api\n"
  (text, line_number, limit) = each(
    ("nodes 10002", 1, "10,001 nodes"),
    ("nodes 4294967295", 1, "10,001 nodes"),
    ("nodes 99999999999999999999", 1, "10,001 nodes"),
    ("lookup a times 4294967295", 1, "10,000,000 lookups"),
    ("lookup a times 4294967296", 1, "10,000,000 lookups"),
    ("lookup a\nlookup a times 99999999999999999999", 2, "10,000,000 lookups"),
    (lookups, 4, "10,000,000 lookups"),
  )
  expect mistake_in(text) is some(mistake)
    and mistake.line_number == line_number
    and mistake.problem.message.contains(limit)
}

type Share = Int where 1 <= it <= 5_000_000

test "lookups may add up to their limit and no further, however they're shared out" (
  shares: List<Share>,
) {
  var text = "crash n2\n", total = 0, line_number = 1
  for share in shares {
    if total + share >= 10_000_000 { continue }
    text.add("lookup api at n{1 + share % 3} times {share}\nregister api a # lookup api\n")
    total += share
    line_number += 2
  }

  rest = 10_000_000 - total
  expect mistake_in("{text}lookup db times {rest}\nwait 1s") is none
  expect mistake_in("{text}lookup db times {rest + 1}\nlookup db")?.line_number == line_number + 1
  expect mistake_in("{text}lookup db times {rest}\nlookup db")?.line_number == line_number + 2
}
