// Reads a script, which has one command on each line. README.md lists the commands.
import ./durations { Interval, Millis, TimeRange }
import ./entries { Registration }
import ./network { Percent }
import ./probe_list { ProbeList }
import ./quorum { NodeId }
import ./simulation { Command }

// A whole run is kept in memory, so a script may only ask for so much.
const max_nodes = 10_001
const max_lookups = 10_000_000

pub data Script { cluster_size: Size = 3, commands: List<Command> = [] }

pub data Mistake { line_number: Int, problem: Problem }

pub table Problem   | message: Str {
  unknown_command   | "expected nodes, register, lookup, wait, partition, heal, campaign, pause, resume, crash, restart, delay, loss, duplicate, heartbeat, election or probe"
  late_nodes        | "`nodes` has to be the first command"
  nodes_usage       | "expected `nodes COUNT`"
  register_usage    | "expected `register SERVICE ADDRESS [at NODE]`"
  lookup_usage      | "expected `lookup SERVICE [at NODE] [times COUNT]`"
  wait_usage        | "expected `wait TIME`"
  partition_usage   | "expected `partition NODE... [| NODE...]...`"
  heal_usage        | "expected nothing after `heal`"
  delay_usage       | "expected `delay TIME [to TIME]`, from 1ms up and with the shorter first"
  heartbeat_usage   | "expected `heartbeat TIME`, from 1ms up"
  election_usage    | "expected `election TIME [to TIME]`, from 1ms up and with the shorter first"
  probe_usage       | "expected `probe NODE...` with each node once, or `probe all`"
  one_node          | "expected one node, such as n1"
  unknown_node      | "no such node: they're named n1, n2 and so on, up to the size of the cluster"
  repeated_node     | "a partition can only name a node once"
  bad_count         | "a count is a whole number from 1 up"
  too_many_nodes    | "a cluster may have at most 10,001 nodes"
  too_many_lookups  | "a script may ask for at most 10,000,000 lookups in all"
  bad_time          | "a time is a whole number up to 4294967295 with a unit, such as 50ms or 2s"
  bad_percent       | "expected one percentage, from 0% to 100%"
  control_character | "a name or an address can't have a control character in it"
}

spec fn lookups_in(commands: [Command]) -> Int {
  commands.sum(command => if command is :look_up(_, _, count) { count } else { 0 })
}

// The script as far as it has been read.
type Reader { script: Script = Script {}, is_at_start: Bool = true, lookups: Int = 0 }
  claim @lookups == lookups_in(@script.commands)
  claim @script.cluster_size <= max_nodes and @lookups <= max_lookups

pub fn parse(text: Str) -> Script {
  // No script that's over a limit gets to run.
  claim if succeeds {
    result.cluster_size <= 10_001 and lookups_in(result.commands) <= 10_000_000
  }

  var reader = Reader {}
  for index, line in text.lines() {
    words = words_before_comment(line)
    if words.is_empty() { continue }
    reader.read_line(words[0], words[1..]) catch problem {
      fail Mistake { line_number: index + 1, problem }
    }
  }

  reader.script
}

// Only a `#` that begins a word starts a comment, so that an address can have one in it.
fn words_before_comment(line: Str) -> List<Str> {
  var words = line.words().list()
  if words.find_where(word => word.starts_with("#")) is some(comment) { words.truncate(comment) }
  words
}

fn Reader.read_line(edit self, verb: Str, words: [Str]) {
  if verb == "nodes" {
    if not @is_at_start { fail Problem.late_nodes }
    [count] = words else fail Problem.nodes_usage
    @script.cluster_size = within_node_limit(parse_count(count))
  } else {
    command = @script.parse_command(verb, words)
    if command is :look_up(_, _, count) { @lookups = within_lookup_limit(@lookups + count) }
    @script.commands.push(command)
  }

  @is_at_start = false
}

fn within_node_limit(nodes: Size) -> Size {
  if nodes <= max_nodes { nodes } else { fail Problem.too_many_nodes }
}

fn within_lookup_limit(lookups: Int) -> Int {
  if lookups <= max_lookups { lookups } else { fail Problem.too_many_lookups }
}

fn Script.parse_command(self, verb: Str, words: [Str]) -> Command {
  match verb {
    "register" => {
      [service, address, ..] = words else fail Problem.register_usage
      (at, []) = @parse_target(words[2..]) else fail Problem.register_usage
      :register(Registration { service: parse_name(service), address: parse_name(address) }, at)
    }
    "lookup" => {
      [service, ..] = words else fail Problem.lookup_usage
      match @parse_target(words[1..]) {
        (at, []) => :look_up(parse_name(service), at, 1)
        (at, ["times", count]) => :look_up(parse_name(service), at, parse_count(count))
        else => fail Problem.lookup_usage
      }
    }
    "wait" => if words is [time] { :wait(parse_time(time)) } else { fail Problem.wait_usage }
    "partition" => :set(:network(:partition(@parse_sides(words))))
    "heal" => if words is [] { :set(:network(:heal)) } else { fail Problem.heal_usage }
    "campaign" => :campaign(@parse_one_node(words))
    "pause" => :pause(@parse_one_node(words))
    "resume" => :resume(@parse_one_node(words))
    "crash" => :crash(@parse_one_node(words))
    "restart" => :restart(@parse_one_node(words))
    "delay" => :set(:network(:delay(parse_time_range(words, :delay_usage))))
    "loss" => :set(:network(:loss(parse_percent(words))))
    "duplicate" => :set(:network(:duplication(parse_percent(words))))
    "heartbeat" => :set(:heartbeat(parse_interval(words)))
    "election" => :set(:election(parse_time_range(words, :election_usage)))
    "probe" => :set(:probe_list(@parse_probe_list(words)))
    else => fail Problem.unknown_command
  }
}

// Reads `at NODE` if that comes first, and returns the words that are left.
fn Script.parse_target(self, words: [Str]) -> (NodeId?, [Str]) {
  if words is ["at", name, ..] { (@parse_node(name), words[2..]) } else { (none, words) }
}

fn Script.parse_sides(self, words: [Str]) -> List<List<NodeId>> {
  var sides = List<List<NodeId>>(), seen = Set<NodeId>()
  for names in words.join(" ").split('|') {
    side = names.words().map(name => @parse_node(name))
    if side.is_empty() { fail Problem.partition_usage }
    for id in side {
      if not seen.add(id) { fail Problem.repeated_node }
    }

    sides.push(side)
  }

  sides
}

fn Script.parse_probe_list(self, words: [Str]) -> ProbeList {
  if words is ["all"] { return :all }
  if words.is_empty() or words.has("all") { fail Problem.probe_usage }
  nodes = words.map(name => @parse_node(name))
  if Set.of(nodes).size < nodes.size { fail Problem.probe_usage }
  :only(nodes.sorted())
}

fn Script.parse_one_node(self, words: [Str]) -> NodeId {
  [name] = words else fail Problem.one_node
  @parse_node(name)
}

fn Script.parse_node(self, name: Str) -> NodeId {
  claim if succeeds { result < @cluster_size }

  number = number_with_prefix(name, "n") else fail Problem.unknown_node
  if 1 <= number <= @cluster_size { number - 1 } else { fail Problem.unknown_node }
}

// Names go into the report as they are, so they mustn't be able to control a terminal.
fn parse_name(word: Str) -> Text {
  if word.chars.any(char => char.is_unsafe_to_print()) { fail Problem.control_character }
  word
}

fn parse_time_range(words: [Str], usage: Problem) -> TimeRange {
  (shortest, longest) = match words {
    [time] => (parse_time(time), parse_time(time))
    [from, "to", to] => (parse_time(from), parse_time(to))
    else => fail usage
  }

  if 1 <= shortest <= longest { TimeRange { shortest, longest } } else { fail usage }
}

fn parse_interval(words: [Str]) -> Interval {
  [time] = words else fail Problem.heartbeat_usage
  Interval.of(parse_time(time)) else fail Problem.heartbeat_usage
}

fn parse_percent(words: [Str]) -> Percent {
  [word] = words else fail Problem.bad_percent
  number = number_with_suffix(word, "%") else fail Problem.bad_percent
  Percent.of(number) else fail Problem.bad_percent
}

fn parse_time(word: Str) -> Millis {
  if number_with_suffix(word, "s") is some(seconds) { return seconds * 1000 }
  number_with_suffix(word, "ms") else fail Problem.bad_time
}

// A count that's too large for a Size is still read, so that it's refused for going over its limit.
fn parse_count(word: Str) -> Size {
  if word.parse_size_clamped() is some(count) and count > 0 { return count }
  fail Problem.bad_count
}

fn number_with_prefix(word: Str, prefix: Str) -> Size? {
  parse_number(try word.strip_prefix(prefix))
}

fn number_with_suffix(word: Str, suffix: Str) -> Size? {
  parse_number(try word.strip_suffix(suffix))
}

fn parse_number(digits: Str) -> Size? { Size(try u32.of(try digits.parse_digits(10))) }
