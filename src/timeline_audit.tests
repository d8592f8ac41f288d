// Checks a printed timeline, and its lists of unfinished work, against the script that was run and
// the rules in NOTES.md. It sees only what a user sees.
import ./printout { Line, Printout, number }
import ./script { Script }

// What the timeline says about one check.
pub data Check {
  leader: Text,
  position: Int,
  started: Int,            // the number of its line
  may_confirm: Set<Text>,  // the nodes that it can have probed so far
  majority: Text? = none,
  readers: List<Text> = [],  // the node that gave each of its answers
}

// What a client asked for, and when. A script needn't say at which node.
type Request { at: Int, node: Text?, subject: Text }

type Arrival { request: Request, line: Int, acknowledged_entry: Int }

type Logged { request: Request, service: Text, entry: Int, is_acknowledged: Bool = false }

type Audit {
  cluster_size: Size,
  requests: List<Request> = [],
  waiting: List<Arrival> = [],
  logged: Map<Text, Logged> = Map(),  // by address
  terms: Map<Text, Text> = Map(),     // the term of each node that thinks it leads
  new_leaders: Set<Text> = Set(),
  down: Set<Text> = Set(),
  listed: List<Text>? = none,   // the nodes that checks probe, unless it's all of them
  losses_due: List<Line> = [],  // the lines that have to come next, after a crash
  checks: Map<Text, Check> = Map(),
}

// Returns the checks by name, in the order that they started.
pub fn audit_timeline(printout: Printout, script: Script) -> Map<Text, Check> {
  var audit = Audit { cluster_size: script.cluster_size }
  expect printout.timeline.map(line => line.at).is_sorted()
  for index, line in printout.timeline { audit.see(index, line) }

  expect audit.losses_due.is_empty()
  expect printout.timeline.filter_map(outage_in) == outages_in(script)

  scripted = requests_in(script)
  expect audit.requests.size == scripted.size
  for index, request in audit.requests {
    expect request == Request { ..scripted[index], node: scripted[index].node else request.node }
  }

  expect printout.unanswered == listing(audit.waiting.map(arrival => arrival.request))
  unacknowledged = audit.logged.values().filter(logged => not logged.is_acknowledged)
  expect printout.unacknowledged == listing(unacknowledged.map(logged => logged.request))
  audit.checks
}

fn requests_in(script: Script) -> List<Request> {
  var now = 0, requests = List<Request>()
  for command in script.commands {
    match command {
      :wait(duration) => now += duration
      :look_up(service, id, count) =>
        requests.grow_by(count, Request { at: now, node: id.map(name), subject: service })
      :register(registration, id) => {
        subject = "{registration.service} = {registration.address}"
        requests.push(Request { at: now, node: id.map(name), subject })
      }
      :campaign(_) | :pause(_) | :resume(_) | :crash(_) | :restart(_) | :set(_) => {}
    }
  }

  requests
}

fn outage_in(line: Line) -> Line? {
  ["--", node, verb, ..] = line.text.words().list() else return none
  if verb is "crashes" | "restarts" { Line { at: line.at, text: "{node} {verb}" } } else { none }
}

fn outages_in(script: Script) -> List<Line> {
  var now = 0, down = Set<Size>(), lines = List<Line>()
  for command in script.commands {
    if command is :wait(duration) { now += duration }
    if command is :crash(id) | :restart(id) and down.add(id) {
      lines.push(Line { at: now, text: "{name(id)} crashes" })
    }

    if command is :restart(id) and down.swap_remove(id) {
      lines.push(Line { at: now, text: "{name(id)} restarts" })
    }
  }

  lines
}

fn name(id: Size) -> Text { "n{id + 1}" }

fn listing(requests: [Request]) -> List<Line> {
  requests
    .map(request => (request.at, request.node else panic("a line names its node"), request.subject))
    .sorted()
    .map(((at, node, subject)) => Line { at, text: "{subject} at {node}" })
}

fn Audit.see(edit self, index: Int, line: Line) {
  if not @losses_due.is_empty() {
    expect line == @losses_due.remove(0)
    return
  }

  text = line.text.replace(",", "")
  words = text.words().list()
  (at, node) = (line.at, words[0])
  if words is ["--", crashed, "crashes"] { @see_crash(crashed, at) }
  if words is ["--", restarted, "restarts", ..] { expect @down.swap_remove(restarted) }
  if words is ["--", "checks", "probe", ..] { @see_probe_list(words[3..]) }
  if node == "--" { return }
  expect @down.has(node) == (words[1] == "refuses" and line.text.ends_with(", as it's down"))
  match words[1..] {
    ["campaigns", "for", "term", _] => expect not @terms.has(node)
    ["leads", "term", term] => {
      @terms[node] = term
      @new_leaders.add(node)
    }
    ["commits", "entry", _, "in", "its", "own", "term", ..] => expect @new_leaders.swap_remove(node)
    ["learns", "that", "term", term, "is", "over", ..] => {
      expect @terms.swap_remove(node) == term
      _ = @new_leaders.swap_remove(node)
    }
    ["refuses", service, "=", address, ..] => {
      expect not @terms.has(node)
      @requests.push(Request { at, node, subject: "{service} = {address}" })
    }
    ["refuses", "a", "lookup", "for", service, "as", "it's", "down"] =>
      @requests.push(Request { at, node, subject: service })
    ["logs", service, "=", address, "as", "entry", entry] => {
      request = Request { at, node, subject: "{service} = {address}" }
      @requests.push(request)
      @logged[address] = Logged { request, service, entry: number(entry) }
    }
    ["acknowledges", service, "=", address] => {
      edit logged = @logged[address]
      expect logged.request.node == node and logged.service == service
      expect not replace(edit logged.is_acknowledged, true)
    }
    ["is", "asked", "for", service] => {
      request = Request { at, node, subject: service }
      @requests.push(request)
      @waiting.push(Arrival { request, line: index, acknowledged_entry: @acknowledged(service) })
    }
    ["starts", "check", check, "at", "commit", "position", position, ..] => {
      remark = ", and probes every node, as the list is too short"
      expect line.text.ends_with(
        " position {position}{if @is_too_short(node) { remark } else { "" }}"
      )
      expect check.starts_with("{@terms[node]}.") and not @checks.has(check)
      expect not @new_leaders.has(node)
      @checks[check] = Check {
        leader: node,
        position: number(position),
        started: index,
        may_confirm: @probed_by(node),
      }
    }
    ["has", "check", check, "confirmed", "by", ..] => {
      majority = words[6..]
      expect @checks[check].leader == node and @checks[check].majority is none
      expect majority.has(node) and Set.of(majority).size * 2 > @cluster_size
      expect majority.all(member => @checks[check].may_confirm.has(member))
      @checks[check].majority = majority.join(" ")
    }
    [
      "answers",
      service,
      verb,
      address,
      "[asked",
      "at",
      time,
      "check",
      check,
      "entry",
      entry,
      _,
    ] => {
      request = Request { at: number(time.trim_suffix("ms")), node, subject: service }
      @see_answer(request, if verb == "=" { address } else { none }, check, number(entry))
    }
    else => panic("the timeline has a line that this audit doesn't know")
  }
}

fn Audit.see_probe_list(edit self, words: [Str]) {
  @listed = if words is ["every", "node"] { none } else { words.map(word => copy word) }
  for check in @checks.keys() {
    probed = @probed_by(@checks[check].leader)
    if @checks[check].majority is none { @checks[check].may_confirm.add_all(probed) }
  }
}

fn Audit.is_too_short(self, leader: Text) -> Bool {
  @listed is some(nodes) and Set.of(nodes + [leader]).size * 2 <= @cluster_size
}

fn Audit.probed_by(self, leader: Text) -> Set<Text> {
  if @listed is some(nodes) and not @is_too_short(leader) { return Set.of(nodes + [leader]) }
  Set.of(List.filled_by(@cluster_size, id => name(id)))
}

fn Audit.see_crash(edit self, node: Str, at: Int) {
  expect @down.add(node)
  _ = @terms.swap_remove(node)
  _ = @new_leaders.swap_remove(node)
  for arrival in @waiting.filter(arrival => arrival.request.node == node) {
    Request { at: asked, subject, .. } = arrival.request
    @losses_due.push(Line { at, text: "{node} loses a lookup for {subject} [asked at {asked}ms]" })
  }

  @waiting.retain(arrival => arrival.request.node != node)
}

// The entry of a service's latest acknowledged registration, or 0.
fn Audit.acknowledged(self, service: Str) -> Int {
  @logged.values()
      .filter(logged => logged.is_acknowledged and logged.service == service)
      .map(logged => logged.entry)
      .max()
    else 0
}

fn Audit.see_answer(edit self, request: Request, address: Str?, check_name: Str, applied: Int) {
  found = @waiting.find_where(arrival => arrival.request == request)
    else panic("no such lookup was waiting at that node since that time")
  arrival = @waiting.remove(found)
  node = request.node else panic("a line names its node")
  expect not @new_leaders.has(node)

  edit check = @checks[check_name]
  expect check.started > arrival.line and check.majority is not none
  expect arrival.acknowledged_entry <= check.position <= applied
  check.readers.push(node)

  if address is some(given) {
    expect @logged[given].service == request.subject
    expect arrival.acknowledged_entry <= @logged[given].entry <= applied
  } else {
    expect arrival.acknowledged_entry == 0
  }
}
