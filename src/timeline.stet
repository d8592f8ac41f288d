// Tells the story of a run: each answer and the check behind it, and what was left waiting.
import ./checks { Ticket }
import ./durations { Millis, TimeRange }
import ./entries { Position, Registration }
import ./names { check_name, node_name, node_names }
import ./network { Condition }
import ./node { Answer, Event }
import ./quorum { NodeId }
import ./simulation { Happening, Record, Setting }

// A burst of lookups would fill the screen, so equal lines are printed once, with a count.
type Line { at: Millis, text: Text, count: Int = 1 }

type Pending { at: Millis, node: NodeId, subject: Text }

type Timeline {
  lookups: Map<(NodeId, Ticket), Pending> = Map(),
  registrations: Map<Position, Pending> = Map(),
}

pub fn render(history: [Record]) -> Text {
  var timeline = Timeline {}, lines = List<Line>()
  for record in history {
    add_line(edit lines, record.at, timeline.tell(record.what, record.at))
  }

  section("Timeline", lines)
    + section("Never answered", pending_lines(timeline.lookups.values()))
    + section("Never acknowledged", pending_lines(timeline.registrations.values()))
}

fn add_line(edit lines: List<Line>, at: Millis, take text: Text) {
  if edit lines.last() is some(last) and last.at == at and last.text == text {
    last.count += 1
  } else {
    lines.push(Line { at, text })
  }
}

fn pending_lines(take requests: List<Pending>) -> List<Line> {
  var lines = List<Line>()
  requests.sort_by(request => (request.at, request.node, request.subject[..]))
  for request in requests {
    add_line(edit lines, request.at, "{request.subject} at {node_name(request.node)}")
  }

  lines
}

fn section(title: Str, lines: [Line]) -> Text {
  if lines.is_empty() { return "" }
  var text = "{title}\n"
  for line in lines {
    repeats = if line.count > 1 { " ({line.count.with_noun("time")})" } else { "" }
    text.add("{"{line.at}ms".pad_start(8)}  {line.text}{repeats}\n")
  }

  text + "\n"
}

fn Timeline.tell(edit self, happening: Happening, at: Millis) -> Text {
  match happening {
    :event(node, event) => "{node_name(node)} {@tell_event(node, event, at)}"
    :paused(node) => "-- {node_name(node)} stops applying entries"
    :resumed(node) => "-- {node_name(node)} applies entries again"
    :crashed(node) => "-- {node_name(node)} crashes"
    :restarted(node, term, log_size) =>
      "-- {node_name(node)} restarts in term {term}, with its log up to entry {log_size}"
    :refused_registration(node, registration) =>
      "{node_name(node)} refuses {describe_registration(registration)}, as it's down"
    :refused_lookup(node, service) =>
      "{node_name(node)} refuses a lookup for {service}, as it's down"
    :set(setting) => setting_line(setting)
  }
}

fn Timeline.tell_event(edit self, node: NodeId, event: Event, at: Millis) -> Text {
  match event {
    :campaigned(term) => "campaigns for term {term}"
    :elected(term) => "leads term {term}"
    :established(position) => "commits entry {position.index} in its own term, and may now answer"
    :deposed(term) => "learns that term {term} is over, and steps down"
    :accepted(position, registration) => {
      subject = describe_registration(registration)
      @registrations[position] = Pending { at, node, subject }
      "logs {subject} as entry {position.index}"
    }
    :acknowledged(position, registration) => {
      _ = @registrations.swap_remove(position)
      "acknowledges {describe_registration(registration)}"
    }
    :refused(registration) => "refuses {describe_registration(registration)}, as it doesn't lead"
    :asked(lookup) => {
      @lookups[(node, lookup.ticket)] = Pending { at, node, subject: lookup.service }
      "is asked for {lookup.service}"
    }
    :check_started(check, index, is_list_too_short) => {
      line = "starts check {check_name(check)} at commit position {index}"
      if is_list_too_short {
        "{line}, and probes every node, as the list is too short"
      } else {
        line
      }
    }
    :check_confirmed(check, majority) =>
      "has check {check_name(check)} confirmed by {node_names(majority)}"
    :answered(answer) => describe_answer(answer, @end_lookup(node, answer.lookup.ticket))
    :lost(lookup) =>
      "loses a lookup for {lookup.service} [asked at {@end_lookup(node, lookup.ticket)}ms]"
  }
}

// Takes a lookup off the list of those that are waiting, and returns when it was asked.
fn Timeline.end_lookup(edit self, node: NodeId, ticket: Ticket) -> Millis {
  lookup = @lookups.swap_remove((node, ticket))
    else panic("a lookup is answered or lost once, after it's asked")
  lookup.at
}

fn describe_answer(answer: Answer, asked_at: Millis) -> Text {
  verdict = if answer.address is some(address) { "= {address}" } else { "isn't registered" }
  reason = "check {check_name(answer.grant.check)}, entry {answer.applied} applied"
  "answers {answer.lookup.service} {verdict} [asked at {asked_at}ms, {reason}]"
}

fn describe_registration(registration: Registration) -> Text {
  "{registration.service} = {registration.address}"
}

fn setting_line(setting: Setting) -> Text {
  match setting {
    :network(condition) => condition_line(condition)
    :heartbeat(interval) => "-- heartbeats come every {interval}ms"
    :election(timeouts) => "-- nodes campaign after {describe_range(timeouts)} of silence"
    :probe_list(:all) => "-- checks probe every node"
    :probe_list(:only(nodes)) => "-- checks probe {node_names(nodes)}"
  }
}

fn condition_line(condition: Condition) -> Text {
  match condition {
    :partition(sides) => "-- a partition isolates {sides.map(side => node_names(side)).join(" | ")}"
    :heal => "-- the network heals"
    :delay(delay) => "-- messages take {describe_range(delay)}"
    :loss(percent) => "-- {percent}% of messages are lost"
    :duplication(percent) => "-- {percent}% of messages arrive twice"
  }
}

fn describe_range(range: TimeRange) -> Text {
  TimeRange { shortest, longest } = range
  if shortest == longest { "{shortest}ms" } else { "{shortest}ms to {longest}ms" }
}
