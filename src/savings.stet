// Reports what each check cost, and how many messages its lookups saved by sharing it.
import unicode
import ./checks { CheckId }
import ./names { check_name, node_name, node_names }
import ./quorum { NodeId }
import ./simulation { Record }
import ./traffic { Traffic }

// A request to the leader, and the grant that comes back.
const messages_to_borrow = 2

type Tally {
  leader: NodeId,
  index: Size,
  messages: Int,  // probes and their replies
  majority: List<NodeId>? = none,
  answers: Map<NodeId, Int> = Map(),
}

fn Tally.lookups(self) -> Int { @answers.values().sum() }

// Without batching, each lookup after the first would have repeated the check, and each one after
// the first at a follower would have borrowed its check separately.
fn Tally.saved(self) -> Int {
  if @answers.is_empty() { return 0 }
  var saved = (@lookups() - 1) * @messages
  for node, count in @answers {
    if node != @leader { saved += (count - 1) * messages_to_borrow }
  }

  saved
}

fn tally(history: [Record], traffic: Traffic) -> Map<CheckId, Tally> {
  var tallies = Map<CheckId, Tally>()
  for record in history {
    :event(node, event) = record.what else continue
    match event {
      :check_started(check, index, _) => {
        messages = traffic.by_check.get(check) else 0  // A cluster of one sends none.
        tallies[check] = Tally { leader: node, index, messages }
      }
      :check_confirmed(check, majority) => tallies[check].majority = majority
      :answered(answer) => tallies[answer.grant.check].answers.increment(node)
      else => {}
    }
  }

  tallies
}

pub fn render(history: [Record], traffic: Traffic) -> Text {
  tallies = tally(history, traffic)
  check_table(tallies) + summary(tallies.values(), history, traffic)
}

fn check_table(tallies: Map<CheckId, Tally>) -> Text {
  if tallies.is_empty() { return "" }
  var rows: List<List<Text>> = [
    ["Check", "Leader", "Position", "Confirmed by", "Messages", "Lookups", "Saved"],
  ]
  for id, check in tallies {
    rows.push([
      check_name(id),
      node_name(check.leader),
      "{check.index}",
      if check.majority is some(nodes) { node_names(nodes) } else { "no majority" },
      check.messages.with_commas(),
      check.lookups().with_commas(),
      check.saved().with_commas(),
    ])
  }

  unicode.format_table(rows, [:left, :left, :right, :left, :right, :right, :right]) + "\n"
}

fn summary(tallies: [Tally], history: [Record], traffic: Traffic) -> Text {
  (lookups, saved) = (tallies.sum(Tally.lookups), tallies.sum(Tally.saved))
  useful = tallies.count(check => check.lookups() > 0)
  for_checks = tallies.sum(check => check.messages)
  sent = for_checks + traffic.for_followers
  parts =
    "{for_checks.with_commas()} for checks, {traffic.for_followers.with_commas()} to borrow them"
  "Answered {lookups.with_noun("lookup")} with {useful.with_noun("check")}.\n"
    + crash_cost(history)
    + "Lookups took {sent.with_noun("message")} ({parts}).\n"
    + "Batching saved {saved.with_commas()} of the {(sent + saved).with_commas()} that they'd have taken.\n"
    + "Elections, entries and heartbeats took {traffic.for_log.with_noun("message")}.\n"
}

fn crash_cost(history: [Record]) -> Text {
  if not history.any(record => record.what is :crashed(_)) { return "" }
  lost = history.count(record => record.what is :event(_, :lost(_)))
  refused = history.count(record => record.what is :refused_lookup(_, _))
  parts = "{lost.with_commas()} lost, {refused.with_commas()} refused"
  "Crashes cost {(lost + refused).with_noun("lookup")} ({parts}).\n"
}
