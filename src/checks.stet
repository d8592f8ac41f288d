// A leader's majority checks. One runs at a time, and the lookups that arrive meanwhile share the
// next one.
import ./entries { Term }
import ./quorum { NodeId, Quorum }

// A node numbers its lookups from 1 as they arrive. So one ticket can stand for a whole batch: that
// lookup, and all that arrived there before it. Ticket 0 stands for none.
pub type Ticket = Size

// A leader numbers the checks of its term from 1.
pub data CheckId { term: Term, number: Size }

pub data Check {
  number: Size,
  index: Size,           // the leader's commit position when the check started
  covers: List<Ticket>,  // each node's batch, which is fixed when the check starts
  confirmations: Quorum,
}

// Lets a node answer its lookups up to a ticket, once it has applied the log as far as `index`.
pub data Grant { through: Ticket, check: CheckId, index: Size }

pub type Checks {
  pub readonly requested: List<Ticket>,  // each node's batch for the next check
  pub readonly started: Size = 0,
  pub readonly running: Check? = none,
}
  claim if @running is some(check) {
    check.number == @started and check.confirmations.has_agreed.size == @requested.size
  }

pub fn Checks.new(cluster_size: Size) -> Checks { Checks { requested: no_tickets(cluster_size) } }

fn no_tickets(cluster_size: Size) -> List<Ticket> { List.filled(cluster_size, 0) }

pub fn Checks.request(edit self, node: NodeId, through: Ticket) {
  // A request waits for the next check, and never joins one that has started.
  claim @requested[node] >= through and @running == old @running

  @requested[node] = max(@requested[node], through)
}

// Starts a check if one is wanted and none is running, and returns its number.
pub fn Checks.start(edit self, committed: Size) -> Size? {
  claim (result is not none)
    == (old @running is none and (old @requested).any(ticket => ticket > 0))

  if @running is not none or @requested.all(ticket => ticket == 0) { return none }
  cluster_size = @requested.size
  covers = replace(edit @requested, no_tickets(cluster_size))
  @started += 1
  @running = Check {
    number: @started,
    index: committed,
    covers,
    confirmations: Quorum(cluster_size),
  }

  @started
}

// Returns the check if this confirmation completes its majority. A late reply to an earlier check
// says nothing about who leads now, so it doesn't count.
pub fn Checks.confirm(edit self, node: NodeId, number: Size) -> Check? {
  edit check = @running else return none
  if check.number != number { return none }
  check.confirmations.add(node)
  if check.confirmations.is_majority() { @running.take() } else { none }
}

test "requests that arrive during a check share the next one" {
  var checks = Checks(3)
  expect checks.start(4) is none
  checks.request(0, 1)
  expect checks.start(4) == 1
  for (node, through) in [(0, 3), (2, 7), (2, 5)] { checks.request(node, through) }
  expect checks.start(5) is none and checks.confirm(0, 1) is none
  expect checks.confirm(1, 1) is some(first) and first.covers == [1, 0, 0] and first.index == 4
  expect checks.start(6) == 2
  expect checks.running is some(second) and second.covers == [3, 0, 7] and second.index == 6
}
