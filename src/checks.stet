// A leader's majority checks. One runs at a time, and the lookups that arrive meanwhile share the
// next one. No check is run for lookups that have all had one.
import ./entries { Term }
import ./quorum { NodeId, Quorum }

// A node numbers its lookups from 1 as they arrive. So one ticket can stand for a whole batch: that
// lookup, and all that arrived there before it. Ticket 0 stands for none.
pub type Ticket = Size

// A leader numbers the checks of its term from 1.
pub data CheckId { term: Term, number: Size }

pub data Check {
  number: Size,
  index: Size,           // the leader's commit position when the check started
  covers: List<Ticket>,  // each node's batch, which is fixed when the check starts
  confirmations: Quorum,
}

// Lets a node answer its lookups up to a ticket, once it has applied the log as far as `index`.
pub data Grant { through: Ticket, check: CheckId, index: Size }

// What a node is granted once this check is confirmed, if it covers any of that node's lookups.
pub fn Check.grant_for(self, node: NodeId, id: CheckId) -> Grant? {
  through = try @covers.get(node)
  if through > 0 { Grant { through, check: id, index: @index } } else { none }
}

pub type Checks {
  pub readonly requested: List<Ticket>,  // each node's batch for the next check
  pub readonly granted: List<Grant?>,    // each node's latest grant
  pub readonly started: Size = 0,
  pub readonly running: Check? = none,
}
  claim if @running is some(check) {
    check.number == @started
      and check.confirmations.has_agreed.size == @requested.size
      and check.covers.size == @requested.size
  }
  claim @granted.size == @requested.size

  // Each batch that's waiting or being checked goes further than those before it.
  claim every node in 0..@requested.size {
    (@requested[node] == 0 or @requested[node] > @checked(node))
      and (@checking(node) == 0 or @checking(node) > @granted_through(node))
  }

pub fn Checks.new(cluster_size: Size) -> Checks {
  Checks { requested: no_tickets(cluster_size), granted: List.filled(cluster_size, none) }
}

fn no_tickets(cluster_size: Size) -> List<Ticket> { List.filled(cluster_size, 0) }

// The last of a node's lookups that the running check covers.
pub spec fn Checks.checking(self, node: Int) -> Int {
  if @running is some(check) { check.covers.get(node) else 0 } else { 0 }
}

// The last of a node's lookups that has been granted.
pub spec fn Checks.granted_through(self, node: Int) -> Int {
  if 0 <= node < @granted.size and @granted[node] is some(grant) { grant.through } else { 0 }
}

// The last of a node's lookups that any of these checks has covered.
pub spec fn Checks.checked(self, node: Int) -> Int { max(@checking(node), @granted_through(node)) }

// Returns a grant to send again, if that's all that the request needs.
pub fn Checks.request(edit self, node: NodeId, through: Ticket) -> Grant? {
  // A request with a new lookup waits for the next check, and never joins one that has started.
  claim if through > (old self).checked(node) {
    @requested[node] >= through
  } else {
    @requested == old @requested
  }

  claim @running == old @running and @granted == old @granted

  // The latest grant is repeated just when it covers the request, and the running check doesn't.
  claim if through > 0 {
    result
      == if @checking(node) < through <= @granted_through(node) { @granted[node] } else { none }
  }

  if @running is some(check) and through <= check.covers[node] { return none }
  if @granted[node] is some(grant) and through <= grant.through { return grant }
  @requested[node] = max(@requested[node], through)
  none
}

// Starts a check if one is wanted and none is running, and returns its number.
pub fn Checks.start(edit self, committed: Size) -> Size? {
  claim (result is not none)
    == (old @running is none and (old @requested).any(ticket => ticket > 0))

  if @running is not none or @requested.all(ticket => ticket == 0) { return none }
  cluster_size = @requested.size
  covers = replace(edit @requested, no_tickets(cluster_size))
  @started += 1
  @running = Check {
    number: @started,
    index: committed,
    covers,
    confirmations: Quorum(cluster_size),
  }

  @started
}

// If this confirmation completes the check's majority, grants its batches and returns it. A late
// reply to an earlier check says nothing about who leads now, so it doesn't count.
pub fn Checks.confirm(edit self, node: NodeId, id: CheckId) -> Check? {
  edit check = @running else return none
  if check.number != id.number { return none }
  check.confirmations.add(node)
  if not check.confirmations.is_majority() { return none }
  keep_grants(edit @granted, check, id)
  @running.take()
}

fn keep_grants(edit granted: List<Grant?>, check: Check, id: CheckId) {
  claim granted.size == old granted.size
  claim every node, grant in granted {
    grant == (check.grant_for(node, id) else (old granted)[node])
  }

  for node, edit latest in granted {
    if check.grant_for(node, id) is some(grant) { latest = grant }
  }
}

test "requests that arrive during a check share the next one" {
  first_check = CheckId { term: 1, number: 1 }
  var checks = Checks(3)
  expect checks.start(4) is none
  expect checks.request(0, 1) is none
  expect checks.start(4) == 1
  for (node, through) in [(0, 3), (2, 7), (2, 5)] { expect checks.request(node, through) is none }
  expect checks.start(5) is none and checks.confirm(0, first_check) is none
  expect checks.confirm(1, first_check) is some(first)
    and first.covers == [1, 0, 0]
    and first.index == 4
  expect checks.start(6) == 2
  expect checks.running is some(second) and second.covers == [3, 0, 7] and second.index == 6
}
