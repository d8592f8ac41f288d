import ./bench { Bench }

test "a candidate leads once a majority has voted, and appends an entry of its own term" {
  var bench = Bench(5)
  bench.elect(0, [0, 1])
  expect bench.nodes[0].role is :candidate(_)
  bench.settle([0, 1, 2])
  expect bench.events.has((0, :elected(1)))
  expect bench.nodes[0].replica.log == [Entry { term: 1, change: :no_op }]
}

test "of two candidates in one term, only one wins" {
  var bench = Bench(3)
  bench.give(0, :election_timeout)
  bench.give(1, :election_timeout)
  bench.settle([0, 1, 2])
  expect bench.events.filter(((_, event)) => event is :elected(_)) == [(0, :elected(1))]
}

test "a node doesn't vote for a candidate whose log is behind, but does yield to its term" {
  var bench = Bench(3)
  bench.elect(0, [0, 1])
  bench.elect(1, [0, 1])
  expect bench.nodes[1].role is :candidate(_)
  expect bench.nodes[0].voted_for is none and bench.events.has((0, :deposed(1)))
}

test "a registration is acknowledged once a majority holds it" {
  var bench = Bench.running(5)
  bench.register(0, "new")
  bench.settle([0, 1])
  expect bench.acknowledged() == ["old"]
  bench.settle([0, 1, 2])
  expect bench.acknowledged() == ["old", "new"]
  expect bench.nodes[each(0, 1, 2)].replica.address_of("api") == "new"
}

test "a cluster of one needs nobody else" { expect Bench.running(1).acknowledged() == ["old"] }

test "a follower refuses a registration" {
  var bench = Bench.running(3)
  bench.register(1, "new")
  expect bench.events.last() is some((1, :refused(_)))
  expect bench.nodes[1].replica.log.size == 2
}

test "a deposed leader's uncommitted entry is replaced, and never acknowledged" {
  var bench = Bench.running(3)
  bench.register(0, "lost")
  bench.elect(1, [1, 2])
  bench.register(1, "new")
  bench.settle([0, 1, 2])
  expect bench.acknowledged() == ["old", "new"]
  expect bench.nodes[0].replica.log == bench.nodes[1].replica.log
}

test "a heartbeat catches up a follower that missed entries" {
  var bench = Bench.running(3)
  bench.register(0, "new")
  bench.settle([0, 1])
  bench.in_flight.clear()
  bench.give(0, :heartbeat)
  bench.settle([0, 1, 2])
  expect bench.nodes[2].replica.address_of("api") == "new"
}

// Node 0 leads, and the append that had its last 100 entries never reached node 2.
fn with_lagging_follower() -> Bench {
  var bench = Bench.running(3)
  for _ in 0..100 { bench.register(0, "missed") }
  bench.settle([0, 1])
  bench.in_flight.clear()
  bench
}

fn is_catch_up(message: Message) -> Bool {
  message.to == 2 and message.body is :append(append) and append.after.index == 2
}

test "a follower that turns down many appends is sent its missing entries once" {
  var bench = with_lagging_follower()
  for _ in 0..20 {
    bench.register(0, "new")
    bench.give(0, :flush)
  }

  bench.deliver(message => message.body is not :mismatch(_, _))
  for mismatch in replace(edit bench.in_flight, []) {
    bench.give(0, :receive(mismatch))
    bench.give(0, :flush)
  }

  expect bench.in_flight.count(is_catch_up) == 1
}

type Move = register | heartbeat | deliver | deliver_twice

test "if nothing more is lost or reordered, one copy catches a follower up" (moves: List<Move>) {
  var bench = with_lagging_follower(), copies = 0
  var queue = Deque.of(moves + [Move.heartbeat])
  while not queue.is_empty() or not bench.in_flight.is_empty() {
    move = queue.pop_front() else Move.deliver
    match move {
      :register => bench.register(0, "new")
      :heartbeat => bench.give(0, :heartbeat)
      :deliver | :deliver_twice => if not bench.in_flight.is_empty() {
        message = bench.in_flight.remove(0)
        copies += Int(is_catch_up(message))
        bench.give(message.to, :receive(message))
        if move is :deliver_twice { bench.give(message.to, :receive(message)) }
      }
    }

    bench.give(0, :flush)
  }

  expect copies == 1 and bench.nodes[2].replica.log == bench.nodes[0].replica.log
}

test "a catch-up that's lost is sent again" {
  var bench = with_lagging_follower()
  for _ in 0..3 {
    bench.in_flight.clear()
    bench.give(0, :heartbeat)
    bench.deliver(_ => true)
    bench.give(0, :flush)
    expect bench.in_flight.count(is_catch_up) == 1
  }
}

test "a majority's copies of an older term's entry don't commit it" {
  var bench = Bench.running(3)
  bench.register(0, "new")
  bench.give(0, :flush)
  bench.deliver(message => message.body is :append(_))
  bench.elect(1, [1, 2])
  for from in [1, 2] {
    bench.give(1, :receive(Message { from, to: 1, term: 2, body: :appended(3) }))
  }

  expect bench.nodes[1].replica.committed == 2
}

test "a leader commits as far as a majority holds, even if the last reply goes further" {
  var bench = Bench.running(5)
  bench.register(0, "second")
  bench.settle([0, 1])
  bench.register(0, "third")
  bench.give(0, :receive(Message { from: 2, to: 0, term: 1, body: :appended(4) }))
  expect bench.nodes[0].replica.committed == 3
}

test "lookups share one check, and add nothing to the log" {
  var bench = Bench.running(each(1, 2, 3))
  for service in ["api", "api", "db"] { bench.give(0, :look_up(service)) }
  bench.settle(bench.nodes.map(node => node.id))
  expect bench.answers() == ["0: old by 1.1", "0: old by 1.1", "0: none by 1.1"]
  expect bench.nodes.all(node => node.replica.log.size == 2)
}

test "a lookup doesn't use a check that started before it, or that check's late confirmations" {
  var bench = Bench.running(3)
  bench.give(0, :look_up("api"))
  bench.give(0, :flush)
  bench.deliver(message => message.body is :probe(_))

  // While the confirmations are delayed, the others move on and acknowledge a new address.
  bench.elect(1, [1, 2])
  bench.register(1, "new")
  bench.settle([1, 2])
  expect bench.acknowledged() == ["old", "new"]

  bench.give(0, :look_up("api"))
  for from in 0..3 {
    bench.deliver(message => message.from == from and message.body is :confirmation(_))
    bench.settle([0])
  }

  expect bench.nodes[0].role is :leader(_)
  expect bench.answers() == ["0: old by 1.1"]
}

test "a new leader starts no check until it has committed in its own term" {
  // Node 1 holds the acknowledged entry, but never hears that it was committed.
  var bench = Bench.running(3)
  bench.register(0, "new")
  bench.give(0, :flush)
  bench.deliver(_ => true)
  bench.give(0, :apply)
  expect bench.acknowledged() == ["old", "new"] and bench.nodes[1].replica.committed == 2

  bench.elect(1, [1, 2])
  bench.give(1, :look_up("api"))
  bench.settle([1])
  expect not bench.events.any(((_, event)) => event is :check_started(_, _, _))
  bench.settle([1, 2])
  expect bench.answers() == ["1: new by 2.1"]
}

test "a confirmed lookup waits until the noted position is applied" {
  var bench = Bench.running(3)
  bench.register(0, "new")
  for input in [Input.flush, :look_up("api"), :flush, :flush] {
    bench.give(0, input)
    bench.deliver(_ => true)
  }

  expect bench.nodes[0].lookups.granted.size == 1 and bench.answers().is_empty()
  bench.settle([0])
  expect bench.answers() == ["0: new by 1.1"]
}

test "lost probes are repeated" {
  var bench = Bench.running(3)
  bench.give(0, :look_up("api"))
  bench.settle([0])
  bench.in_flight.clear()
  for _ in 0..2 { bench.give(0, :heartbeat) }
  bench.settle([0, 2])
  expect bench.answers() == ["0: old by 1.1"]
}

// Gives node 0 some inputs, and returns the nodes that it probes. Whatever was in flight is lost.
fn Bench.probed_after(edit self, inputs: [Input]) -> List<NodeId> {
  @in_flight.clear()
  for input in inputs { @give(0, input) }
  @in_flight.filter(message => message.body is :probe(_)).map(message => message.to)
}

test "a leader probes the listed nodes, and itself whether it's listed or not" {
  var bench = Bench.running(5)
  bench.probe_list = :only(each([0, 2, 4], [2, 4]))
  expect bench.probed_after([:look_up("api"), :flush]) == [0, 2, 4]
  bench.settle([0, 1, 2, 3, 4])
  expect bench.answers() == ["0: old by 1.1"]
}

// Node 0 leads five, and its running check has been confirmed by itself and node 1.
fn with_two_confirmations() -> Bench {
  var bench = Bench.running(5)
  bench.give(0, :look_up("api"))
  bench.settle([0, 1])
  bench
}

test "probes are repeated to the silent nodes on the latest list" {
  var bench = with_two_confirmations()
  bench.probe_list = :only([1, 3, 4])
  expect bench.probed_after([:flush, :heartbeat]).is_empty()
  expect bench.probed_after([:heartbeat]) == [3, 4]
  bench.probe_list = :all
  expect bench.probed_after([:heartbeat]) == [2, 3, 4]
}

test "a confirmation counts though its node has left the list" {
  var bench = with_two_confirmations()
  bench.probe_list = :only([0, 3, 4])
  bench.settle([0, 2])
  expect bench.answers() == ["0: old by 1.1"]
}

test "a list that can't make a majority with the leader gives way to every node" {
  var bench = Bench.running(each(4, 5))
  everyone = bench.nodes.map(node => node.id)
  bench.probe_list = :only(each([0], [3], [0, 3]))
  expect bench.probed_after([:look_up("api"), :flush]) == everyone
  bench.settle(everyone)
  expect bench.answers() == ["0: old by 1.1"]
}

test "a list is too short even if it's enough with the confirmations that a check already has" {
  var bench = with_two_confirmations()
  bench.probe_list = :only([4])
  expect bench.probed_after([:heartbeat, :heartbeat]) == [2, 3, 4]
  bench.probe_list = :only([1])
  expect bench.probed_after([:heartbeat]) == [2, 3, 4]
}

test "followers borrow the leader's check, and answer for themselves" {
  var bench = Bench.running(3)
  for id in [0, 1, 1, 2] { bench.give(id, :look_up("api")) }
  for id in [1, 2] { bench.give(id, :flush) }
  expect bench.in_flight.map(message => message.body) == [:check_request(2), :check_request(1)]
  bench.deliver(_ => true)
  bench.settle([0, 1, 2])
  expect bench.answers() == ["0: old by 1.1", "1: old by 1.1", "1: old by 1.1", "2: old by 1.1"]
}

test "a delayed grant doesn't cover a lookup that arrived after the request" {
  var bench = Bench.running(3)
  bench.give(2, :look_up("api"))
  for id in [2, 0] {
    bench.give(id, :flush)
    bench.deliver(message => message.body is not :grant(_))
  }

  bench.register(0, "new")
  bench.settle([0, 1])
  bench.give(2, :look_up("api"))
  bench.deliver(message => message.body is :grant(_))
  bench.settle([2])
  expect bench.answers() == ["2: old by 1.1"]
  bench.settle([0, 1, 2])
  expect bench.answers() == ["2: old by 1.1", "2: new by 1.2"]
}

test "a follower that's behind answers only when it has caught up" {
  var bench = Bench.running(3)
  bench.register(0, "new")
  bench.settle([0, 1])
  bench.in_flight.clear()
  bench.give(2, :look_up("api"))
  bench.settle([0, 1, 2])
  expect bench.nodes[2].lookups.granted.size == 1 and bench.answers().is_empty()
  bench.give(0, :heartbeat)
  bench.settle([0, 1, 2])
  expect bench.answers() == ["2: new by 1.1"]
}

test "a lost request is made again" {
  var bench = Bench.running(3)
  bench.give(1, :look_up("api"))
  bench.give(1, :flush)
  bench.in_flight.clear()
  for _ in 0..2 { bench.give(1, :heartbeat) }
  bench.settle([0, 1, 2])
  expect bench.answers() == ["1: old by 1.1"]
}

// What node 0 sends at once when it gets this request from node 1.
fn Bench.replies_to_request(edit self, through: Ticket) -> List<Body> {
  request = Message { from: 1, to: 0, term: @nodes[0].term, body: :check_request(through) }
  @nodes[0].handle(:receive(request), :all).messages.map(message => message.body)
}

fn Bench.check_count(self) -> Int {
  @events.count(((_, event)) => event is :check_started(_, _, _))
}

// Node 0 leads, and has granted node 1's two lookups with a check each.
fn with_two_grants() -> Bench {
  var bench = Bench.running(3)
  for _ in 0..2 {
    bench.give(1, :look_up("api"))
    bench.settle([0, 1, 2])
  }

  bench
}

test "a granted request gets the latest grant, unchanged by later commits and others' checks" {
  var bench = with_two_grants()
  bench.register(0, "new")
  bench.settle([0, 1, 2])
  bench.give(0, :look_up("api"))
  if each(true, false) { bench.settle([0]) } else { bench.settle([0, 1, 2]) }
  grant = Grant { through: 2, check: CheckId { term: 1, number: 2 }, index: 2 }
  expect bench.replies_to_request(each(1, 2)) == [:grant(grant)]
  bench.settle([0, 1, 2])
  expect bench.check_count() == 3
}

test "a request that the running check covers is ignored, even if it was granted before" {
  var bench = with_two_grants()
  bench.give(1, :look_up("api"))
  bench.give(1, :flush)
  bench.deliver(_ => true)
  bench.give(0, :flush)
  expect bench.replies_to_request(each(1, 2, 3)).is_empty()
  bench.settle([0, 1, 2])
  expect bench.check_count() == 3
}

test "a leader that's elected again doesn't repeat the grants of its earlier term" {
  var bench = with_two_grants()
  for leader in [2, 0] {
    bench.elect(leader, [0, 1, 2])
    bench.settle([0, 1, 2])
  }

  expect bench.replies_to_request(2).is_empty()
  bench.settle([0, 1, 2])
  expect bench.check_count() == 3
}

test "a leader whose grant to itself is late or lost runs no second check" {
  var bench = Bench.running(3)
  bench.give(0, :look_up("api"))
  bench.give(0, :flush)
  bench.deliver(message => message.body is not :grant(_))
  if each(true, false) { bench.in_flight.clear() }
  bench.settle([0, 1, 2])
  expect bench.answers() == ["0: old by 1.1"] and bench.check_count() == 1
}

test "a deposed leader's lookups are answered by its successor's check" {
  var bench = Bench.running(3)
  bench.elect(1, [1, 2])
  bench.register(1, "new")
  bench.settle([1, 2])
  bench.give(0, :look_up("api"))
  bench.settle([0])
  bench.settle([0, 1, 2])
  expect bench.answers() == ["0: new by 2.1"]
}

test "a new leader holds back even a lookup that was granted while it was a follower" {
  var bench = Bench.running(3)
  bench.give(1, :look_up("api"))
  for id in [1, 0] {
    bench.give(id, :flush)
    bench.deliver(_ => true)
  }

  bench.elect(1, [1, 2])
  bench.settle([1])
  expect bench.answers().is_empty()
  bench.settle([1, 2])
  expect bench.answers() == ["1: old by 1.1"]
}

test "a crash leaves a node its term, its vote and even an entry that it sent to nobody" {
  var bench = Bench.running(3)
  bench.register(0, "unsent")
  before = copy bench.nodes[0]
  expect bench.nodes[0].handle(:crash, :all) == Output {}
  after = bench.nodes[0]
  expect after.term == 1 and after.voted_for == 0 and after.replica.log == before.replica.log
  expect after.role is :follower(none) and after.replica.committed == 0
  expect after.replica.address_of("api") is none
}

test "a node that has crashed doesn't vote twice in a term" {
  var bench = Bench(3)
  bench.elect(0, [0, 1])
  bench.give(1, :crash)
  bench.elect(2, [1, 2])
  expect bench.nodes[2].term == 1 and bench.nodes[2].role is :candidate(_)
}

test "a leader that has crashed isn't elected again by its term's late votes" {
  var bench = Bench(3)
  bench.elect(0, [0, 1])
  bench.give(0, :crash)
  for from in 0..3 {
    bench.give(0, :receive(Message { from, to: 0, term: 1, body: :vote }))
  }

  expect bench.nodes[0].role is :follower(none)
}

test "a leader that crashes and leads again applies its log again, and acknowledges none of it" {
  var bench = Bench.running(3)
  bench.register(0, "unsent")
  for id in 0..3 { bench.give(id, :crash) }
  bench.elect(0, [0, 1, 2])
  bench.settle([0, 1, 2])
  expect bench.acknowledged() == ["old"]
  expect bench.nodes[each(0, 1, 2)].replica.address_of("api") == "unsent"
}

test "a crash loses each waiting lookup, granted or not, in the order they arrived" {
  // Node 1 doesn't apply this before its crash, so its granted lookups wait.
  var bench = Bench.running(3)
  bench.register(0, "new")
  bench.settle([0, 2])
  for service in ["c", "a"] {
    bench.give(1, :look_up(service))
    for id in [1, 0] {
      bench.give(id, :flush)
      bench.deliver(_ => true)
    }
  }

  bench.give(1, :look_up("b"))
  expect bench.nodes[1].lookups.granted.size == 2
  lost = [(1, "c"), (2, "a"), (3, "b")].map(((ticket, service)) => Lookup { ticket, service })
  expect bench.nodes[1].handle(:crash, :all).events == lost.map(lookup => Event.lost(lookup))
  bench.give(0, :heartbeat)
  bench.settle([0, 1, 2])
  expect bench.nodes[1].replica.applied == 3 and bench.answers().is_empty()
}

test "a grant from before a crash doesn't cover a lookup from after it" {
  var bench = Bench.running(3)
  bench.give(2, :look_up("api"))
  for id in [2, 0] {
    bench.give(id, :flush)
    bench.deliver(message => message.body is not :grant(_))
  }

  bench.give(2, :crash)
  bench.give(0, :heartbeat)
  bench.deliver(message => message.body is :append(_))
  bench.register(0, "new")
  bench.settle([0, 1])
  bench.give(2, :look_up("api"))
  bench.deliver(message => message.body is :grant(_))
  bench.settle([2])
  expect bench.nodes[2].replica.address_of("api") == "old" and bench.answers().is_empty()
  bench.settle([0, 1, 2])
  expect bench.answers() == ["2: new by 1.2"]
}
