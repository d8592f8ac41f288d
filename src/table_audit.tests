// Checks a printed table and its totals against the timeline above them. The timeline shows no
// messages, so those are checked against the run's traffic, which is proved to count them.
import ./checks { CheckId }
import ./printout { Printout, number }
import ./timeline_audit { Check }
import ./traffic { Traffic }

pub fn audit_table(printout: Printout, checks: Map<Text, Check>, traffic: Traffic) {
  expect printout.table.map(row => row[0]) == checks.keys()
  var answered = 0, useful = 0, saved = 0
  for row in printout.table {
    check = checks[row[0]]
    messages = traffic.by_check.get(check_id(row[0])) else 0
    spared = messages_spared(check, messages)
    expect row[1] == check.leader and row[3] == (check.majority else "no majority")
    expect number(row[2]) == check.position
    expect row[4..].map(cell => Int(number(cell))) == [messages, check.readers.size, spared]
    answered += check.readers.size
    useful += Int(not check.readers.is_empty())
    saved += spared
  }

  for_checks = traffic.by_check.values().sum()
  sent = for_checks + traffic.for_followers
  var totals: List<List<Int>> = [
    [answered, useful],
    [sent, for_checks, traffic.for_followers],
    [saved, sent + saved],
    [traffic.for_log],
  ]
  if printout.count(" crashes") > 0 {
    (lost, refused) = (printout.count(" loses a lookup "), printout.count(" refuses a lookup "))
    totals.insert(1, [lost + refused, lost, refused])
  }

  expect printout.summary.map(line => numbers_in(line)) == totals
}

// README.md's rule, a lookup at a time: each would repeat the check, and borrow it if at a
// follower, but the first to do either has really done so.
fn messages_spared(check: Check, messages: Int) -> Int {
  var spared = 0
  for index, reader in check.readers {
    if index > 0 { spared += messages }
    if reader != check.leader and check.readers[..index].has(reader) { spared += 2 }
  }

  spared
}

fn check_id(name: Str) -> CheckId {
  (term, some(count)) = name.cut('.') else panic("a check's name has a dot")
  CheckId { term: number(term), number: number(count) }
}

fn numbers_in(line: Str) -> List<Int> {
  line.replace(",", "").words().filter_map(word => word.trim_chars("(").to_int())
}
