// The scripts in examples/, and what README.md says about them.
import ../printout { read_report }
import ../report { report_of }

const batching: Str = embed "../../examples/batching.txt"
const continents: Str = embed "../../examples/continents.txt"
const deposed: Str = embed "../../examples/deposed.txt"
const first: Str = embed "../../examples/first.txt"
const power: Str = embed "../../examples/power.txt"
const site: Str = embed "../../examples/site.txt"
const waiting: Str = embed "../../examples/waiting.txt"
const readme: Str = embed "../../README.md"

fn indented(text: Str) -> Text {
  text.lines().map(line => if line.is_empty() { "\n" } else { "    {line}\n" }).join("")
}

test "README.md shows its first script, and that script's whole report" {
  expect readme.contains("\n\n{indented(first)}\n")
  expect readme.contains("\n\n{indented(report_of(first))}\n")
}

test "a thousand lookups that miss one check share the next" {
  // 999 lookups are spared a check's 8 messages, and 299 + 199 are spared the 2 that borrow it.
  report = report_of(batching)
  expect report.contains("Answered 1,001 lookups with 2 checks.\nLookups took 20 messages")
  expect report.contains("Batching saved 8,988 of the 9,008 ")
}

test "README.md's slow network answers in four delays" {
  expect report_of(continents).contains("1560ms  n3 answers api = 10.0.0.1 [asked at 1000ms,")
}

test "the replies that turn down a deposed leader's probes count as its check's" {
  // Check 1.1 sends 4 + 3 + 3 probes. One is confirmed, and the last three are turned down.
  printout = read_report(report_of(deposed))
  expect printout.table[0] == ["1.1", "n1", "2", "no majority", "14", "0", "0"]
  without_lookups = read_report(report_of(deposed.replace("\nlookup", "\n# lookup")))
  expect printout.summary.last() == without_lookups.summary.last()
}

// This is the slowest script that damage to one byte can make.
test "a partition that lasts a quarter of an hour still ends in the new address" {
  report = report_of(deposed.replace("wait 100ms", "wait 1009s"))
  expect report.contains("n1 answers api = 10.0.0.2 [asked at 80ms")
}

test "README.md's power failure keeps both addresses, and costs 1,003 lookups" {
  report = report_of(power)
  expect report.contains("5102ms  n1 answers api = 10.0.0.1 [asked at 5062ms,")
  expect report.contains("5107ms  n2 answers db = 10.0.0.9 [asked at 5062ms,")
  expect report.contains("Never acknowledged\n    62ms  db = 10.0.0.9 at n1\n")
  expect report.contains("Crashes cost 1,003 lookups (3 lost, 1,000 refused).")
}

test "README.md's main site halves the messages of a check" {
  expect read_report(report_of(site)).table == [
    ["1.1", "n1", "2", "n1 n2 n3", "8", "100", "990"],
    ["1.2", "n1", "2", "n1 n2 n3", "4", "100", "594"],
  ]
}

test "lookups wait for a new leader's commit, and for a follower to apply" {
  report = report_of(waiting)
  expect report.contains("may now answer\n    20ms  n1 starts check 1.1 at commit position 1\n")
  expect report.contains(" 30ms  n1 answers api isn't registered [asked at 12ms, check 1.1,")
  expect report.contains("160ms  n2 answers api = 10.0.0.1 [asked at 60ms, check 1.2,")
}
