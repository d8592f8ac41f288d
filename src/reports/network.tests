// Partitions, and messages that are lost, repeated or delayed.
import ../report { report_of }

test "a brief partition drops the probes that were on their way" {
  // The probes of 30ms were due at 35ms. They're repeated at the second heartbeat, at 100ms.
  report = report_of("campaign n1\nwait 30ms\nlookup api\nwait 1ms\npartition n1\nwait 3ms\nheal")
  expect report.contains(" 110ms  n1 has check 1.1 confirmed")
}

test "what a minority was asked is listed as unfinished" {
  report = report_of("campaign n1\nwait 30ms\npartition n1\nlookup api times 2\nregister api a")
  expect report.contains("Never answered\n    30ms  api at n1 (2 times)\n\n")
  expect report.contains("Never acknowledged\n    30ms  api = a at n1\n\n")
}
