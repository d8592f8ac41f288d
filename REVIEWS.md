# Reviews

The owner has settled all ten questions below. 1, 2, 6, 8 and 10 were fixed, and the others stay as
the program stands.

## 2027-01-07, at b8c2e6b (after probe lists)

**No bug found.**

### What I tried
- The 24 given cases, and the scripts in examples/. They print what's expected.
- 20,000 drawn scripts on 1 to 9 nodes, mixing every command, read back by a separate checker. None
  of their 183,198 answers was old or came from a check that started too early, nothing was
  acknowledged twice, and every waiting lookup was answered once the faults ended. For 21,857
  confirmed checks, a model of the probes and replies gave the table's "Messages" exactly, through
  crashes, partitions and changes of list.
- Odd scripts: empty, with a byte order mark or CR LF, services named `at` and `times`, `n01` beside
  `n1`, control characters, emoji, a 5 MB name, and the edges of numbers and of `--seed`. Also a
  link, a folder, closed input, a full disk, and the program piped into itself.
- Large runs: 5 million lookups (3 s, 1.8 GB), 500,000 registrations (1 s), 200 restarts with a log
  of 100,000 entries (1 s), 10,001 nodes (2 s) and a simulated day (23 s).

### For the owner to decide
README.md or NOTES.md allows each of these, and none gives a wrong address. The scripts in 1 to 3
begin with `nodes 5`, `campaign n1` and `wait 30ms`.

1. **A list that's too short is set aside without a word.** `probe n1 n2`, `lookup api` prints
   "checks probe n1 n2", and then probes all five nodes, for 8 messages. The ticket has no such
   exception, and an operator who's comparing lists isn't told. NOTES.md asks whether to refuse the
   list. Failing that, should the report say so?
2. **That fallback can end halfway through a check, and leave it stuck.** With `probe n1 n2`,
   `crash n2`, `partition n4 n5`, `lookup api`, `wait 1ms`, `heal`, `wait 60s`, the lookup is never
   answered. Once n3 has confirmed, the list counts as long enough, so only n2 is probed again,
   though n4 and n5 are back. Without the 1ms partition, it's answered in 10ms. Should a check that
   has probed every node go on doing so?
3. **Waiting for a listed node makes batching look better.** `probe n1 n2 n3`, `crash n3`,
   `lookup api times 1000`, `wait 60s`, `restart n3` reports 1,202,796 messages saved, since each
   lookup is credited with a minute of repeated probes. Without the restart, no lookup is answered,
   and the total says "Crashes cost 0 lookups". Should the report show whom a check waited for?
4. **Some timeouts never elect a leader, even with no faults.** `election 2s`, `lookup api`,
   `wait 600s` splits the vote 300 times, answers nothing and exits with 0. `delay 200ms` with the
   default timeouts elects nobody either. Should there be a warning, at least for an
   `election` with no range?
5. **"Never answered" can just mean that the run stopped.** `delay 300ms`, `heartbeat 1800ms`,
   `election 6s to 12s`, `campaign n1`, `wait 5s`, `lookup api at n2` follows README.md's advice on
   timeouts, but ends with the grant on its way. Should the last second grow with the delay?
6. **A count can be far more than fits in memory.** `times 4294967295` is accepted, and would need
   about 1.6 TB, going by the run of 5 million. I didn't run it. Should there be a limit?

## 2027-01-07, at ba5d1e8 (a second look at the same code)

**No bug found.** The six questions above are still open.

### What I tried
- Two tickets' promise that a script without their commands prints what it did before. I built
  96808be (before `probe`) and e5a0120 (before crashes), and each gave the same bytes as today's
  program on 6,000 drawn scripts of 1 to 12 nodes. Adding `probe all`, or a list of every node,
  changed no table or total.
- Recovery where the tests don't go: 6,000 drawn runs of up to 25 nodes, with every fault and any
  probe list, that end on a network with delays of up to 500ms and README.md's timeouts for it. Every
  waiting lookup was answered, and every node then gave a newly registered address. The default
  timeouts elected one lasting leader on 25 to 199 nodes.
- Large runs in which two things meet: a follower catching up on 200,000 entries under reordering or
  90% loss, 20,000 partitions under load, 100,000 lookups behind a listed node that's down, a delay
  that drops from 100s to 1ms, and 1,001 nodes split in half. Each took under 4 s. The slowest was
  3,000 restarts of the leader with a log of 100,000 entries (21 s).
- The scripts in examples/, cut short at every byte and joined to themselves. Each ran, or was
  refused as a mistake in the script.

### For the owner to decide
None of these gives an old address.

7. **With a list, the seed decides whether lookups survive the leader's crash.** `nodes 5`,
   `campaign n1`, `wait 30ms`, `probe n1 n2 n3`, `crash n1`, `wait 1s`, `lookup api`, `wait 60s` is
   answered if n4 or n5 wins the election, as with the default seed. If n2 or n3 wins, as with
   `--seed 2`, it never is. That was 105 of 200 seeds. The ticket allows the wait, but an operator who
   tries it once may conclude that README.md's own list survives a crash. Should README.md say that
   a list needs a spare node for that?
8. **A follower's lookup can take longer than README.md's six delays.** It may first wait for that
   follower's earlier request. With `delay 140ms`, `heartbeat 900ms`, `election 3s to 6s`,
   `campaign n1`, `wait 1s`, `lookup api at n2`, `wait 1ms`, `lookup api at n2`, `wait 2s`, the second
   lookup takes 1,119ms, where six delays are 840ms. Without the last `wait`, it's never answered, as
   in question 5. Under load I saw nine delays. The advice on `heartbeat` is still right, since it
   depends on the time for one request. Should README.md give the longer figure for a lookup?
9. **A script that begins with `register` doesn't register anything.** `register api 10.0.0.1`,
   `wait 1s`, `lookup api` answers that api isn't registered, as there was no leader at 0ms. One line
   of the timeline says so, but no list or total does, and a long run can bury that line. NOTES.md
   allows the refusal. Should the totals count refused registrations?
10. **`campaign` on a leader changes later elections.** NOTES.md says that it does nothing, and the
    leader is indeed unchanged. But `campaign n1`, `wait 30ms`, `wait 100ms`, `crash n1` elects n3,
    and with a second `campaign n1` between the waits it elects n2, as another seed might. Should
    such a line leave the rest of the run as it was?
