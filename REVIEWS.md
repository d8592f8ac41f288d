# Reviews

## 2027-01-07, at b8c2e6b (after probe lists)

**No bug found.**

### What I tried
- The 24 given cases, and the scripts in examples/. They print what's expected.
- 20,000 drawn scripts on 1 to 9 nodes, mixing every command, read back by a separate checker. None
  of their 183,198 answers was old or came from a check that started too early, nothing was
  acknowledged twice, and every waiting lookup was answered once the faults ended. For 21,857
  confirmed checks, a model of the probes and replies gave the table's "Messages" exactly, through
  crashes, partitions and changes of list.
- Odd scripts: empty, with a byte order mark or CR LF, services named `at` and `times`, `n01` beside
  `n1`, control characters, emoji, a 5 MB name, and the edges of numbers and of `--seed`. Also a
  link, a folder, closed input, a full disk, and the program piped into itself.
- Large runs: 5 million lookups (3 s, 1.8 GB), 500,000 registrations (1 s), 200 restarts with a log
  of 100,000 entries (1 s), 10,001 nodes (2 s) and a simulated day (23 s).

### For the owner to decide
README.md or NOTES.md allows each of these, and none gives a wrong address. The scripts in 1 to 3
begin with `nodes 5`, `campaign n1` and `wait 30ms`.

1. **A list that's too short is set aside without a word.** `probe n1 n2`, `lookup api` prints
   "checks probe n1 n2", and then probes all five nodes, for 8 messages. The ticket has no such
   exception, and an operator who's comparing lists isn't told. NOTES.md asks whether to refuse the
   list. Failing that, should the report say so?
2. **That fallback can end halfway through a check, and leave it stuck.** With `probe n1 n2`,
   `crash n2`, `partition n4 n5`, `lookup api`, `wait 1ms`, `heal`, `wait 60s`, the lookup is never
   answered. Once n3 has confirmed, the list counts as long enough, so only n2 is probed again,
   though n4 and n5 are back. Without the 1ms partition, it's answered in 10ms. Should a check that
   has probed every node go on doing so?
3. **Waiting for a listed node makes batching look better.** `probe n1 n2 n3`, `crash n3`,
   `lookup api times 1000`, `wait 60s`, `restart n3` reports 1,202,796 messages saved, since each
   lookup is credited with a minute of repeated probes. Without the restart, no lookup is answered,
   and the total says "Crashes cost 0 lookups". Should the report show whom a check waited for?
4. **Some timeouts never elect a leader, even with no faults.** `election 2s`, `lookup api`,
   `wait 600s` splits the vote 300 times, answers nothing and exits with 0. `delay 200ms` with the
   default timeouts elects nobody either. Should there be a warning, at least for an
   `election` with no range?
5. **"Never answered" can just mean that the run stopped.** `delay 300ms`, `heartbeat 1800ms`,
   `election 6s to 12s`, `campaign n1`, `wait 5s`, `lookup api at n2` follows README.md's advice on
   timeouts, but ends with the grant on its way. Should the last second grow with the delay?
6. **A count can be far more than fits in memory.** `times 4294967295` is accepted, and would need
   about 1.6 TB, going by the run of 5 million. I didn't run it. Should there be a limit?
