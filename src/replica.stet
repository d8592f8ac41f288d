// One node's copy of the log, and the directory that it builds from the committed part.
import ./entries { Entry, Position, latest_address, position_at, term_at }

pub type Replica {
  pub readonly log: List<Entry> = [],
  pub readonly committed: Size = 0,
  pub readonly applied: Size = 0,
  addresses: Map<Text, Text> = Map(),
}
  claim @applied <= @committed <= @log.size
  claim every service: Text {
    @addresses.get(service) == latest_address(@log[..@applied], service)
  }

pub fn Replica.new() -> Replica { Replica {} }

pub fn Replica.last(self) -> Position { position_at(@log, @log.size) }

pub fn Replica.holds(self, position: Position) -> Bool {
  claim result == (position.index <= @log.size and term_at(@log, position.index) == position.term)

  position.index <= @log.size and position_at(@log, position.index) == position
}

pub fn Replica.address_of(self, service: Text) -> Text? {
  // The address is that of the service's last applied registration.
  claim result == latest_address(@log[..@applied], service)

  @addresses.get(service)
}

pub fn Replica.append(edit self, take entry: Entry) { @log.push(entry) }

// Puts a leader's entries after index `after`. A late or repeated message mustn't shorten the log,
// so entries are only dropped from the first one that differs.
pub fn Replica.merge(edit self, after: Size, entries: [Entry]) {
  require after <= @log.size
  proved require @log[..@committed].is_prefix_of(merged(@log, after, entries))
  claim never panics
  claim @log == merged(old @log, after, entries)
  claim @committed == old @committed and @applied == old @applied
  claim @log[..@committed] == (old @log)[..@committed]

  var known: Size = 0
  while known < entries.size and @log.get(after + known) == entries[known] { known += 1 }

  if known == entries.size { return }
  if after + known < @committed { panic("a leader's log has every committed entry") }
  @log.truncate(after + known)
  @log.extend(entries[known..])
}

pub spec fn merged(log: [Entry], after: Int, entries: [Entry]) -> [Entry] {
  require 0 <= after <= log.size

  offered = log[..after] + entries
  if offered.is_prefix_of(log) { log } else { offered }
}

// News of commits can arrive out of order, so a lower index changes nothing.
pub fn Replica.commit_through(edit self, index: Size) {
  require index <= @log.size

  @committed = max(@committed, index)
}

// Only the log is on disk. The rest is learned and applied again after a crash.
pub fn Replica.crash(edit self) {
  @committed = 0
  @applied = 0
  @addresses.clear()
}

// Applies the next committed entry to the directory, and returns it.
pub fn Replica.apply_next(edit self) -> Entry {
  require @applied < @committed
  claim @log == old @log and @committed == old @committed
  claim @applied == old @applied + 1 and result == @log[@applied - 1]

  entry = @log[@applied]
  if entry.change is :register(registration) {
    @addresses[registration.service] = registration.address
  }

  @applied += 1
  entry
}
