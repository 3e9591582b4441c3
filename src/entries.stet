// The entries of every index, in key order, as they are now and as they were at earlier versions.
part proofs/entries

import sorted { SortedMap }
import ./keys { IndexKey, Interval }
import ./rows { SharedRow }

// The number of commits so far. The empty store is version 0.
pub type Version = Int where 0 <= it

pub type Direction = ascending | descending
pub type Limit = Int where 1 <= it

// Reads an interval's rows from one end, and stops once it has `limit` of them.
pub data Scan { interval: Interval, direction: Direction = :ascending, limit: Limit? = none }

// What a scan found. Only a change to an entry in `examined` can make it find anything else.
pub data Reading { rows: List<SharedRow>, examined: Interval }

// A row, and the versions that have it. The commit `until`, if any, replaced or removed it.
pub data Revision { row: SharedRow, since: Version, until: Version? }

type Current { row: SharedRow, since: Version }
type Past { row: SharedRow, since: Version, until: Version }

// The past is kept apart so that reading the latest version never steps over removed entries, of
// which the front of a queue has any number. Each key's past is in order of version.
pub type Entries {
  current: SortedMap<IndexKey, Current> = SortedMap.new(),
  past: SortedMap<IndexKey, List<Past>> = SortedMap.new(),
}
  claim @current.is_valid()

type Entry = sorted.Entry<IndexKey, Current>

// The latest version's entries in an interval, in key order.
spec fn Entries.within(self, interval: Interval) -> [Entry] { inside(@current.entries(), interval) }

spec fn Entries.in_order(self, scan: Scan) -> [Entry] {
  found = @within(scan.interval)
  if scan.direction is :descending { found.reversed() } else { found }
}

spec fn inside(all: [Entry], interval: Interval) -> [Entry] {
  all.filter(entry => interval.low <= entry.key <= interval.high)
}

// Says whether the latest versions of the two have the same entries in the interval.
pub spec fn Entries.agrees_with(self, other: Entries, interval: Interval) -> Bool {
  @within(interval) == other.within(interval)
}

// Says whether `reading` is what the scan should give at the latest version.
pub spec fn Entries.gives(self, scan: Scan, reading: Reading) -> Bool {
  in_order = @in_order(scan)
  if scan.limit is some(limit) and in_order.size >= limit {
    reading.rows == in_order[..limit].map(entry => entry.value.row)
      and reading.examined == scan.as_far_as(in_order[limit - 1].key)
  } else {
    reading.rows == in_order.map(entry => entry.value.row) and reading.examined == scan.interval
  }
}

// A reading stays right for as long as nothing changes in the interval that it examined.
pub proof fn reading_stays_right(before: Entries, after: Entries, scan: Scan, reading: Reading) {
  require before.gives(scan, reading), after.agrees_with(before, reading.examined)
  claim after.gives(scan, reading)

  if scan.limit is some(limit) and before.within(scan.interval).size >= limit {
    (all, later) = (before.current.entries(), after.current.entries())
    before.current.is_ascending_when_valid()
    after.current.is_ascending_when_valid()
    prove in_key_order(all) and in_key_order(later)
    match scan.direction {
      :ascending => first_few_stay(all, later, scan.interval, limit, reading.examined)
      :descending => last_few_stay(all, later, scan.interval, limit, reading.examined)
    }
  }
}

pub fn Entries.new() -> Entries { Entries {} }

pub fn Entries.get(self, key: IndexKey) -> SharedRow? { (try @current.get(key)).row }

// Adds an entry as of `version`. If the key has one already, remove that first.
pub fn Entries.add(edit self, take key: IndexKey, take row: SharedRow, version: Version) {
  claim every interval: Interval {
    interval.contains(old key) or @agrees_with(old self, interval)
  }

  replaced = @current.put(key, Current { row, since: version })
  if replaced is not none { panic("a key has one entry at a time") }
}

// Removes an entry as of `version`. Earlier versions still have it.
pub fn Entries.remove(edit self, key: IndexKey, version: Version) {
  claim every interval: Interval { interval.contains(key) or @agrees_with(old self, interval) }

  entry = @current.remove(key) else panic("only an entry that exists is removed")
  @past.get_or_insert(key, []).push(Past { row: entry.row, since: entry.since, until: version })
}

// Returns all that has ever been in the interval. Each key's revisions are in order of version.
pub fn Entries.revisions(self, interval: Interval) -> List<Revision> {
  var found = List<Revision>()
  for entry in walk(@past, interval, :ascending) {
    for past in entry.value {
      found.push(Revision { row: past.row, since: past.since, until: past.until })
    }
  }

  for entry in walk(@current, interval, :ascending) {
    found.push(Revision { row: entry.value.row, since: entry.value.since, until: none })
  }

  found
}

// Adds a revision, which has to be later than the key's others.
pub fn Entries.restore(edit self, take key: IndexKey, revision: Revision) {
  until = revision.until else return @add(key, revision.row, revision.since)
  @past.get_or_insert(key, []).push(Past { row: revision.row, since: revision.since, until })
}

// Drops the entries that only versions before `oldest` have.
pub fn Entries.forget_before(edit self, oldest: Version) {
  @past.update_all((_, edit history) => history.retain(past => past.until > oldest))
  @past.retain((_, history) => not history.is_empty())
}

// Scans the latest version.
pub fn Entries.read(self, scan: Scan) -> Reading {
  claim @gives(scan, result)

  steps = walk(@current, scan.interval, scan.direction)
  spec in_order = @in_order(scan)
  prove steps.remaining() == in_order by {
    @current.is_ascending_when_valid()
    bounds_select_inside(@current.entries(), scan.interval)
  }

  var rows = List<SharedRow>()
  for entry in steps {
    invariant rows.size <= in_order.size and _rest.remaining() == in_order[rows.size..]
    invariant rows == in_order[..rows.size].map(done => done.value.row)
    invariant if scan.limit is some(limit) { rows.size < limit }

    rows.push(entry.value.row)
    if scan.limit == rows.size { return Reading { rows, examined: scan.as_far_as(entry.key) } }
  }

  Reading { rows, examined: scan.interval }
}

type Found { key: read IndexKey, row: SharedRow }

// Gives what `read` would have given at an earlier version.
pub fn Entries.read_at(self, scan: Scan, version: Version) -> Reading {
  var found = List<Found>(), reach = scan.interval
  for entry in walk(@current, scan.interval, scan.direction) {
    if entry.value.since > version { continue }
    found.push(Found { key: entry.key, row: entry.value.row })
    if scan.limit == found.size {
      reach = scan.as_far_as(entry.key)  // Past entries beyond this one can't make the cut.
      break
    }
  }

  current_count = found.size
  for entry in walk(@past, reach, scan.direction) {
    row = row_at(entry.value, version) else continue
    found.push(Found { key: entry.key, row })
    if scan.limit == found.size - current_count { break }
  }

  found.sort_with((a, b) => a.key < b.key)
  if scan.direction is :descending { found.reverse() }
  if scan.limit is some(limit) and found.size >= limit {
    return Reading {
      rows: found[..limit].map(item => item.row),
      examined: scan.as_far_as(found[limit - 1].key),
    }
  }

  Reading { rows: found.map(item => item.row), examined: scan.interval }
}

// Says whether any commit after `version` added or removed an entry in the interval.
pub fn Entries.has_changed(self, interval: Interval, version: Version) -> Bool {
  walk(@current, interval, :ascending).any((_, entry) => entry.since > version)
    or walk(@past, interval, :ascending)
      .any((_, history) => { history.last() is some(latest) and latest.until > version })
}

fn row_at(history: [Past], version: Version) -> SharedRow? {
  past = try history.get(history.partition_point(earlier => earlier.until <= version))
  if past.since <= version { past.row } else { none }
}

// Returns the part of the interval that a scan has examined if it stops at `key`.
fn Scan.as_far_as(self, key: IndexKey) -> Interval {
  claim if @direction is :ascending { result.low == @interval.low and result.high == key }
  claim if @direction is :descending { result.low == key and result.high == @interval.high }

  match @direction {
    :ascending => Interval { low: @interval.low, high: key }
    :descending => Interval { low: key, high: @interval.high }
  }
}

fn walk<V>(
  map: SortedMap<IndexKey, V>,
  interval: Interval,
  direction: Direction,
) -> sorted.Iter<IndexKey, V> {
  from map

  inside = map.iter().at_least(interval.low).at_most(interval.high)
  match direction {
    :ascending => inside
    :descending => inside.descending()
  }
}
