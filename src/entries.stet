// The entries of every index, in key order, as they are now and as they were at earlier versions.
import sorted { SortedMap }
import ./keys { IndexKey, Interval }
import ./rows { SharedRow }

// The number of commits so far. The empty store is version 0.
pub type Version = Int where 0 <= it

pub type Direction = ascending | descending
pub type Limit = Int where 1 <= it

// Reads an interval's rows from one end, and stops once it has `limit` of them.
pub data Scan { interval: Interval, direction: Direction = :ascending, limit: Limit? = none }

// What a scan found. Only a change to an entry in `examined` can make it find anything else.
pub data Reading { rows: List<SharedRow>, examined: Interval }

// A row, and the versions that have it. The commit `until`, if any, replaced or removed it.
pub data Revision { row: SharedRow, since: Version, until: Version? }

type Current { row: SharedRow, since: Version }
type Past { row: SharedRow, since: Version, until: Version }

// The past is kept apart so that reading the latest version never steps over removed entries, of
// which the front of a queue has any number. Each key's past is in order of version.
pub type Entries {
  current: SortedMap<IndexKey, Current> = SortedMap.new(),
  past: SortedMap<IndexKey, List<Past>> = SortedMap.new(),
}

pub fn Entries.new() -> Entries { Entries {} }

pub fn Entries.get(self, key: IndexKey) -> SharedRow? { (try @current.get(key)).row }

// Adds an entry as of `version`. If the key has one already, remove that first.
pub fn Entries.add(edit self, take key: IndexKey, take row: SharedRow, version: Version) {
  replaced = @current.put(key, Current { row, since: version })
  if replaced is not none { panic("a key has one entry at a time") }
}

// Removes an entry as of `version`. Earlier versions still have it.
pub fn Entries.remove(edit self, key: IndexKey, version: Version) {
  entry = @current.remove(key) else panic("only an entry that exists is removed")
  @past.get_or_insert(key, []).push(Past { row: entry.row, since: entry.since, until: version })
}

// Returns all that has ever been in the interval. Each key's revisions are in order of version.
pub fn Entries.revisions(self, interval: Interval) -> List<Revision> {
  var found = List<Revision>()
  for entry in walk(@past, interval, :ascending) {
    for past in entry.value {
      found.push(Revision { row: past.row, since: past.since, until: past.until })
    }
  }

  for entry in walk(@current, interval, :ascending) {
    found.push(Revision { row: entry.value.row, since: entry.value.since, until: none })
  }

  found
}

// Adds a revision, which has to be later than the key's others.
pub fn Entries.restore(edit self, take key: IndexKey, revision: Revision) {
  until = revision.until else return @add(key, revision.row, revision.since)
  @past.get_or_insert(key, []).push(Past { row: revision.row, since: revision.since, until })
}

// Drops the entries that only versions before `oldest` have.
pub fn Entries.forget_before(edit self, oldest: Version) {
  @past.update_all((_, edit history) => history.retain(past => past.until > oldest))
  @past.retain((_, history) => not history.is_empty())
}

// Scans the latest version.
pub fn Entries.read(self, scan: Scan) -> Reading {
  var rows = List<SharedRow>()
  for entry in walk(@current, scan.interval, scan.direction) {
    rows.push(entry.value.row)
    if scan.limit == rows.size { return Reading { rows, examined: scan.as_far_as(entry.key) } }
  }

  Reading { rows, examined: scan.interval }
}

type Found { key: read IndexKey, row: SharedRow }

// Gives what `read` would have given at an earlier version.
pub fn Entries.read_at(self, scan: Scan, version: Version) -> Reading {
  var found = List<Found>(), reach = scan.interval
  for entry in walk(@current, scan.interval, scan.direction) {
    if entry.value.since > version { continue }
    found.push(Found { key: entry.key, row: entry.value.row })
    if scan.limit == found.size {
      reach = scan.as_far_as(entry.key)  // Past entries beyond this one can't make the cut.
      break
    }
  }

  current_count = found.size
  for entry in walk(@past, reach, scan.direction) {
    row = row_at(entry.value, version) else continue
    found.push(Found { key: entry.key, row })
    if scan.limit == found.size - current_count { break }
  }

  found.sort_with((a, b) => a.key < b.key)
  if scan.direction is :descending { found.reverse() }
  if scan.limit is some(limit) and found.size >= limit {
    return Reading {
      rows: found[..limit].map(item => item.row),
      examined: scan.as_far_as(found[limit - 1].key),
    }
  }

  Reading { rows: found.map(item => item.row), examined: scan.interval }
}

// Says whether any commit after `version` added or removed an entry in the interval.
pub fn Entries.has_changed(self, interval: Interval, version: Version) -> Bool {
  walk(@current, interval, :ascending).any((_, entry) => entry.since > version)
    or walk(@past, interval, :ascending)
      .any((_, history) => { history.last() is some(latest) and latest.until > version })
}

fn row_at(history: [Past], version: Version) -> SharedRow? {
  past = try history.get(history.partition_point(earlier => earlier.until <= version))
  if past.since <= version { past.row } else { none }
}

// Returns the part of the interval that a scan has examined if it stops at `key`.
fn Scan.as_far_as(self, key: IndexKey) -> Interval {
  match @direction {
    :ascending => Interval { low: @interval.low, high: key }
    :descending => Interval { low: key, high: @interval.high }
  }
}

fn walk<V>(
  map: SortedMap<IndexKey, V>,
  interval: Interval,
  direction: Direction,
) -> sorted.Iter<IndexKey, V> {
  from map

  inside = map.iter().at_least(interval.low).at_most(interval.high)
  match direction {
    :ascending => inside
    :descending => inside.descending()
  }
}
