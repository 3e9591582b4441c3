// The entries of every index, in key order, as they are now and as they were at earlier versions.
part proofs/entries, proofs/past

import sorted { SortedMap }
import ./histories { Histories, History, all_versions, end_of, only_version, versions_from }
import ./keys { IndexKey, Interval }
import ./revisions { Current, Past, Revision, Version }
import ./rows { SharedRow }
import ./scans { Direction, Reading, Scan }

// The past is kept apart so that reading the latest version never steps over removed entries, of
// which the front of a queue has any number. Nothing has changed since the version `latest`.
pub type Entries {
  pub readonly latest: Version = 0,
  current: SortedMap<IndexKey, Current> = SortedMap.new(),
  past: Histories = Histories.new(),
}
  claim @current.is_valid()
  claim every key: IndexKey { is_timeline(@past.of(key), @current.value_of(key), @latest) }

// A key's revisions are in order of version, and don't overlap.
spec fn is_timeline(history: [Past], current: Current?, latest: Int) -> Bool {
  opaque
  (every past in history { past.since < past.until <= latest })
    and (every j in 0..history.size {
      every i in 0..j { history[i].ends_before(history[j].row, history[j].since) }
    })
    and if current is some(entry) {
      entry.since <= latest and every past in history { past.ends_before(entry.row, entry.since) }
    }
}

// The row that a key has at a version, if any. All the other claims are in terms of this.
pub spec fn Entries.at(self, key: [u8], version: Int) -> SharedRow? {
  opaque

  claim result is none or (key.size <= Size.max_items() and version >= 0)

  if key.size > Size.max_items() { return none }
  row_in(@past.of(key), @current.value_of(key), version)
}

spec fn row_in(history: [Past], current: Current?, version: Int) -> SharedRow? {
  opaque
  if current is some(entry) and entry.since <= version { return entry.row }
  (try history.first_where(past => past.since <= version < past.until)).row
}

// Says whether `reading` is what the scan should give at that version.
pub spec fn Entries.gives(self, scan: Scan, version: Int, reading: Reading) -> Bool {
  opaque
  any found: Found { @finds(scan, version, found.keys, reading) }
}

pub spec data Found { keys: List<IndexKey> }

// The rows are those of `keys`, which are in the scan's order and skip nothing that it examined. It
// examined as far as its last row if it reached its limit, or else all of its interval.
pub spec fn Entries.finds(
  self,
  scan: Scan,
  version: Int,
  keys: [IndexKey],
  reading: Reading,
) -> Bool {
  keys.size == reading.rows.size
    and is_in_order(keys, scan.direction)
    and (every i, key in keys {
      scan.interval.spans(key) and @at(key, version) == reading.rows[i]
    })
    and (every key: IndexKey {
      if reading.examined.spans(key) and @at(key, version) is not none { keys.has(key) }
    })
    and if scan.limit is some(limit) and keys.size >= limit {
      keys.size == limit and scan.stops_at(keys[limit - 1], reading.examined)
    } else {
      reading.examined == scan.interval
    }
}

pub spec fn is_in_order(keys: [IndexKey], direction: Direction) -> Bool {
  every j in 0..keys.size {
    every i in 0..j { direction.meets_first(keys[i], keys[j]) }
  }
}

pub proof fn latest_reading_stands(entries: Entries, version: Int, scan: Scan, reading: Reading) {
  require entries.gives(scan, entries.latest, reading), version >= entries.latest
  claim entries.gives(scan, version, reading)
}

pub proof fn Entries.have_settled(self, version: Int) {
  require version >= @latest
  claim every key: IndexKey { @at(key, version + 1) == @at(key, version) }
}

pub fn Entries.new() -> Entries {
  claim result.latest == 0
  claim every key: IndexKey {
    every version: Version { result.at(key, version) is none }
  }

  Entries {}
}

pub fn Entries.get(self, key: IndexKey) -> SharedRow? {
  claim every version: Version {
    if version >= @latest { result == @at(key, version) }
  }

  (try @current.get(key)).row
}

// Adds an entry as of `version`. If the key has one already, remove that first.
pub fn Entries.add(edit self, take key: IndexKey, take row: SharedRow, version: Version) {
  require version >= @latest
  proved require @at(key, version - 1) != row
  claim @latest == version
  claim every other: IndexKey {
    every when: Version {
      @at(other, when)
        == if other == key and when >= version { row } else { (old self).at(other, when) }
    }
  }

  replaced = @current.put(key, Current { row, since: version })
  if replaced is not none { panic("a key has one entry at a time") }
  @latest = version
}

// Removes an entry as of `version`. Earlier versions still have it.
pub fn Entries.remove(edit self, key: IndexKey, version: Version) {
  require version >= @latest
  claim @latest == version
  claim every other: IndexKey {
    every when: Version {
      @at(other, when)
        == if other == key and when >= version { none } else { (old self).at(other, when) }
    }
  }

  entry = @current.remove(key) else panic("only an entry that exists is removed")
  if entry.since == version { panic("a commit writes each row once") }
  proof removing((old self).past.of(key), entry, @latest, version)
  @past.add(key, Past { row: entry.row, since: entry.since, until: version })
  @latest = version
}

pub spec fn lists(revisions: [Revision], row: SharedRow, version: Int) -> Bool {
  any revision in revisions { revision.row == row and revision.covers(version) }
}

// Each row's revisions are in order of version.
pub spec fn are_in_order(revisions: [Revision]) -> Bool {
  opaque
  every j in 0..revisions.size {
    every i in 0..j {
      revisions[i].row.key != revisions[j].row.key or revisions[i].goes_before(revisions[j])
    }
  }
}

pub spec fn Entries.has_only_rows_of(self, table: Text, interval: Interval) -> Bool {
  opaque
  every key: IndexKey {
    every when: Version {
      if interval.spans(key) and @at(key, when) is some(row) { key == keys.row_key(table, row.key) }
    }
  }
}

// Returns all that has ever been in the interval.
pub fn Entries.revisions(self, interval: Interval) -> List<Revision> {
  claim every revision in result { (revision.until else revision.since) <= @latest }
  claim every table: Text {
    if @has_only_rows_of(table, interval) { are_in_order(result) }
  }

  claim every row: SharedRow {
    every version: Version {
      lists(result, row, version)
        == any key: IndexKey { interval.spans(key) and @at(key, version) == row }
    }
  }

  ended = @past.walk(interval, :ascending, all_versions)
  entries = walk(@current, interval, :ascending)
  spec (all_past, all_current) = (ended.remaining(), entries.remaining())
  var found = List<Revision>()
  spec var done = 0
  for history in ended {
    invariant 0 <= done <= all_past.size and identical(_rest.remaining(), all_past[done..])
    invariant found == past_revisions(all_past[..done])
    invariant every revision in found { (revision.until else revision.since) <= @latest }

    prove is_timeline(@past.of(history.key), @current.value_of(history.key), @latest)
    spec before = found
    for at, past in history.revisions {
      invariant found == before + history.revisions[..at].map(earlier => earlier.revision())

      found.push(past.revision())
    }

    spec done += 1
  }

  spec done = 0
  for entry in entries {
    invariant 0 <= done <= all_current.size and identical(_rest.remaining(), all_current[done..])
    invariant found
      == past_revisions(all_past) + all_current[..done].map(step => step.value.revision())

    prove is_timeline(@past.of(entry.key), @current.value_of(entry.key), @latest)
    found.push(entry.value.revision())
    spec done += 1
  }

  prove every row: SharedRow {
    every version: Version {
      lists(found, row, version)
        == any key: IndexKey { interval.spans(key) and @at(key, version) == row }
    }
  } by {
    walks_list_all(self, interval, all_past, all_current, row, version)
  }

  prove every table: Text {
    if @has_only_rows_of(table, interval) { are_in_order(found) }
  } by {
    walks_list_in_order(self, table, interval, all_past, all_current)
  }

  found
}

// Says whether the revision would be later than the key's others.
pub spec fn Entries.has_room_for(self, key: [u8], revision: Revision) -> Bool {
  @at(key, revision.since - 1) != revision.row and every when: Version {
    if when >= revision.since { @at(key, when) is none }
  }
}

pub fn Entries.can_restore(self, key: IndexKey, revision: Revision) -> Bool {
  claim if result {
    @has_room_for(key, revision) and revision.covers(revision.since)
  }

  if revision.until is some(until) and until <= revision.since { return false }
  if @current.has(key) { return false }
  is_over_before(@past.get(key), revision)
}

pub fn Entries.restore(edit self, take key: IndexKey, revision: Revision) {
  proved require @has_room_for(key, revision)
  claim @latest == max(old @latest, revision.until else revision.since)
  claim every other: IndexKey {
    every when: Version {
      @at(other, when)
        == if other == key and revision.covers(when) {
          revision.row
        } else {
          (old self).at(other, when)
        }
    }
  }

  proof room_is_after_all(self, key, revision)
  Revision { row, since, .. } = revision
  if revision.until is some(until) {
    if until <= since { panic("a revision has at least one version") }
    proof restoring_past(@past.of(key), @latest, Past { row, since, until })
    @past.add(key, Past { row, since, until })
    @latest = max(@latest, until)
  } else {
    _ = @current.put(key, Current { row, since })
    @latest = max(@latest, since)
  }
}

fn is_over_before(history: [Past], revision: Revision) -> Bool {
  last = history.last() else return true
  last.ends_before(revision.row, revision.since)
}

// Drops the entries that only versions before `oldest` have.
pub fn Entries.forget_before(edit self, oldest: Version) {
  claim @latest == old @latest
  claim every key: IndexKey {
    every when: Version {
      @at(key, when) == (old self).at(key, when) or (when < oldest and @at(key, when) is none)
    }
  }

  @past.forget_before(oldest)
  prove every key: IndexKey {
    keeps_versions((old self).past.of(key), @past.of(key), @current.value_of(key), @latest, oldest)
  } by {
    trimming((old self).past.of(key), @past.of(key), @current.value_of(key), @latest, oldest)
  }
}

// Scans the latest version.
pub fn Entries.read(self, scan: Scan) -> Reading {
  claim @gives(scan, @latest, result)

  steps = walk(@current, scan.interval, scan.direction)
  spec all = steps.remaining()
  var rows = List<SharedRow>()
  for entry in steps {
    invariant rows.size <= all.size and _rest.remaining() == all[rows.size..]
    invariant if scan.limit is some(limit) { rows.size < limit }

    rows.push(entry.value.row)
    if scan.limit == rows.size {
      reading = Reading { rows, examined: scan.as_far_as(entry.key) }
      proof first_steps_are_found(self, scan, all, reading)
      return reading
    }
  }

  Reading { rows, examined: scan.interval }
}

// Gives what `read` would have given at an earlier version, by merging the present and the past.
pub fn Entries.read_at(self, scan: Scan, version: Version) -> Reading {
  claim @gives(scan, version, result)

  var present = walk(@current, scan.interval, scan.direction)
  var earlier = @past.walk(scan.interval, scan.direction, only_version(version))
  spec (all_present, all_earlier) = (present.remaining(), earlier.remaining())
  spec var merge = Merge {}
  proof merge_starts(self, scan, version, all_present, all_earlier)

  var rows = List<SharedRow>(), examined = scan.interval
  var entry = present.next(), history = earlier.next()
  loop {
    invariant present.is_valid() and is_at(present.remaining(), entry, all_present, merge.present)
    invariant is_at(earlier.remaining(), history, all_earlier, merge.earlier)
    invariant @has_merged(scan, version, all_present, all_earlier, merge, rows)
    invariant if scan.limit is some(limit) { rows.size < limit }

    key = if history is some(next)
        and not (entry is some(other) and scan.reaches_first(other.key, next.key)) {
      found = row_at(next.revisions, version)
      proof merges_earlier(self, scan, version, all_present, all_earlier, merge, rows, found)
      spec merge = Merge { ..merge.after(next.key, found), earlier: merge.earlier + 1 }
      if found is some(row) { rows.push(row) }
      history = earlier.next()
      next.key
    } else {
      next = entry else break
      found = if next.value.since <= version { some(next.value.row) } else { none }
      proof merges_present(self, scan, version, all_present, all_earlier, merge, rows, found)
      spec merge = Merge { ..merge.after(next.key, found), present: merge.present + 1 }
      if found is some(row) { rows.push(row) }
      entry = present.next()
      next.key
    }

    if scan.limit == rows.size {
      examined = scan.as_far_as(key)
      break
    }
  }

  reading = Reading { rows, examined }
  proof merge_ends(self, scan, version, all_present, all_earlier, merge, reading)
  reading
}

// Says whether any commit after `version` added or removed an entry in the interval.
pub fn Entries.has_changed(self, interval: Interval, version: Version) -> Bool {
  claim if result { @changes_after(interval, version) }
  claim if not result {
    every key: IndexKey {
      every later: Version {
        if interval.spans(key) and later >= version { @at(key, later) == @at(key, version) }
      }
    }
  }

  present = walk(@current, interval, :ascending)
  var earlier = @past.walk(interval, :ascending, versions_from(version))
  proof walks_find_changes(self, interval, version, present.remaining(), earlier.remaining())
  for entry in present {
    if entry.value.since > version { return true }
  }

  earlier.next() is not none
}

// Says whether a commit after `version` gave some key in the interval another row, or none.
pub spec fn Entries.changes_after(self, interval: Interval, version: Int) -> Bool {
  any key: IndexKey { interval.spans(key) and @key_changes_after(key, version) }
}

pub spec fn Entries.key_changes_after(self, key: [u8], version: Int) -> Bool {
  opaque
  any commit: Version {
    commit > version and @at(key, commit) != @at(key, commit - 1)
  }
}

fn row_at(history: [Past], version: Version) -> SharedRow? {
  claim every latest: Version {
    every current: Current? {
      if is_timeline(history, current, latest) { result == row_in(history, none, version) }
    }
  }

  past = try history.get(history.partition_point(earlier => earlier.until <= version))
  if past.since <= version { past.row } else { none }
}

fn walk(
  map: SortedMap<IndexKey, Current>,
  interval: Interval,
  direction: Direction,
) -> sorted.Iter<IndexKey, Current> {
  from map
  proved require map.is_valid()
  claim result.is_valid() and is_walk(result.remaining(), map, interval, direction)

  proof walks_inside(map, interval)
  steps = map.iter().at_least(interval.low).at_most(interval.high)
  match direction {
    :ascending => steps
    :descending => steps.descending()
  }
}
