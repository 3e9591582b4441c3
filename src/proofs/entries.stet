// Lemmas about one key's revisions, and about the entries that lie in an interval.
part of entries

proof fn settled(history: [Past], current: Current?, latest: Int, version: Int) {
  about is_timeline(history, current, latest), row_in(history, current, version)
  claim if is_timeline(history, current, latest) and version >= latest {
    row_in(history, current, version) == current?.row
  }
}

proof fn stays_a_timeline(history: [Past], current: Current?, latest: Int, later: Int) {
  about is_timeline(history, current, latest), is_timeline(history, current, later)
  claim if is_timeline(history, current, latest) and latest <= later {
    is_timeline(history, current, later)
  }
}

proof fn removing(history: [Past], entry: Current, latest: Int, version: Version) {
  spec longer = history + [Past { row: entry.row, since: entry.since, until: version }]

  require is_timeline(history, entry, latest), entry.since < version, latest <= version

  claim is_timeline(longer, none, version)
  claim every when: Version {
    row_in(longer, none, when) == if when >= version { none } else { row_in(history, entry, when) }
  }
}

proof fn room_is_after_all(entries: Entries, key: IndexKey, revision: Revision) {
  claim entries.has_room_for(key, revision)
    == (entries.current.value_of(key) is none and is_over_before(entries.past.of(key), revision))

  (history, current) = (entries.past.of(key), entries.current.value_of(key))
  prove is_timeline(history, current, entries.latest)
}

proof fn restoring_past(history: [Past], latest: Int, past: Past) {
  require is_timeline(history, none, latest), past.since < past.until
  require history.size == 0 or history[history.size - 1].ends_before(past.row, past.since)
  claim is_timeline(history + [past], none, max(latest, past.until))
  claim every when: Version {
    if when >= past.since { row_in(history, none, when) is none }
  }

  claim every when: Version {
    row_in(history + [past], none, when)
      == if past.since <= when < past.until { past.row } else { row_in(history, none, when) }
  }
}

spec fn keeps_versions(
  whole: [Past],
  kept: [Past],
  current: Current?,
  latest: Int,
  oldest: Int,
) -> Bool {
  is_timeline(kept, current, latest) and every when: Version {
    row_in(kept, current, when) == row_in(whole, current, when)
      or (when < oldest and row_in(kept, current, when) is none)
  }
}

proof fn trimming(whole: [Past], kept: [Past], current: Current?, latest: Int, oldest: Int) {
  require is_timeline(whole, current, latest), kept == whole.filter(past => past.until > oldest)
  claim keeps_versions(whole, kept, current, latest, oldest)
}

type Entry<V> = sorted.Entry<IndexKey, V>

// The steps are just the map's entries in the interval, in order.
spec fn is_walk<V>(
  steps: [Entry<V>],
  map: SortedMap<IndexKey, V>,
  interval: Interval,
  direction: Direction,
) -> Bool {
  (every j in 0..steps.size {
    every i in 0..j { direction.meets_first(steps[i].key, steps[j].key) }
  })
    and (every step in steps {
      interval.spans(step.key) and identical(map.value_of(step.key), some(step.value))
    })
    and every key: IndexKey {
      if interval.spans(key) and map.value_of(key) is not none {
        any step in steps { step.key == key }
      }
    }
}

spec fn in_key_order<V>(all: [Entry<V>]) -> Bool {
  every j in 0..all.size {
    every i in 0..j { all[i].key < all[j].key }
  }
}

proof fn counts_split_at_key<V>(all: [Entry<V>], key: IndexKey) {
  require in_key_order(all)
  claim every i in 0..all.size { (all[i].key < key) == (i < sorted.count_below(all, key)) }
  claim every i in 0..all.size { (all[i].key <= key) == (i < sorted.count_up_to(all, key)) }

  if all.size > 0 { counts_split_at_key(all[1..], key) }
}

proof fn finds_its_entries<V>(map: SortedMap<IndexKey, V>) {
  require map.is_valid()
  claim in_key_order(map.entries())
  claim every i in 0..map.entries().size {
    sorted.index_of(map.entries(), map.entries()[i].key) == i
  }

  map.is_ascending_when_valid()
}

proof fn walks_inside<V>(map: SortedMap<IndexKey, V>, interval: Interval) {
  spec inside =
    sorted.entries_up_to(sorted.entries_from(map.entries(), interval.low), interval.high)

  require map.is_valid()

  claim is_walk(inside, map, interval, :ascending)
  claim is_walk(inside.reversed(), map, interval, :descending)

  all = map.entries()
  finds_its_entries(map)
  start = sorted.count_below(all, interval.low)
  end = start + sorted.count_up_to(all[start..], interval.high)
  counts_split_at_key(all, interval.low)
  counts_split_at_key(all[start..], interval.high)
  prove identical(inside, all[start..end])
}

proof fn is_given(entries: Entries, scan: Scan, version: Int, found: Found, reading: Reading) {
  require entries.finds(scan, version, found.keys, reading)
  claim entries.gives(scan, version, reading)
}

proof fn first_steps_are_found(
  entries: Entries,
  scan: Scan,
  steps: [Entry<Current>],
  reading: Reading,
) {
  spec count = reading.rows.size

  require is_walk(steps, entries.current, scan.interval, scan.direction), count <= steps.size
  require every i, row in reading.rows { row == steps[i].value.row }
  require if scan.limit is some(limit) and count >= limit {
    count == limit and scan.stops_at(steps[count - 1].key, reading.examined)
  } else {
    count == steps.size and reading.examined == scan.interval
  }

  claim entries.gives(scan, entries.latest, reading)

  keys = steps[..count].map(step => step.key)
  is_given(entries, scan, entries.latest, Found { keys }, reading)
}

spec fn past_revisions(steps: [History]) -> [Revision] {
  steps.flat_map(step => step.revisions.map(past => past.revision()))
}

spec fn was_at(history: [Past], row: SharedRow, version: Int) -> Bool {
  any past in history { past.row == row and past.since <= version < past.until }
}

proof fn past_revisions_list(steps: [History], row: SharedRow, version: Int) {
  claim lists(past_revisions(steps), row, version)
    == any step in steps { was_at(step.revisions, row, version) }

  if steps.last() is some(last) { past_revisions_list(steps[..steps.size - 1], row, version) }
}

proof fn walks_list_all(
  entries: Entries,
  interval: Interval,
  past: [History],
  current: [Entry<Current>],
  row: SharedRow,
  version: Int,
) {
  spec standing = current.map(step => step.value.revision())

  require entries.past.is_walk(past, interval, :ascending, all_versions),
    is_walk(current, entries.current, interval, :ascending)

  claim lists(past_revisions(past) + standing, row, version)
    == any key: IndexKey { interval.spans(key) and entries.at(key, version) == row }

  past_revisions_list(past, row, version)
  prove every key: IndexKey {
    (entries.at(key, version) == row)
      == ((entries.current.value_of(key) is some(entry)
          and entry.row == row
          and entry.since <= version)
        or was_at(entries.past.of(key), row, version))
  }
}

proof fn revisions_have_their_key(
  entries: Entries,
  table: Text,
  interval: Interval,
  key: IndexKey,
) {
  require entries.has_only_rows_of(table, interval), interval.spans(key)
  claim every past in entries.past.of(key) { key == keys.row_key(table, past.row.key) }
  claim if entries.current.value_of(key) is some(entry) {
    key == keys.row_key(table, entry.row.key)
  }

  (history, current) = (entries.past.of(key), entries.current.value_of(key))
  prove every at in 0..history.size { entries.at(key, history[at].since) == history[at].row }
}

proof fn past_is_in_order(entries: Entries, table: Text, interval: Interval, steps: [History]) {
  require entries.has_only_rows_of(table, interval), histories.are_in_order(steps, :ascending)
  require every step in steps {
    interval.spans(step.key) and step.revisions == entries.past.of(step.key)
  }

  claim are_in_order(past_revisions(steps))
  claim every revision in past_revisions(steps) {
    any step in steps {
      step.key == keys.row_key(table, revision.row.key)
        and any past in step.revisions { past.revision() == revision }
    }
  }

  if steps.last() is some(last) {
    rest = steps[..steps.size - 1]
    past_is_in_order(entries, table, interval, rest)
    revisions_have_their_key(entries, table, interval, last.key)
  }
}

proof fn walks_list_in_order(
  entries: Entries,
  table: Text,
  interval: Interval,
  past: [History],
  current: [Entry<Current>],
) {
  spec standing = current.map(step => step.value.revision())

  require entries.has_only_rows_of(table, interval)
  require entries.past.is_walk(past, interval, :ascending, all_versions),
    is_walk(current, entries.current, interval, :ascending)

  claim are_in_order(past_revisions(past) + standing)

  past_is_in_order(entries, table, interval, past)
  prove every step in current { step.key == keys.row_key(table, step.value.row.key) } by {
    revisions_have_their_key(entries, table, interval, step.key)
  }
}
