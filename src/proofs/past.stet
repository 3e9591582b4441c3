// Lemmas about reading an earlier version, and about what has changed since.
part of entries

// How many steps `read_at` has taken in each of its two walks, and the keys of the rows so far.
spec data Merge { present: Int = 0, earlier: Int = 0, keys: List<IndexKey> = [] }

spec fn Merge.after(self, key: [u8], found: SharedRow?) -> Merge {
  if found is none { self } else { Merge { ..self, keys: @keys + [key] } }
}

// `next` is step number `done`, which has been taken from `rest`.
spec fn is_at<T: Copy + Owned>(rest: [T], next: read T?, all: [T], done: Int) -> Bool {
  0 <= done <= all.size
    and if next is some(step) {
      done < all.size and identical(step, all[done]) and identical(rest, all[done + 1..])
    } else {
      done == all.size
    }
}

// The key is in a step that's still to come, and which will give a row.
spec fn is_pending(
  key: [u8],
  version: Version,
  present: [Entry<Current>],
  earlier: [History],
  merge: Merge,
) -> Bool {
  (any i in max(merge.present, 0)..present.size {
    present[i].key == key and present[i].value.since <= version
  })
    or any i in max(merge.earlier, 0)..earlier.size {
      earlier[i].key == key and row_in(earlier[i].revisions, none, version) is not none
    }
}

spec fn Entries.has_merged(
  self,
  scan: Scan,
  version: Version,
  present: [Entry<Current>],
  earlier: [History],
  merge: Merge,
  rows: [SharedRow],
) -> Bool {
  opaque

  claim if result { merge.keys.size == rows.size }

  is_walk(present, @current, scan.interval, scan.direction)
    and @past.is_walk(earlier, scan.interval, scan.direction, only_version(version))
    and 0 <= merge.present <= present.size
    and 0 <= merge.earlier <= earlier.size
    and merge.keys.size == rows.size
    and is_in_order(merge.keys, scan.direction)
    and (every i, key in merge.keys { scan.interval.spans(key) and @at(key, version) == rows[i] })
    and (every key in merge.keys {
      (every i in merge.present..present.size {
        if present[i].value.since <= version { scan.direction.meets_first(key, present[i].key) }
      })
        and every i in merge.earlier..earlier.size {
          if row_in(earlier[i].revisions, none, version) is not none {
            scan.direction.meets_first(key, earlier[i].key)
          }
        }
    })
    and every key: IndexKey {
      if scan.interval.spans(key) and @at(key, version) is not none {
        merge.keys.has(key) or is_pending(key, version, present, earlier, merge)
      }
    }
}

proof fn merge_starts(
  entries: Entries,
  scan: Scan,
  version: Version,
  present: [Entry<Current>],
  earlier: [History],
) {
  require is_walk(present, entries.current, scan.interval, scan.direction)
  require entries.past.is_walk(earlier, scan.interval, scan.direction, only_version(version))
  claim entries.has_merged(scan, version, present, earlier, Merge {}, [])
}

proof fn merges_earlier(
  entries: Entries,
  scan: Scan,
  version: Version,
  present: [Entry<Current>],
  earlier: [History],
  merge: Merge,
  rows: [SharedRow],
  found: SharedRow?,
) {
  require entries.has_merged(scan, version, present, earlier, merge, rows)
  require 0 <= merge.earlier < earlier.size, 0 <= merge.present <= present.size
  require merge.present == present.size
    or not scan.direction.meets_first(present[merge.present].key, earlier[merge.earlier].key)
  require found == row_in(earlier[merge.earlier].revisions, none, version)
  claim entries.has_merged(
    scan,
    version,
    present,
    earlier,
    Merge { ..merge.after(earlier[merge.earlier].key, found), earlier: merge.earlier + 1 },
    if found is some(row) { rows + [row] } else { rows },
  )
}

proof fn merges_present(
  entries: Entries,
  scan: Scan,
  version: Version,
  present: [Entry<Current>],
  earlier: [History],
  merge: Merge,
  rows: [SharedRow],
  found: SharedRow?,
) {
  require entries.has_merged(scan, version, present, earlier, merge, rows)
  require 0 <= merge.earlier <= earlier.size, 0 <= merge.present < present.size
  require merge.earlier == earlier.size
    or scan.direction.meets_first(present[merge.present].key, earlier[merge.earlier].key)
  require found
    == if present[merge.present].value.since <= version {
      some(present[merge.present].value.row)
    } else {
      none
    }

  claim entries.has_merged(
    scan,
    version,
    present,
    earlier,
    Merge { ..merge.after(present[merge.present].key, found), present: merge.present + 1 },
    if found is some(row) { rows + [row] } else { rows },
  )
}

proof fn merge_ends(
  entries: Entries,
  scan: Scan,
  version: Version,
  present: [Entry<Current>],
  earlier: [History],
  merge: Merge,
  reading: Reading,
) {
  require entries.has_merged(scan, version, present, earlier, merge, reading.rows)
  require if scan.limit is some(limit) and merge.keys.size >= limit {
    merge.keys.size == limit and scan.stops_at(merge.keys[limit - 1], reading.examined)
  } else {
    merge.present == present.size
      and merge.earlier == earlier.size
      and reading.examined == scan.interval
  }

  claim entries.gives(scan, version, reading)

  is_given(entries, scan, version, Found { keys: merge.keys }, reading)
}

spec fn is_quiet_or_changes(entries: Entries, key: IndexKey, version: Int) -> Bool {
  if (entries.current.value_of(key) is some(entry) and entry.since > version)
      or end_of(entries.past.of(key)) > version {
    entries.key_changes_after(key, version)
  } else {
    every later: Version {
      if later >= version { entries.at(key, later) == entries.at(key, version) }
    }
  }
}

proof fn quiet_or_changes(entries: Entries, key: IndexKey, version: Version) {
  claim is_quiet_or_changes(entries, key, version)

  prove is_timeline(entries.past.of(key), entries.current.value_of(key), entries.latest)
}

proof fn walks_find_changes(
  entries: Entries,
  interval: Interval,
  version: Version,
  present: [Entry<Current>],
  earlier: [History],
) {
  require is_walk(present, entries.current, interval, :ascending)
  require entries.past.is_walk(earlier, interval, :ascending, versions_from(version))
  claim if present.any(step => step.value.since > version) or earlier.size > 0 {
    entries.changes_after(interval, version)
  } else {
    every key: IndexKey {
      every later: Version {
        if interval.spans(key) and later >= version {
          entries.at(key, later) == entries.at(key, version)
        }
      }
    }
  }

  if present.first_where(step => step.value.since > version) is some(step) {
    quiet_or_changes(entries, step.key, version)
  } else if earlier.first() is some(step) {
    quiet_or_changes(entries, step.key, version)
  }
}
