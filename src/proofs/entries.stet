// Lemmas about the entries that lie in an interval.
part of entries

spec fn in_key_order(all: [Entry]) -> Bool {
  every j in 0..all.size {
    every i in 0..j { all[i].key < all[j].key }
  }
}

proof fn inside_narrows(all: [Entry], outer: Interval, inner: Interval) {
  require outer.low <= inner.low, inner.high <= outer.high
  claim inside(inside(all, outer), inner) == inside(all, inner)
}

// The entries in an interval are the run of them from `start` to `end`.
proof fn inside_is_run(all: [Entry], interval: Interval, start: Int, end: Int) {
  require 0 <= start <= end <= all.size
  require every i in 0..all.size {
    (interval.low <= all[i].key <= interval.high) == (start <= i < end)
  }

  claim inside(all, interval) == all[start..end]
}

proof fn counts_split_at_key(all: [Entry], key: IndexKey) {
  require in_key_order(all)
  claim every i in 0..all.size { (all[i].key < key) == (i < sorted.count_below(all, key)) }
  claim every i in 0..all.size { (all[i].key <= key) == (i < sorted.count_up_to(all, key)) }

  if all.size > 0 { counts_split_at_key(all[1..], key) }
}

proof fn bounds_select_inside(all: [Entry], interval: Interval) {
  require sorted.is_ascending(all)
  claim sorted.entries_up_to(sorted.entries_from(all, interval.low), interval.high)
    == inside(all, interval)

  start = sorted.count_below(all, interval.low)
  end = start + sorted.count_up_to(all[start..], interval.high)
  counts_split_at_key(all, interval.low)
  counts_split_at_key(all[start..], interval.high)
  inside_is_run(all, interval, start, end)
}

// In an interval's entries, those of a narrower one with the same low end come first.
proof fn low_part_comes_first(found: [Entry], low_part: Interval) {
  require in_key_order(found), every entry in found { low_part.low <= entry.key }
  claim inside(found, low_part).size <= found.size
  claim inside(found, low_part) == found[..inside(found, low_part).size]
}

proof fn high_part_comes_last(found: [Entry], high_part: Interval) {
  require in_key_order(found), every entry in found { entry.key <= high_part.high }
  claim inside(found, high_part).size <= found.size
  claim inside(found, high_part) == found[found.size - inside(found, high_part).size..]

  start = found.find_where(entry => entry.key >= high_part.low) else found.size
  inside_is_run(found, high_part, start, found.size)
}

proof fn first_few_stay(all: [Entry], later: [Entry], whole: Interval, count: Int, seen: Interval) {
  require in_key_order(all), in_key_order(later), 1 <= count <= inside(all, whole).size
  require seen.low == whole.low, seen.high == inside(all, whole)[count - 1].key
  require inside(all, seen) == inside(later, seen)
  claim inside(later, whole).size >= count
  claim inside(later, whole)[..count] == inside(all, whole)[..count]

  inside_narrows(all, whole, seen)
  inside_is_run(inside(all, whole), seen, 0, count)
  low_part_comes_first(inside(later, whole), seen)
}

proof fn last_few_stay(all: [Entry], later: [Entry], whole: Interval, count: Int, seen: Interval) {
  require in_key_order(all), in_key_order(later), 1 <= count <= inside(all, whole).size
  require seen.high == whole.high, seen.low == inside(all, whole).reversed()[count - 1].key
  require inside(all, seen) == inside(later, seen)
  claim inside(later, whole).size >= count
  claim inside(later, whole).reversed()[..count] == inside(all, whole).reversed()[..count]

  found = inside(all, whole)
  inside_narrows(all, whole, seen)
  inside_narrows(later, whole, seen)
  inside_is_run(found, seen, found.size - count, found.size)
  high_part_comes_last(inside(later, whole), seen)
}
