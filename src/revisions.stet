// A row with the versions that have it. That has three shapes: one to save and pass around, and two
// smaller ones to keep in memory, where every index has one for each revision of each row.
import ./rows { SharedRow }

// A new store is version 0. Each commit adds one, and a renumbering skips ahead.
pub type Version = Int where 0 <= it

// A row, and the versions that have it. The commit `until`, if any, replaced or removed it.
// Checkpoints save this shape, so a change to its fields is a change to the journal's format.
pub data Revision { row: SharedRow, since: Version, until: Version? }

// A revision that hasn't ended. With no `until`, it takes 16 bytes against a Revision's 32.
pub data Current { row: SharedRow, since: Version }

// A revision that has ended. Its `until` isn't optional, so it takes 24 bytes, and a search of the
// history compares plain numbers.
pub data Past { row: SharedRow, since: Version, until: Version }

pub fn Current.revision(self) -> Revision { Revision { row: @row, since: @since, until: none } }

pub fn Past.revision(self) -> Revision { Revision { row: @row, since: @since, until: @until } }

// A row that a commit leaves as it was doesn't get a new revision.
pub fn Past.ends_before(self, next: SharedRow, since: Version) -> Bool {
  @until < since or (@until == since and @row != next)
}

pub spec fn Revision.covers(self, version: Int) -> Bool {
  @since <= version and not (@until is some(until) and until <= version)
}

pub spec fn Revision.goes_before(self, next: Revision) -> Bool {
  @until is some(until) and (until < next.since or (until == next.since and @row != next.row))
}
