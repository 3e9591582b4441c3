// Takes a store apart into the pieces of a checkpoint, and rebuilds it from them.
part of store

// A checkpoint is a whole store, in pieces. Indexes come before their rows, and `end` comes last.
pub type Piece =
  | index(Index)
  | revisions(table: Text, List<Revision>)
  | end(oldest: Version, latest: Version)

pub Piece is Bytes

// A piece repeats or contradicts the ones before it.
pub data Misplaced {}

const revisions_per_piece = 4096

pub fn Store.each_piece<E>(self, visit: fn(Piece) fails E) {
  claim if succeeds {
    every saved: List<Piece> {
      if were_handed_over(saved) { @has_contents_of(saved) }
    }
  }

  claim if succeeds {
    last hand_over(piece) returned _ and piece == :end(@oldest, @version)
  }

  spec var pieces = List<Piece>()
  spec var tables = SpecSet<Text>()
  for table, declared in @catalog.by_table {
    // The pieces so far have all of the tables that are done, and nothing else.
    invariant were_handed_over(pieces) and @has_saved(pieces, tables, "", [], [])

    for done, index in declared {
      invariant were_handed_over(pieces) and @has_saved(pieces, tables, table, declared[..done], [])

      piece = Piece.index(index)
      hand_over(piece, visit)
      proof saving_index(self, pieces, tables, table, declared, done)
      spec pieces.push(piece)
    }

    revisions = @revisions(table)
    var start = 0
    while start < revisions.size {
      invariant were_handed_over(pieces)
        and @has_saved(pieces, tables, table, declared, revisions[..start])

      end = min(start + revisions_per_piece, revisions.size)
      piece = Piece.revisions(table, copy revisions[start..end])
      hand_over(piece, visit)
      proof saving_revisions(self, pieces, tables, table, declared, revisions, start, end)
      spec pieces.push(piece)
      start = end
    }

    proof saving_table(self, pieces, tables, table, declared, revisions)
    spec tables = tables.with_key(table)
  }

  proof saving_all(self, pieces, tables)
  hand_over(:end(@oldest, @version), visit)
  spec pieces.push(:end(@oldest, @version))
  prove were_handed_over(pieces)
  prove every saved: List<Piece> {
    if were_handed_over(saved) { @has_contents_of(saved) }
  } by {
    same_pieces(self, pieces, saved)
  }
}

// A claim can't name a closure's calls, so they all go through this.
fn hand_over<E>(piece: Piece, visit: fn(Piece) fails E) { visit(piece) }

// Loading each piece of a checkpoint into a new store gives the store that it was taken from.
pub fn Store.load(edit self, piece: Piece) {
  claim if succeeds {
    every earlier: List<Piece> {
      if (old self).has_contents_of(earlier) { @has_contents_of(earlier + [piece]) }
    }
  }

  claim if succeeds and piece is :end(oldest, latest) {
    @oldest == oldest and @version == latest
  } else {
    @oldest == old @oldest
  }

  match piece {
    :index(index) if @has_index(index) => fail Misplaced {}
    :index(index) => @add_index(index)
    :revisions(table, revisions) => for done, revision in revisions {
      invariant @oldest == old @oldest and @has_indexes_of(old self)
      invariant @has_gained(old self, table, revisions[..done])

      @restore(table, revision)
    }
    :end(oldest, latest) => {
      if not (@oldest <= oldest <= latest and @version <= latest) { fail Misplaced {} }
      (@oldest, @version) = (oldest, latest)
    }
  }

  prove every earlier: List<Piece> { is_followed_by(earlier, piece) } by {
    one_more_piece(earlier, piece)
  }
}

fn Store.restore(edit self, table: Text, revision: Revision) {
  claim @oldest == old @oldest
  claim @has_indexes_of(old self)
  claim if succeeds { @has_gained(old self, table, [revision]) }

  @catalog.add_table(table)
  found = @catalog.entry_keys(table, revision.row)
  spec new = found

  // If the table has room then so does each index, where it would take longer to look.
  if revision.since <= @oldest or not @entries.can_restore(found[0], revision) { fail Misplaced {} }
  proof indexes_have_room(old self, @catalog, table, revision, new)
  for done, key in take found {
    invariant every i in done..new.size { @entries.has_room_for(new[i], revision) }
    invariant is_restored(old @entries, @entries, revision, new[..done])

    @entries.restore(key, revision)
  }

  @version = max(@version, @entries.latest)
  proof adding_fits(old self, @entries, @catalog, table, revision.row, new)
  prove every when: Version {
    if when >= @oldest {
      indexes_agree(@entries, @catalog, when)
        and gains(old @entries, @entries, when, table, [revision])
    }
  } by {
    restoring(old @entries, old @catalog, @entries, @catalog, when, table, revision, new)
  }
}
