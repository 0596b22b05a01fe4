// What has been found in this census: the crew's first sweep, and what's been recorded here since.
import json { Json }
import ./entry { Entry, first_new_tag }
import ./fit { Tolerances }
import ./forest
import ./fresh_tapes { FreshTapes }
import ./placing
import ./plot { Stem, Tag }

pub type Census { pub readonly entries: List<Entry> }
  // No tag is given to two trunks.
  // allow(slow-guard): each entry is made by hand, for a plot of 2,400 stems.
  claim every i in 0..@entries.size {
    every j in 0..i { @entries[j].tag != @entries[i].tag }
  }

pub Census is Json

pub fn Census.new() -> Census { Census { entries: [] } }

pub fn Census.has_found(self, tag: Tag) -> Bool {
  // Other claims call this, so it says for itself what's still missing.
  claim (not result)
    == (not forest.found_by_crew.has(tag)
      and every entry in @entries { entry.tag != tag and not entry.tags_read.has(tag) })

  forest.found_by_crew.has(tag)
    or @entries.any(entry => entry.tag == tag or entry.tags_read.has(tag))
}

pub fn Census.found(self) -> Set<Tag> {
  claim every tag: Tag { result.has(tag) == @has_found(tag) }

  recorded = @entries.map(entry => entry.tag)
  tags_read = @entries.flat_map(entry => entry.tags_read)
  prove every tag: Tag {
    tags_read.has(tag) == any entry in @entries { entry.tags_read.has(tag) }
  }

  Set.of(forest.found_by_crew + recorded + tags_read)
}

pub fn Census.new_stems(self) -> List<Stem> { @entries.filter_map(entry => entry.stem()) }

// The stems that a neighbor could be.
pub fn Census.mapped(self) -> List<Stem> {
  // They're the register's, and the new trees that have a place, just as they were recorded.
  claim every stem: Stem {
    result.has(stem)
      == (forest.register.has(stem) or any entry in @entries {
        stem.is_new
          and entry.tag == stem.tag
          and entry.place == stem.at
          and entry.diameter == stem.diameter
          and entry.species == stem.species
      })
  }

  claim plot.has_distinct_tags(result)

  proof forest.tags_are_in_order()
  forest.register + @new_stems()
}

pub fn Census.stem_with(self, tag: Tag) -> Stem? {
  claim if result is some(stem) { stem.tag == tag and @mapped().has(stem) }
  claim if result is none {
    every stem in @mapped() { stem.tag != tag }
  }

  if forest.stem_with(tag) is some(stem) { return stem }
  (try @entries.first_where(entry => entry.tag == tag)).stem()
}

// Whether this is a tag of the register, or a new tree's.
pub fn Census.knows(self, tag: Tag) -> Bool {
  // The sheet's claims call this, so it says for itself which tags those are.
  claim result
    == (any stem in forest.register { stem.tag == tag }
      or any entry in @entries { entry.tag == tag })

  forest.stem_with(tag) is not none or @entries.any(entry => entry.tag == tag)
}

// The tree whose tape this record set aside, if nothing else has found it.
pub fn Census.left_missing_by(self, entry: Entry) -> Tag? {
  tag = try entry.set_aside_tag
  if @knows(tag) and not @has_found(tag) { tag } else { none }
}

// The trees whose records read this tag.
pub fn Census.readers_of(self, tag: Tag) -> List<Tag> {
  claim every reader: Tag {
    result.has(reader) == any entry in @entries { entry.tag == reader and entry.tags_read.has(tag) }
  }

  @entries.filter(entry => entry.tags_read.has(tag)).map(entry => entry.tag)
}

// Returns false if that tree was already found. Another tab may have just taken back a new tree
// whose tag the entry read, and then that tag is left out.
pub fn Census.record(edit self, entry: Entry) -> Bool {
  claim result == not old @has_found(entry.tag)
  spec known = entry.tags_read.filter(tag => (old self).knows(tag))
  claim if result {
    @entries == old @entries + [Entry { ..entry, tags_read: known }]
  } else {
    identical(self, old self)
  }

  // The tree and those whose tags it read are now found, and no other's standing has changed.
  claim if result {
    every tag: Tag {
      @has_found(tag) == (old @has_found(tag) or tag == entry.tag or known.has(tag))
    }
  }

  if @has_found(entry.tag) { return false }
  tags_read = entry.tags_read.filter(tag => @knows(tag))
  @entries.push(Entry { ..entry, tags_read })
  true
}

// Places a new tree. Returns false if the tapes give no place, or if that record has gone.
pub fn Census.place(edit self, entry: Entry, fresh: FreshTapes, tolerances: Tolerances) -> Bool {
  spec place = placing.locate(fresh.neighbors, tolerances).place()
  claim result
    == (place is not none
      and any record in old @entries { record.was_made_as(entry) and record.can_be_placed() })
  claim if not result { identical(self, old self) }

  // No other record changes.
  claim @entries.size == old @entries.size
  claim every i, before in old @entries { before.tag == entry.tag or @entries[i] == before }

  // That one's place and tapes are replaced, and the tags that were read are added to its own. The
  // rest of it stays, and it's still the record that a sheet was recorded as.
  claim every i, before in old @entries {
    after = @entries[i]
    if result and before.tag == entry.tag {
      after == Entry {
        ..before,
        place,
        tapes: fresh.tapes.join("; "),
        first_tapes: after.first_tapes,
        tags_read: after.tags_read,
      }
        and after.was_made_as(entry)
        and every tag: Tag {
          after.tags_read.has(tag)
            == (before.tags_read.has(tag) or (fresh.tags_read.has(tag) and (old self).knows(tag)))
        }
    }
  }

  at = placing.locate(fresh.neighbors, tolerances).place() else return false
  position = @entries.find_where(record => record.was_made_as(entry) and record.can_be_placed())
    else return false
  tags_read = fresh.tags_read.filter(tag => @knows(tag))
  @entries[position] = @entries[position].placed_at(at, fresh.tapes, tags_read)
  true
}

// It changes nothing if that record has already gone, even if its tag has been recorded afresh.
pub fn Census.take_back(edit self, entry: Entry) {
  spec is_there = any record in old @entries { record.was_made_as(entry) }
  spec comes_off = is_there and entry.finding is :retagged | :new_tree
  claim if is_there {
    @entries.size == old @entries.size - 1 and every kept in @entries { kept.tag != entry.tag }
  } else {
    identical(self, old self)
  }

  // A stem whose retagging is taken back is missing again, whichever records read its tag, and a
  // new tree is gone.
  claim if comes_off { @has_found(entry.tag) == forest.found_by_crew.has(entry.tag) }

  // Every other tree's record stays, with all its measurements, and loses just a tag that comes
  // off.
  claim every other in old @entries {
    other.tag == entry.tag or any kept in @entries {
      kept == Entry { ..other, tags_read: kept.tags_read }
        and kept.tags_read == other.tags_read.filter(tag => not (comes_off and tag == entry.tag))
    }
  }

  position = @entries.find_where(record => record.was_made_as(entry)) else return
  _ = @entries.remove(position)
  if entry.finding is :retagged | :new_tree {
    @entries = @entries.map(other => other.without_tag(entry.tag))
  }
}

// This is none once the roll has run out.
pub fn Census.next_new_tag(self) -> Tag? {
  // A new tree never gets the tag of a stem in the register, or one that's already been given out.
  claim if result is some(tag) {
    forest.register.all(stem => stem.tag != tag) and @entries.all(entry => entry.tag != tag)
  }

  claim (result is none) == @entries.any(entry => entry.tag == 9_999)

  proof forest.tags_are_in_order()
  highest = @entries.map(entry => Int(entry.tag)).max() else 0
  Tag.of(max(highest + 1, first_new_tag))
}
