// One record of the census, and how it's made from a sheet.
import json { Json }
import ./doubts { Lead, Offer }
import ./fit { Tolerances }
import ./placing
import ./plot { Diameter, Point, Stem, Tag }
import ./sheet { Reading }
import ./species { Species }

// New trees get their tags from a fresh roll.
pub const first_new_tag = 5_001

pub table Finding | label: Str {
  tag_read        | "Tag read"
  retagged        | "Retagged"
  new_tree        | "New tree"
}

pub data Entry {
  tag: Tag,
  finding: Finding,
  diameter: Diameter? = none,
  species: Species? = none,
  quadrat: Text = "",
  tapes: Text = "",
  // These trees were seen wearing their tags, so they've been found too, even if their lines were
  // left out.
  tags_read: List<Tag> = [],
  // The round that set this trunk, if it was recorded in practice.
  practice_round: Size? = none,
  // Where a new tree stands, once its tapes have placed it.
  place: Point? = none,
  // If it has been placed by fresh tapes, the ones that it was recorded with, for `was_made_as`.
  first_tapes: Text? = none,
  // If the stem was recorded anyway, what had to be set aside for it to fit.
  set_aside: Text = "",
  // If that was a tape to a tag, the tag. It may have been misread, so it doesn't count as read.
  set_aside_tag: Tag? = none,
}
  where place is none
    or (place is some(at)
      and at.y <= plot.height
      and finding == :new_tree
      and tag >= first_new_tag
      and diameter is not none)

pub Finding is Json

// Records have been saved with this field under its first name.
pub Entry is Json { tags_read as "tagged_neighbors" }

pub fn Entry.for_trunk(
  reading: Reading,
  tag: Tag,
  finding: Finding,
  tolerances: Tolerances,
) -> Entry {
  require finding != :new_tree or tag >= first_new_tag
  claim result.tag == tag and result.finding == finding and result.has_all_of(reading)
  claim result.set_aside == "" and result.set_aside_tag is none

  // It lists every tag that was read beside the trunk, and no other.
  claim every other: Tag { result.tags_read.has(other) == reading.trunk.has_read(other) }

  // Only a new tree gets a place, and it's the one that the page gave for its sheet.
  claim result.place
    == if finding == :new_tree {
      placing.locate(reading.trunk.neighbors, tolerances).place()
    } else {
      none
    }

  trunk = reading.trunk
  Entry {
    tag,
    finding,
    diameter: trunk.diameter,
    species: trunk.species,
    quadrat: trunk.quadrat?.name() else "",
    tapes: joined(reading.tapes),
    tags_read: trunk.tags_read(),
    place: if finding == :new_tree {
      placing.locate(trunk.neighbors, tolerances).place()
    } else {
      none
    },
  }
}

pub fn Entry.for_offer(reading: Reading, offer: Offer, tolerances: Tolerances) -> Entry {
  // It's an ordinary retagging, which says what was set aside.
  claim result.tag == offer.tag and result.finding == :retagged and result.place is none
  claim result.set_aside == offer.set_aside and result.set_aside_tag == offer.set_aside_tag

  // No measurement is dropped or altered, not even that one.
  claim result.has_all_of(reading)

  ordinary = Entry.for_trunk(reading, offer.tag, :retagged, tolerances)
  Entry {
    ..ordinary,
    tags_read: ordinary.tags_read.filter(tag => tag != offer.set_aside_tag),
    set_aside: offer.set_aside,
    set_aside_tag: offer.set_aside_tag,
  }
}

// A record that's made anyway lists every tag that was read beside the trunk, except that of a
// neighbor that was set aside, however many lines have it. `Census.record` finds no other tree.
pub proof fn reads_no_tag_set_aside(
  reading: Reading,
  lead: Lead,
  made: Entry,
  tolerances: Tolerances,
) {
  require lead.offer(reading.trunk) is some(offer)
    and made == Entry.for_offer(reading, offer, tolerances)
  claim every tag: Tag {
    is_set_aside = lead.doubt is :neighbor(position)
      and reading.trunk.neighbors[position].identity == :tagged(tag)
    made.tags_read.has(tag) == (reading.trunk.has_read(tag) and not is_set_aside)
  }
}

// The record has every measurement on the sheet, even on a line that's left out.
spec fn Entry.has_all_of(self, reading: Reading) -> Bool {
  @diameter == reading.trunk.diameter
    and @species == reading.trunk.species
    and @quadrat == (reading.trunk.quadrat?.name() else "")
    and @tapes == reading.tapes.join("; ")
}

fn joined(tapes: [Text]) -> Text { tapes.join("; ") }

pub fn Entry.can_be_placed(self) -> Bool {
  @finding == :new_tree and @tag >= first_new_tag and @diameter is not none
}

// A new tree that has been placed is a stem on the map.
pub fn Entry.stem(self) -> Stem? {
  Stem { tag: @tag, species: @species, diameter: try @diameter, at: try @place, is_new: true }
}

// A record can change in just two ways. It loses a tag that has come off another tree.
pub fn Entry.without_tag(self, removed: Tag) -> Entry {
  Entry { ..self, tags_read: @tags_read.filter(tag => tag != removed) }
}

// Or it's placed by fresh tapes.
pub fn Entry.placed_at(self, at: Point, tapes: [Text], tags: [Tag]) -> Entry {
  require @can_be_placed() and at.y <= plot.height

  added = tags.filter(tag => not @tags_read.has(tag))
  Entry {
    ..self,
    place: at,
    tapes: joined(tapes),
    first_tapes: @first_tapes else @tapes,
    tags_read: @tags_read + added,
  }
}

// The record with its first tapes, and without the rest of what those changes touch.
fn Entry.lasting_part(self) -> Entry {
  Entry { ..self, place: none, tapes: @first_tapes else @tapes, first_tapes: none, tags_read: [] }
}

// Whether this is the record that `earlier` is a copy of. A recorded sheet, "Place it" and the
// register's question each hold such a copy. Its tag isn't enough to find the record by, since
// meanwhile that may have been taken back and the tag given to another trunk, whose record they
// would then show, place or erase. So the two have to agree in all but the changes above.
pub fn Entry.was_made_as(self, earlier: Entry) -> Bool {
  claim if self == earlier { result }
  claim if result {
    @tag == earlier.tag
      and @diameter == earlier.diameter
      and (@first_tapes else @tapes) == (earlier.first_tapes else earlier.tapes)
  }

  // The tag rules out all but one of a census's records, without copying them.
  if @tag != earlier.tag or @lasting_part() != earlier.lasting_part() { return false }

  // Only placing moves a record or adds to its tags read, and one that's been placed stays so.
  must_have_been_placed = earlier.first_tapes is not none
    or @place != earlier.place
    or @tags_read.any(tag => not earlier.tags_read.has(tag))
  @first_tapes is not none or not must_have_been_placed
}
