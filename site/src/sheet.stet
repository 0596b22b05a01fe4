// The field sheet, as it's typed, and how it's read. A line that's unfinished or mistaken is left
// out of the search, so that a slip of the finger isn't taken for a new tree. Its tag still counts
// as read, and its distance is still recorded.
import json { Json }
import ./advice { Target }
import ./census { Census }
import ./fit { Distance, Identity, Neighbor, Trunk }
import ./plot { Diameter, Tag }
import ./species { Species }
import ./words

const letters: List<Text> = ["A", "B", "C", "D", "E", "F", "G", "H"]

// One neighbor. It keeps its letter when another is removed.
pub data Line {
  key letter: Text = "",
  distance: Text = "",
  tag: Text = "",
  species: Species? = none,
  diameter: Text = "",
  // In practice, the tree that the tape is drawn to. It's no part of the reading.
  practice_tree: Tag? = none,
  // The tag that the page wrote here, for the worker to look for.
  suggested_tag: Tag? = none,
}

pub data Sheet {
  diameter: Text = "",
  species: Species? = none,
  quadrat: Text = "",
  lines: List<Line> = [],
}

pub Line is Json
pub Sheet is Json

// `letters` has the letter of each of the trunk's neighbors, and `left_out` has the other lines'.
// `tapes` has what a record says of each line that has a distance, left out or not.
pub data Reading { trunk: Trunk, letters: List<Text>, left_out: List<Text>, tapes: List<Text> }

pub table Problem | message: Str {
  no_distance     | "Enter the distance, and this neighbor will count."
  bad_distance    | "The distance has to be from 0.01 to 30 m, to the centimeter."
  bad_diameter    | "The diameter has to be from 0.1 to 300 cm, to the millimeter."
  unknown_tag     | "The register has no such tag."
  no_place        | "That new tree has no place yet."
  repeated_tag    | "Another neighbor already has that tag."
  no_tag          | "Enter the tag, and this tape will count."
  own_tag         | "That's this tree's own tag."
}

// A line either counts, as a neighbor, or is left out.
pub type Ruling = counts(Neighbor) | left_out(Problem)

pub fn Ruling.neighbor(self) -> Neighbor? {
  if self is :counts(neighbor) { neighbor } else { none }
}

pub fn Ruling.problem(self) -> Problem? {
  if self is :left_out(problem) { problem } else { none }
}

pub fn Sheet.is_full(self) -> Bool { @lines.size >= letters.size }

// Adds a line under a free letter and returns its position, unless the sheet is full.
pub fn Sheet.add_line(edit self, added: Line) -> Size? {
  // The new line has a letter that no other has, and the others stay as they were.
  claim if result is some(position) {
    position == old @lines.size
      and @lines == old @lines + [Line { ..added, letter: @lines[position].letter }]
      and every line in old @lines { line.letter != @lines[position].letter }
  }

  letter = try letters.first_where(free => @lines.all(line => line.letter != free))
  @lines.push(Line { ..added, letter })
  @lines.size - 1
}

// Returns the position of a line that's waiting for the target's distance, and adds one if need be.
pub fn Sheet.line_for(edit self, target: Target) -> Size? {
  // Only the worker can read a tag, so getting a line ready doesn't change which have been read.
  claim every tag: Tag { @has_read(tag) == old @has_read(tag) }

  // Any distance that can be read will count there, since no line above has the tag.
  claim if target is :tagged(tag) and result is some(position) {
    @lines[position].written_tag() == tag
      and every above in 0..position { @lines[above].written_tag() != tag }
  }

  waiting = @waiting_for(target)
  if waiting is none { @add_line(line_to(target)) } else { waiting }
}

pub fn Sheet.has_room_for(self, target: Target) -> Bool {
  not @is_full() or @waiting_for(target) is not none
}

fn Sheet.waiting_for(self, target: Target) -> Size? {
  @lines.find_where(line => match target {
    :tagged(tag) => line.written_tag() == tag
    :nearest(_) => line == Line { ..line_to(target), letter: line.letter }
  })
}

fn line_to(target: Target) -> Line {
  match target {
    :tagged(tag) => Line { tag: "{tag}", suggested_tag: tag }
    :nearest(kind) => Line { species: kind }
  }
}

// Puts a measurement in the line that its tree already has, or in an empty one, or in a new one.
// Returns false if there's no room.
pub fn Sheet.write_down(edit self, measured: Line) -> Bool {
  tree = measured.practice_tree else measured.written_tag()
  begun = @lines.find_where(line => tree is some(tag) and line.is_to(tag))
  empty = @lines.find_where(line => line == Line { letter: line.letter })
  position = (begun else empty) else return @add_line(measured) is not none
  @lines[position] = Line { ..measured, letter: @lines[position].letter }
  true
}

// The line whose tape to this tree counts, if there is one.
pub fn Sheet.line_of(self, tree: Tag, so_far: Census) -> Line? {
  for position, line in @lines {
    if line.is_to(tree) and @problem_at(position, so_far) is none { return line }
  }

  none
}

fn Line.is_to(self, tree: Tag) -> Bool { @practice_tree == tree or @written_tag() == tree }

// A tag has been read if it's on any line, left out or not. One that the page wrote counts only
// once it has a distance.
pub spec fn Sheet.has_read(self, tag: Tag) -> Bool {
  any line in @lines { line.has_read(tag) }
}

fn Line.has_read(self, tag: Tag) -> Bool {
  @written_tag() == tag and not (@suggested_tag == tag and @distance.is_blank())
}

// Of the first `count` lines, those with no problem are the neighbors, and the rest are left out.
spec fn Sheet.is_read_as(self, made: Reading, count: Int, so_far: Census) -> Bool {
  sound = range_list(0, count).filter(position => @is_sound(position, so_far))
  faulty = range_list(0, count).filter(position => not @is_sound(position, so_far))
  made.letters == sound.map(position => @lines[position].letter)
    and made.left_out == faulty.map(position => @lines[position].letter)
    and made.trunk.neighbors.size == sound.size
    and every i in 0..sound.size { @lines[sound[i]].says(made.trunk.neighbors[i]) }
}

// The line has a distance, and either a mapped stem's tag that no line above has, or no tag and no
// mistake in its diameter.
pub spec fn Sheet.is_sound(self, position: Int, so_far: Census) -> Bool {
  if not 0 <= position < @lines.size { return false }
  line = @lines[position]
  if line.distance.is_blank() or read_distance(line.distance) is none { return false }
  if line.tag.is_blank() {
    return line.diameter.is_blank() or read_diameter(line.diameter) is not none
  }

  line.written_tag() is some(tag)
    and so_far.stem_with(tag) is not none
    and every above in 0..position { @lines[above].written_tag() != tag }
}

// The neighbor has all that's written on the line, and nothing else.
pub spec fn Line.says(self, neighbor: Neighbor) -> Bool {
  neighbor.distance == read_distance(@distance) and match neighbor.identity {
    :tagged(tag) => @written_tag() == tag
    :untagged(species, diameter) => @tag.is_blank()
      and species == @species
      and diameter == if @diameter.is_blank() { none } else { read_diameter(@diameter) }
  }
}

// Of the first `count` lines, each that has a distance has one tape, in order. That's its neighbor
// if the line at that position `is_counted`, and otherwise what was typed.
pub spec fn Sheet.is_kept_as(self, tapes: [Text], count: Int, is_counted: fn(Int) -> Bool) -> Bool {
  taped = range_list(0, count).filter(position => not @lines[position].distance.is_blank())
  tapes.size == taped.size and every i in 0..taped.size {
    line = @lines[taped[i]]
    if is_counted(taped[i]) {
      any neighbor: Neighbor { line.says(neighbor) and tapes[i] == words.tape(neighbor) }
    } else {
      tapes[i] == words.left_out_tape(line.distance, line.tag, line.species, line.diameter)
    }
  }
}

// There's nothing to search for until the trunk has a diameter.
pub fn Sheet.reading(self, so_far: Census) -> Reading? {
  claim (result is none) == (read_diameter(@diameter) is none)
  claim if result is some(made) {
    made.trunk.diameter == read_diameter(@diameter) and made.trunk.species == @species
  }

  claim if result is some(made) {
    match made.trunk.quadrat {
      some(square) => square.name() == @quadrat
      none => every square in plot.quadrats { square.name() != @quadrat }
    }
  }

  // Each line is either one neighbor, under its own letter, or is named as left out.
  claim if result is some(made) { @is_read_as(made, @lines.size, so_far) }

  // No distance is dropped or altered.
  claim if result is some(made) {
    @is_kept_as(made.tapes, @lines.size, position => @is_sound(position, so_far))
  }

  // The trunk has every tag that was read on the sheet and is the register's or a new tree's, and
  // no other.
  claim if result is some(made) {
    every tag: Tag {
      made.trunk.has_read(tag) == (@has_read(tag) and so_far.knows(tag))
    }
  }

  diameter = try read_diameter(@diameter)
  quadrat = plot.quadrats.first_where(square => square.name() == @quadrat)
  rulings = List.filled_by(@lines.size, position => @ruling_at(position, so_far))
  trunk = Trunk { diameter, species: @species, quadrat }
  var reading = Reading { trunk, letters: [], left_out: [], tapes: @tapes(rulings) }
  for position, line in @lines {
    invariant @is_read_as(reading, position, so_far)
    invariant every neighbor in reading.trunk.neighbors {
      if neighbor.identity is :tagged(tag) { @has_read(tag) and so_far.knows(tag) }
    }

    if rulings[position] is :counts(neighbor) {
      reading.trunk.neighbors.push(neighbor)
      reading.letters.push(line.letter)
    } else {
      reading.left_out.push(line.letter)
    }
  }

  reading.trunk.untaped_tags = @untaped_tags(reading.trunk.neighbors, so_far)
  reading
}

// What a record says of each line that has a distance, given each line's ruling.
pub fn Sheet.tapes(self, rulings: [Ruling]) -> List<Text> {
  proved require rulings.size == @lines.size
  proved require every position, ruling in rulings {
    if ruling is :counts(neighbor) { @lines[position].says(neighbor) }
  }

  claim @is_kept_as(result, @lines.size, position => rulings[position] is :counts(_))

  var tapes = List<Text>()
  for position, line in @lines {
    invariant @is_kept_as(tapes, position, above => rulings[above] is :counts(_))

    if not line.distance.is_blank() { tapes.push(line.as_tape(rulings[position])) }
  }

  tapes
}

fn Line.as_tape(self, ruling: Ruling) -> Text {
  match ruling {
    :counts(neighbor) => words.tape(neighbor)
    :left_out(_) => words.left_out_tape(@distance, @tag, @species, @diameter)
  }
}

// The tags that were read, and are the register's or a new tree's, but aren't these neighbors'.
pub fn Sheet.untaped_tags(self, neighbors: [Neighbor], so_far: Census) -> List<Tag> {
  claim every tag: Tag {
    result.has(tag)
      == (@has_read(tag)
        and so_far.knows(tag)
        and every neighbor in neighbors { neighbor.identity != :tagged(tag) })
  }

  var tags = List<Tag>()
  for line in @lines {
    tag = line.written_tag() else continue
    if tags.has(tag) or neighbors.any(neighbor => neighbor.tag() == tag) { continue }
    if line.has_read(tag) and so_far.knows(tag) { tags.push(tag) }
  }

  tags
}

pub fn Sheet.problem_at(self, position: Size, so_far: Census) -> Problem? {
  require position < @lines.size

  // The form shows a problem beside just those lines that are left out.
  claim (result is none) == @is_sound(position, so_far)

  @ruling_at(position, so_far).problem()
}

// Whether a line counts. The search, the record and the form all go by this.
pub fn Sheet.ruling_at(self, position: Size, so_far: Census) -> Ruling {
  require position < @lines.size
  claim (result is :counts(_)) == @is_sound(position, so_far)
  claim if result is :counts(neighbor) { @lines[position].says(neighbor) }

  line = @lines[position]
  identity = line.identity(so_far) catch problem { return :left_out(problem) }
  if identity is :tagged(tag) and @lines[..position].any(above => above.written_tag() == tag) {
    return :left_out(:repeated_tag)
  }

  if line.distance.is_blank() { return :left_out(:no_distance) }
  distance = read_distance(line.distance) else return :left_out(:bad_distance)
  :counts(Neighbor { distance, identity })
}

fn Line.identity(self, so_far: Census) -> Identity {
  if not @tag.is_blank() {
    tag = @written_tag() else fail Problem.unknown_tag
    if so_far.stem_with(tag) is not none { return :tagged(tag) }
    fail if so_far.knows(tag) { Problem.no_place } else { Problem.unknown_tag }
  }

  if @diameter.is_blank() { return :untagged(@species, none) }
  :untagged(@species, read_diameter(@diameter) else fail Problem.bad_diameter)
}

// The tag that's written on the line, whether or not a tree has it.
pub fn Line.written_tag(self) -> Tag? {
  claim every tag: Tag {
    (result == tag) == (not @tag.is_blank() and @tag.trim().to_int() == Int(tag))
  }

  Tag.of(try @tag.trim().to_int())
}

type Tenths = Decimal(1)
type Hundredths = Decimal(2)

// Reads centimeters, and gives millimeters.
pub fn read_diameter(text: Str) -> Diameter? {
  Diameter.of((try Tenths.read(with_point(text))).units)
}

// Reads meters, and gives centimeters.
fn read_distance(text: Str) -> Distance? {
  Distance.of((try Hundredths.read(with_point(text))).units)
}

// Many phones' number pads have a comma and no point.
fn with_point(text: Str) -> Text { text.trim().replace(",", ".") }
