// How the lines of "Place it" are read. They're a sheet's lines, but there's no trunk to describe,
// and a recorded tree is placed only by tapes to other trees' tags.
import ./census { Census }
import ./fit { Neighbor }
import ./plot { Tag }
import ./sheet { Ruling, Sheet }

// `neighbors` has the lines that count, and `tapes` has what the record will say of each line that
// has a distance, left out or not.
pub data FreshTapes { neighbors: List<Neighbor>, tags_read: List<Tag>, tapes: List<Text> }

// The line would count on a field sheet, and has a tag that isn't the tree's own.
spec fn can_place(form: Sheet, position: Int, tree: Tag, so_far: Census) -> Bool {
  form.is_sound(position, so_far)
    and form.lines[position].written_tag() is some(tag)
    and tag != tree
}

pub fn FreshTapes.of(form: Sheet, tree: Tag, so_far: Census) -> FreshTapes {
  // It's placed only by tapes to other trees' tags.
  claim every neighbor in result.neighbors { neighbor.identity is :tagged(tag) and tag != tree }

  // Every line that counts is a neighbor, as it was written, and no other is.
  claim every position, line in form.lines {
    if can_place(form, position, tree, so_far) {
      any neighbor in result.neighbors { line.says(neighbor) }
    }
  }

  claim every neighbor in result.neighbors {
    any position, line in form.lines {
      can_place(form, position, tree, so_far) and line.says(neighbor)
    }
  }

  // It reads every tag that's the register's or a new tree's, but never its own.
  claim every tag: Tag {
    result.tags_read.has(tag) == (form.has_read(tag) and so_far.knows(tag) and tag != tree)
  }

  // No distance is dropped or altered.
  claim form.is_kept_as(
    result.tapes,
    form.lines.size,
    position => can_place(form, position, tree, so_far),
  )

  rulings = List.filled_by(form.lines.size, position => ruling_at(form, position, tree, so_far))
  neighbors = rulings.filter_map(ruling => ruling.neighbor())
  untaped = form.untaped_tags(neighbors, so_far).filter(tag => tag != tree)
  tags_read = neighbors.filter_map(neighbor => neighbor.tag()) + untaped
  FreshTapes { neighbors, tags_read, tapes: form.tapes(rulings) }
}

// Whether a line of "Place it" counts. The place, the record and the form all go by this.
pub fn ruling_at(form: Sheet, position: Size, tree: Tag, so_far: Census) -> Ruling {
  require position < form.lines.size
  claim (result is :counts(_)) == can_place(form, position, tree, so_far)

  line = form.lines[position]
  if line.tag.is_blank() { return :left_out(:no_tag) }
  if line.written_tag() == tree { return :left_out(:own_tag) }
  form.ruling_at(position, so_far)
}
