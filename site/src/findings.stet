// What the search came up with, in words.
import ./plot { Diameter, Stem, Tag }
import ./search { Candidate }
import ./sheet { Reading }
import ./sketch { Sketch }
import ./words

const cards_at_a_time = 6

pub view Verdict(reading: Reading, candidates: [Candidate], on.record: Tag) {
  tapes = reading.trunk.neighbors.size

  <div
    class="verdict"
    role="status"
    class.settled={candidates.size == 1}
    class.unmatched={candidates.is_empty()}
  >
    match candidates {
      [] => {
        <h2>"No candidate fits"</h2>
        <p>"No missing stem is within the tolerances, so this may be a new tree."</p>
      }
      [only] => {
        <h2>"Only {only.stem.tag} fits"</h2>
        <p>
          if tapes < 2 {
            "With fewer than two tapes that could be chance, so check it with another."
          } else {
            "It agrees with {if tapes == 2 { "both" } else { "all {tapes}" }} tapes."
          }
        </p>
        <button on.click={on.record(only.stem.tag)}>"Record as {only.stem.tag}"</button>
      }
      else => {
        <h2>"{candidates.size} candidates fit"</h2>
        <p>"Each is a stem from {plot.last_census} that hasn't been found in this census."</p>
      }
    }
    if not reading.left_out.is_empty() {
      <p class="left-out">"The search leaves out {words.listed(reading.left_out)} for now."</p>
    }
    for tag in reading.trunk.untaped_tags {
      <p class="left-out">"{tag} can't be this trunk, since its tag was read."</p>
    }
  </div>
}

pub view CandidateList(
  reading: Reading,
  candidates: [Candidate],
  mapped: [Stem],
  tape_error: Int,
  edit spotlight: Tag?,
  on.record: Tag,
) {
  var limit = cards_at_a_time

  <ol class="candidates" aria-label="Candidates, with the closest fit first">
    for candidate in candidates[..min(@limit, candidates.size)] key candidate.stem.tag {
      tag = candidate.stem.tag
      <li class="candidate">
        <Heading stem={candidate.stem} measured={reading.trunk.diameter}/>
        <button
          class="plain"
          aria-label="Show {tag} on the map"
          aria-pressed={@spotlight == tag}
          on.click={@spotlight = if @spotlight == tag { none } else { tag }}
        >
          <Sketch candidate={candidate} mapped={mapped} reading={reading} tape_error={tape_error}/>
        </button>
        <Matches candidate={candidate} reading={reading}/>
        if candidates.size > 1 {
          <button on.click={on.record(tag)}>"Record as {tag}"</button>
        }
      </li>
    }
  </ol>
  if candidates.size > @limit {
    <button class="ghost" on.click={@limit += 2 * cards_at_a_time}>
      "Show more ({candidates.size - @limit} left)"
    </button>
  }
}

view Heading(stem: Stem, measured: Diameter) {
  <header>
    <h3 class="tag">"{stem.tag}"</h3>
    <p>
      <b>"{words.kind_of(stem)} in {stem.at.quadrat().name()}"</b>
      <small>"was {words.diameter(stem.diameter)}, {words.growth(measured - stem.diameter)}"</small>
    </p>
  </header>
}

// Sets the register's distances beside the tapes.
view Matches(candidate: Candidate, reading: Reading) {
  <ul class="matches">
    for i, other in candidate.neighbors key i {
      mapped = candidate.stem.at.distance(other.at)
      <li>
        <span class="letter">{reading.letters[i]}</span>
        <span class="match">"{other.tag} at {words.distance(mapped)}"</span>
        <small>"{(reading.trunk.neighbors[i].distance - mapped).abs()} cm off"</small>
      </li>
    }
  </ul>
}
