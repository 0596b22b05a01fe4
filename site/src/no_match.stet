// What to consider when no candidate fits.
import icons { Icon }
import ./census { Census }
import ./doubts { Doubt, Offer, could_be_recruit }
import ./fit { Tolerances, Trunk }
import ./inquiry
import ./placing { Placing }
import ./plot { Stem }
import ./sheet { Reading }
import ./words

pub view NoMatch(
  reading: Reading,
  whereabouts: Placing,
  so_far: Census,
  tolerances: Tolerances,
  on.record,
  on.record_anyway: Offer,
) {
  live worth_checking = inquiry.doubts_about(so_far, reading.trunk, tolerances)

  <div class="no-match panel">
    <p class="eyebrow"><Icon name={icons.sprout}/>"Is it a new tree?"</p>
    <p>{about_size(reading.trunk, tolerances)}</p>
    if @worth_checking.is_empty() {
      <p>
        "Nothing fits even with wider tolerances, or without the diameter, the species, the quadrat or any one tape."
      </p>
    } else {
      <h3>"Check first"</h3>
      <ul class="doubts">
        for i, lead in @worth_checking key i {
          <li>
            <p id="doubt-{i}">
              "{explained(lead.doubt, reading.letters)} "
              <span class="which">{which_of(lead.stems)}</span>
            </p>
            if lead.offer(reading.trunk) is some(offer) {
              <button class="small" aria-describedby="doubt-{i}" on.click={on.record_anyway(offer)}>
                "Record as {offer.tag} anyway"
              </button>
            }
          </li>
        }
      </ul>
    }
    <p class="whereabouts" role="status">{words.whereabouts(whereabouts)}</p>
    if reading.trunk.diameter >= plot.least_diameter {
      <button on.click={on.record()}>"Record as a new tree"</button>
    }
  </div>
}

fn about_size(trunk: Trunk, tolerances: Tolerances) -> Text {
  (size, least) = (words.diameter(trunk.diameter), words.diameter(plot.least_diameter))
  if trunk.diameter < plot.least_diameter {
    "At {size}, it's still under the {least} at which trees enter the register."
  } else if could_be_recruit(trunk, tolerances) {
    "At {size}, it could have grown past the register's {least} minimum since {plot.last_census}."
  } else {
    "At {size}, it was thick enough to record in {plot.last_census}. If it's new, that crew missed it."
  }
}

fn explained(doubt: Doubt, letters: [Text]) -> Text {
  match doubt {
    :found_tree => "A tree that's already been found would fit. Check its tag and its record."
    :neighbor(position) => "A stem would fit without neighbor {letters[position]}."
    :untaped_tag(tag) => "A stem would fit without the neighbor tagged {tag}."
    :diameter => "A stem of another diameter would fit."
    :species => "A stem of another species would fit."
    :quadrat => "A stem in another quadrat would fit."
    :tolerances => "A stem would fit with wider tolerances."
  }
}

fn which_of(stems: [Stem]) -> Text {
  if stems is [only] { return "It's {only.tag}, {words.as_recorded(only)}." }
  "{stems.size.with_commas()} stems would."
}
