// What's shown once a trunk has been recorded.
import ./census { Census }
import ./entry { Entry }
import ./plot
import ./woods { Subject }
import ./words

pub view Outcome(entry: Entry, so_far: Census, subject: Subject?, on.next, on.undo) {
  <div class="outcome panel" id="outcome" tabindex="-1">
    <p class="tag">"{entry.tag}"</p>
    <h2>
      if entry.finding == :new_tree { "Recorded as a new tree" } else { "Recorded as {entry.tag}" }
    </h2>
    if subject is some(truth) {
      <p>"Practice only: this isn't in your records."</p>
      <Answer entry={entry} truth={truth}/>
    } else if entry.finding == :new_tree {
      <p>"Hang tag {entry.tag} on the trunk. Its measurements are saved with the register."</p>
    } else {
      <p>"{entry.tag} now counts as found in {plot.this_census}, and won't be offered again."</p>
    }
    if so_far.left_missing_by(entry) is some(tag) {
      <p>"{tag} isn't counted as found, since its tape was set aside."</p>
    }
    if entry.place is some(at) {
      <p class="whereabouts">{words.whereabouts(:placed(at))}</p>
    } else if entry.finding == :new_tree {
      <p class="whereabouts">"It has no place yet."</p>
    }
    <div class="row">
      <button class="primary" on.click={on.next()}>"Next trunk"</button>
      <button class="ghost" on.click={on.undo()}>"Undo"</button>
    </div>
  </div>
}

view Answer(entry: Entry, truth: Subject) {
  if truth.tag == entry.tag or (truth.tag is none and entry.finding == :new_tree) {
    <p class="answer alert success">"That's right."</p>
  } else {
    really = truth.tag.map(tag => "{tag}") else "a new tree"
    <p class="answer alert danger">
      "This practice trunk was really {really}. Undo to put it right."
    </p>
  }
}
