// What's shown once a trunk has been recorded.
import ./census { Entry }
import ./plot

pub view Outcome(entry: Entry, on.next, on.undo) {
  <div class="outcome panel" id="outcome" tabindex="-1">
    <p class="tag">"{entry.tag}"</p>
    if entry.finding == :new_tree {
      <h2>"Recorded as a new tree"</h2>
      <p>"Hang tag {entry.tag} on the trunk. Its measurements are saved with the register."</p>
    } else {
      <h2>"It has its number back"</h2>
      <p>"{entry.tag} now counts as found in {plot.this_census}, and won't be offered again."</p>
    }
    <div class="row">
      <button class="primary" on.click={on.next()}>"Next trunk"</button>
      <button class="ghost" on.click={on.undo()}>"Undo"</button>
    </div>
  </div>
}
