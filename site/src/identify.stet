// The screen on which a trunk is identified. It has the state, and the views that it draws have
// none that matters.
import ./advice { Target }
import ./advice_card { AdviceCard }
import ./findings { CandidateList, Verdict }
import ./fit { Tolerances }
import ./forest
import ./no_match { NoMatch }
import ./plot { Tag }
import ./plot_map { PlotMap }
import ./search { Candidate }
import ./sheet { Sheet }
import ./sheet_form { SheetForm, TolerancesForm }

var entries = Sheet {}
var tolerances = Tolerances {}
var spotlight: Tag? = none
var skipped: List<Target> = []

live found = Set.of(forest.found_by_crew)
live reading = @entries.reading()

live candidates: List<Candidate> = match @reading {
  some(reading) => search.search(forest.register, @found, reading.trunk, @tolerances)
  none => []
}

live suggested = advice.advise(forest.register, @found, @candidates, @tolerances, @skipped)

fn follow(target: Target) {
  position = @entries.line_for(target) else return
  Window.focus("distance-{position}")
}

pub view Identify() {
  <div class="identify">
    <section class="sheet panel" aria-label="Field sheet">
      <SheetForm entries={edit @entries}/>
      <TolerancesForm tolerances={edit @tolerances}/>
    </section>
    <div class="pictures">
      <PlotMap
        found={@found}
        reading={@reading}
        candidates={@candidates}
        target={@suggested?.target}
        tape_error={@tolerances.tape}
        spotlight={edit @spotlight}
      />
      if @reading is some(reading) {
        <section class="shortlist" aria-label="Candidates">
          <CandidateList
            reading={reading}
            candidates={@candidates}
            tape_error={@tolerances.tape}
            spotlight={edit @spotlight}
          />
        </section>
      }
    </div>
    <section class="findings" aria-label="Findings" aria-live="polite">
      if @reading is some(reading) {
        <Verdict reading={reading} candidates={@candidates}/>
        if @candidates.is_empty() {
          <NoMatch reading={reading} found={@found} tolerances={@tolerances}/>
        } else {
          <NextStep/>
        }
      } else {
        <div class="verdict">
          <h2>"Start with the diameter"</h2>
          <p>"Measure the trunk at breast height, and the search will begin."</p>
        </div>
      }
    </section>
  </div>
}

view NextStep() {
  if @entries.is_full() {
    <p class="panel">"The sheet is full. Remove a neighbor to make room for another."</p>
  } else if @suggested is some(suggested) {
    <AdviceCard
      suggested={suggested}
      candidate_count={@candidates.size}
      on.follow={follow(suggested.target)}
      on.skip={@skipped.push(suggested.target)}
    />
  } else {
    <div class="panel">
      <p>"There's no other neighbor to suggest close by. Try a tagged tree that's farther off."</p>
      if not @skipped.is_empty() {
        <button on.click={@skipped = []}>"Start the suggestions again"</button>
      }
    </div>
  }
}
