// The screen on which a trunk is identified. It has the state, and the views that it draws have
// none that matters.
import ./findings { CandidateList, Verdict }
import ./fit { Tolerances }
import ./forest
import ./plot { Tag }
import ./plot_map { PlotMap }
import ./search { Candidate }
import ./sheet { Sheet }
import ./sheet_form { SheetForm, TolerancesForm }

var entries = Sheet {}
var tolerances = Tolerances {}
var spotlight: Tag? = none

live found = Set.of(forest.found_by_crew)
live reading = @entries.reading()

live candidates: List<Candidate> = match @reading {
  some(reading) => search.search(forest.register, @found, reading.trunk, @tolerances)
  none => []
}

pub view Identify() {
  <div class="identify">
    <section class="sheet panel" aria-label="Field sheet">
      <SheetForm entries={edit @entries}/>
      <TolerancesForm tolerances={edit @tolerances}/>
    </section>
    <div class="pictures">
      <PlotMap
        found={@found}
        reading={@reading}
        candidates={@candidates}
        tape_error={@tolerances.tape}
        spotlight={edit @spotlight}
      />
      if @reading is some(reading) {
        <section class="shortlist" aria-label="Candidates">
          <CandidateList
            reading={reading}
            candidates={@candidates}
            tape_error={@tolerances.tape}
            spotlight={edit @spotlight}
          />
        </section>
      }
    </div>
    <section class="findings" aria-label="Findings" aria-live="polite">
      if @reading is some(reading) {
        <Verdict reading={reading} candidates={@candidates}/>
      } else {
        <div class="verdict">
          <h2>"Start with the diameter"</h2>
          <p>"Measure the trunk at breast height, and the search will begin."</p>
        </div>
      }
    </section>
  </div>
}
