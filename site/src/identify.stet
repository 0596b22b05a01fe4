// The screen on which a trunk is identified. It has the state, and the views that it draws have
// none that matters.
import ./findings { CandidateList, Verdict }
import ./fit { Tolerances }
import ./forest
import ./search { Candidate }
import ./sheet { Sheet }
import ./sheet_form { SheetForm, TolerancesForm }

var entries = Sheet {}
var tolerances = Tolerances {}

live found = Set.of(forest.found_by_crew)
live reading = @entries.reading()

live candidates: List<Candidate> = match @reading {
  some(reading) => search.search(forest.register, @found, reading.trunk, @tolerances)
  none => []
}

pub view Identify() {
  <div class="identify">
    <section class="sheet panel" aria-label="Field sheet">
      <SheetForm entries={edit @entries}/>
      <TolerancesForm tolerances={edit @tolerances}/>
    </section>
    <section class="findings" aria-label="Findings" aria-live="polite">
      if @reading is some(reading) {
        <Verdict reading={reading} candidates={@candidates}/>
      } else {
        <div class="verdict">
          <h2>"Start with the diameter"</h2>
          <p>"Measure the trunk at breast height, and the search will begin."</p>
        </div>
      }
    </section>
    <section class="shortlist" aria-label="Candidates">
      if @reading is some(reading) {
        <CandidateList reading={reading} candidates={@candidates}/>
      }
    </section>
  </div>
}
