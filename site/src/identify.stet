// The screen on which a trunk is identified. It has the state, and the views that it draws have
// none that matters.
import widgets/toasts
import ./advice { Target }
import ./advice_card { AdviceCard }
import ./census { Entry, Finding }
import ./findings { CandidateList, Verdict }
import ./fit { Tolerances }
import ./forest
import ./logbook
import ./no_match { NoMatch }
import ./outcome { Outcome }
import ./plot { Tag }
import ./plot_map { PlotMap }
import ./search { Candidate }
import ./sheet { Sheet }
import ./sheet_form { SheetForm, TolerancesForm }
import ./words

var entries = Sheet {}
var tolerances = Tolerances {}
var spotlight: Tag? = none
var skipped: List<Target> = []
var last_entry: Entry? = none

// An entry may have been taken back since, in the register or in another tab.
live recorded: Entry? = logbook.current.entries.first_where(entry => entry == @last_entry)

// Nothing is searched for once the trunk has been recorded.
live reading = if @recorded is none { @entries.reading() } else { none }

live candidates: List<Candidate> = match @reading {
  some(reading) => logbook.current.candidates_for(reading.trunk, @tolerances)
  none => []
}

live suggested = advice.advise(forest.register, logbook.found, @candidates, @tolerances, @skipped)

fn follow(target: Target) {
  position = @entries.line_for(target) else return
  Window.focus("distance-{position}")
}

fn record(tag: Tag, finding: Finding) {
  trunk = @reading?.trunk else return
  tapes = trunk.neighbors.map(words.tape).join("; ")
  entry = Entry {
    tag,
    finding,
    diameter: trunk.diameter,
    species: trunk.species,
    quadrat: @entries.quadrat,
    tapes,
  }

  if logbook.record(entry) {
    @last_entry = entry
    Window.focus("outcome")
  } else {
    toasts.show("{tag} has just been recorded for another trunk.", kind: :warning)
  }
}

fn record_new_tree() {
  match logbook.current.next_new_tag() {
    some(tag) => record(tag, :new_tree)
    none => toasts.show("There are no new tags left.", kind: :error)
  }
}

fn undo(entry: Entry) {
  logbook.take_back(entry)
  @last_entry = none
}

fn start_blank_sheet() {
  (@entries, @spotlight, @skipped, @last_entry) = (Sheet {}, none, [], none)
  Window.focus("diameter")
}

pub view Identify() {
  <div class="identify">
    <fieldset class="sheet panel" aria-label="Field sheet" disabled={@recorded is not none}>
      <SheetForm entries={edit @entries}/>
      <TolerancesForm tolerances={edit @tolerances}/>
    </fieldset>
    <div class="pictures">
      <PlotMap
        found={logbook.found}
        reading={@reading}
        candidates={@candidates}
        target={@suggested?.target}
        tape_error={@tolerances.tape}
        spotlight={edit @spotlight}
      />
      if @reading is some(reading) {
        <section class="shortlist" aria-label="Candidates">
          <CandidateList
            reading={reading}
            candidates={@candidates}
            tape_error={@tolerances.tape}
            spotlight={edit @spotlight}
            on.record={record(value, :retagged)}
          />
        </section>
      }
    </div>
    <section class="findings" aria-label="Findings" aria-live="polite">
      if @recorded is some(entry) {
        <Outcome entry={entry} on.next={start_blank_sheet()} on.undo={undo(entry)}/>
      } else if @reading is some(reading) {
        <Verdict reading={reading} candidates={@candidates}/>
        if @candidates.is_empty() {
          <NoMatch
            reading={reading}
            found={logbook.found}
            tolerances={@tolerances}
            on.record={record_new_tree()}
          />
        } else {
          <NextStep/>
        }
      } else {
        <div class="verdict">
          <h2>"Start with the diameter"</h2>
          <p>"Measure the trunk at breast height, and the search will begin."</p>
        </div>
      }
    </section>
  </div>
}

view NextStep() {
  if @entries.is_full() {
    <p class="panel">"The sheet is full. Remove a neighbor to make room for another."</p>
  } else if @suggested is some(suggested) {
    <AdviceCard
      suggested={suggested}
      candidate_count={@candidates.size}
      on.follow={follow(suggested.target)}
      on.skip={@skipped.push(suggested.target)}
    />
  } else {
    <div class="panel">
      <p>"There's no other neighbor to suggest close by. Try a tagged tree that's farther off."</p>
      if not @skipped.is_empty() {
        <button on.click={@skipped = []}>"Start the suggestions again"</button>
      }
    </div>
  }
}
