// The trunk that's being worked on, and all that can be done with it.
import json { Json }
import storage
import widgets/dialog
import widgets/toasts
import ./advice { Target }
import ./census { Entry, Finding }
import ./fit { Tolerances }
import ./logbook
import ./plot { Tag }
import ./search { Candidate }
import ./sheet { Sheet }
import ./sheet_form { SheetForm, TolerancesForm }
import ./woods { Standing }

// The work on one trunk. Only a practice trunk has a `round`.
data Job { entries: Sheet = Sheet {}, last_entry: Entry? = none, round: Size? = none }

// One job is the practice trunk, and the other is the worker's own.
data Visit { job: Job = Job {}, set_aside: Job = Job {}, tolerances: Tolerances = Tolerances {} }

Job is Json
Visit is Json

// A phone may reload the page while it's in a pocket. Each tab has a visit of its own.
live saved = storage.slot("visit", Visit {}, area: :tab)

var visit = @saved.found else Visit { job: practice_job(0) }
pub var skipped: List<Target> = []

task save_visit {
  restart on @visit

  @saved.set(@visit)
}

pub live entries = @visit.job.entries
pub live tolerances = @visit.tolerances

// An entry may have been taken back since, in the register or in another tab.
pub live recorded: Entry? =
  logbook.current.entries.first_where(entry => entry == @visit.job.last_entry)

// A practice trunk may also be recorded after it's set, on the worker's own sheet or in another
// tab.
pub live is_in_census =
  @recorded is not none or (@round is some(round) and woods.is_in_census(round, logbook.current))

// Nothing is searched for once the trunk has been recorded.
pub live reading = if @is_in_census { none } else { @visit.job.entries.reading() }

pub live candidates: List<Candidate> = match @reading {
  some(reading) => logbook.current.candidates_for(reading.trunk, @tolerances)
  none => []
}

pub live suggested = logbook.current.advice_for(@candidates, @tolerances, @skipped)

live round = @visit.job.round
pub live subject = @round.map(number => woods.subject_of(number))
pub live surroundings: List<Standing> = @subject?.surroundings(logbook.found) else []

pub live suggested_tree: Standing? = match @suggested {
  some(suggested) => woods.find(suggested.target, @surroundings, @entries)
  none => none
}

fn practice_job(from: Int) -> Job {
  next = woods.playable_round(from, logbook.current)
  Job { entries: woods.subject_of(next).first_sheet(), round: next }
}

// In practice the page runs the tape. Otherwise it gets a line ready for the worker's reading.
pub fn follow(target: Target) {
  if @subject is none {
    position = @visit.job.entries.line_for(target) else return
    Window.focus("distance-{position}")
  } else if woods.find(target, @surroundings, @entries) is some(tree) {
    tape(tree)
  } else {
    toasts.show("There's no such tree in sight, so here's another suggestion.")
    skip(target)
  }
}

pub fn tape(tree: Standing) {
  measured = @subject?.tape_to(tree) else return
  if @is_in_census or @entries.line_of(tree.today.tag) is not none { return }
  if not @visit.job.entries.write_down(measured) { toasts.show("The sheet is full.") }
}

pub fn skip(target: Target) { @skipped.push(target) }
pub fn forget_skipped() { @skipped = [] }

pub fn record(tag: Tag, finding: Finding) {
  trunk = @reading?.trunk else return
  entry = Entry { ..Entry.for_trunk(trunk, tag, finding), practice_round: @round }
  match logbook.record(entry) {
    :saved => {
      @visit.job.last_entry = entry
      Window.focus("outcome")
    }
    :refused => toasts.show("{tag} has just been recorded for another trunk.", kind: :warning)
    :not_saved => {}
  }
}

pub fn record_new_tree() {
  match logbook.current.next_new_tag() {
    some(tag) => record(tag, :new_tree)
    none => toasts.show("There are no new tags left.", kind: :error)
  }
}

pub fn undo(entry: Entry) {
  if logbook.take_back(entry) == :saved { @visit.job.last_entry = none }
}

pub fn start_next_trunk() {
  @skipped = []
  if @round is some(round) {
    @visit.job = practice_job(round + 1)
  } else {
    @visit.job = Job {}
    Window.focus("diameter")
  }
}

fn set_practicing(wanted: Bool) {
  if wanted == (@round is not none) { return }
  @visit = Visit { ..@visit, job: @visit.set_aside, set_aside: @visit.job }
  @skipped = []
}

action clear_sheet() {
  skip if running

  if await dialog.confirm("Clear this sheet?", accept: "Clear it", is_destructive: true) {
    start_next_trunk()
  }
}

pub view Modes() {
  <div class="modes row">
    <div class="segmented">
      <button aria-pressed={@round is not none} on.click={set_practicing(true)}>"Practice"</button>
      <button aria-pressed={@round is none} on.click={set_practicing(false)}>"My own trunk"</button>
    </div>
    if @round is none and @recorded is none and @entries != Sheet {} {
      <button class="ghost small end" on.click={clear_sheet()}>"Clear"</button>
    }
  </div>
}

// This view is here because only a var's own file can tie fields to it.
pub view FieldSheet() {
  <fieldset class="sheet panel" aria-label="Field sheet" disabled={@is_in_census}>
    <SheetForm entries={edit @visit.job.entries}/>
    <TolerancesForm tolerances={edit @visit.tolerances}/>
  </fieldset>
}
