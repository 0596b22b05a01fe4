// The trunk that's being worked on, and all that can be done with it.
import json { Json }
import storage
import widgets/dialog
import widgets/toasts
import ./advice { Advice, Target }
import ./census { Census }
import ./doubts { Offer }
import ./entry { Entry, Finding }
import ./fit { Tolerances }
import ./inquiry
import ./logbook { Answer }
import ./placing { Placing }
import ./plot { Tag }
import ./search { Candidate }
import ./sheet { Sheet }
import ./sheet_form { SheetForm, TolerancesForm }
import ./woods { Standing }

// The work on one trunk. Only a practice trunk has a `round`.
data Job { sheet: Sheet = Sheet {}, last_entry: Entry? = none, round: Size? = none }

// One job is the practice trunk, and the other is the worker's own. `job` is the one in hand.
data Visit {
  job: Job = Job {},
  idle_job: Job = Job {},
  tolerances: Tolerances = Tolerances {},
  // Practice has a census of its own. The logbook has the real one.
  practice: Census = Census(),
}

// Tabs have saved these fields under their first names.
Job is Json { sheet as "entries" }
Visit is Json { idle_job as "set_aside" }

// A phone may reload the page while it's in a pocket. Each tab has a visit of its own.
live saved = storage.slot("visit", Visit {}, area: :tab)

var visit = @saved.found else Visit { job: practice_job(0, Census()) }
pub var skipped: List<Target> = []

task save_visit {
  restart on @visit

  @saved.set(@visit)
}

pub live sheet = @visit.job.sheet
pub live tolerances = @visit.tolerances

pub live is_practicing = @round is not none

// The census that's being worked in.
pub live so_far: Census = if @is_practicing { @visit.practice } else { logbook.current }
pub live found = @so_far.found()
pub live mapped = @so_far.mapped()

// An entry may have been taken back since, in the register or in another tab.
pub live recorded: Entry? = match @visit.job.last_entry {
  some(made) => @so_far.entries.first_where(entry => entry.was_made_as(made))
  none => none
}

// Nothing is searched for once the trunk has been recorded.
pub live reading = if @recorded is not none { none } else { @visit.job.sheet.reading(@so_far) }

pub live candidates: List<Candidate> = match @reading {
  some(reading) => inquiry.candidates_for(@so_far, reading.trunk, @tolerances)
  none => []
}

// Where the trunk stands is worked out only when no candidate fits.
pub live whereabouts: Placing? = match @reading {
  some(reading) if @candidates.is_empty() => placing.locate(reading.trunk.neighbors, @tolerances)
  else => none
}

pub live suggested: Advice? = match @reading {
  some(reading) => inquiry.advice_for(@so_far, reading.trunk, @candidates, @tolerances, @skipped)
  none => none
}

live round = @visit.job.round
pub live subject = @round.map(number => woods.subject_of(number))
live new_trees = @round.map(number => woods.new_trees_beside(number, @visit.practice)) else []
pub live surroundings: List<Standing> = @subject?.surroundings(@found, @new_trees) else []

pub live suggested_tree: Standing? = match @suggested {
  some(suggested) => woods.find(suggested.target, @surroundings, @sheet, @so_far)
  none => none
}

fn practice_job(from: Int, practice: Census) -> Job {
  next = woods.playable_round(from, practice)
  Job { sheet: woods.subject_of(next).first_sheet(), round: next }
}

// In practice the page runs the tape. Otherwise it gets a line ready for the worker's reading.
pub fn follow(target: Target) {
  if @subject is none {
    position = @visit.job.sheet.line_for(target) else return
    Window.focus("distance-{position}")
  } else if woods.find(target, @surroundings, @sheet, @so_far) is some(tree) {
    tape(tree)
  } else {
    toasts.show("There's no such tree in sight, so here's another suggestion.")
    skip(target)
  }
}

pub fn tape(tree: Standing) {
  measured = @subject?.tape_to(tree) else return
  if @recorded is not none or @sheet.line_of(tree.today.tag, @so_far) is not none { return }
  if not @visit.job.sheet.write_down(measured) { toasts.show("The sheet is full.") }
}

pub fn skip(target: Target) { @skipped.push(target) }
pub fn forget_skipped() { @skipped = [] }

pub fn record(tag: Tag, finding: Finding) {
  finish_with(Entry.for_trunk(@reading else return, tag, finding, @tolerances))
}

pub fn record_anyway(offer: Offer) {
  finish_with(Entry.for_offer(@reading else return, offer, @tolerances))
}

fn finish_with(made: Entry) {
  entry = Entry { ..made, practice_round: @round }
  match add_to_census(entry) {
    :saved => {
      @visit.job.last_entry = entry
      Window.focus("outcome")
    }
    :refused => toasts.show("{entry.tag} has just been recorded for another trunk.", kind: :warning)
    :not_saved => {}
  }
}

// A practice record counts even if the visit can't be saved.
fn add_to_census(entry: Entry) -> Answer {
  if entry.practice_round is none { return logbook.record(entry) }
  if @visit.practice.record(entry) { :saved } else { :refused }
}

pub fn record_new_tree() {
  match @so_far.next_new_tag() {
    some(tag) => record(tag, :new_tree)
    none => toasts.show("There are no new tags left.", kind: :error)
  }
}

pub fn undo(entry: Entry) {
  if @is_practicing {
    @visit.practice.take_back(entry)
  } else if logbook.take_back(entry) != :saved {
    return
  }

  @visit.job.last_entry = none
}

pub fn start_next_trunk() {
  @skipped = []
  if @round is some(round) {
    @visit.job = practice_job(round + 1, @visit.practice)
  } else {
    @visit.job = Job {}
    Window.focus("diameter")
  }
}

fn set_practicing(wanted: Bool) {
  if wanted == @is_practicing { return }
  @visit = Visit { ..@visit, job: @visit.idle_job, idle_job: @visit.job }
  @skipped = []
}

action clear_sheet() {
  skip if running

  if await dialog.confirm("Clear this sheet?", accept: "Clear it", is_destructive: true) {
    start_next_trunk()
  }
}

pub view Modes() {
  <div class="modes row">
    <div class="segmented">
      <button aria-pressed={@round is not none} on.click={set_practicing(true)}>"Practice"</button>
      <button aria-pressed={@round is none} on.click={set_practicing(false)}>"My own trunk"</button>
    </div>
    if @round is none and @recorded is none and @sheet != Sheet {} and not logbook.is_unreadable {
      <button class="ghost small end" on.click={clear_sheet()}>"Clear"</button>
    }
  </div>
}

// This view is here because only a var's own file can tie fields to it.
pub view FieldSheet() {
  <fieldset class="sheet panel" aria-label="Field sheet" disabled={@recorded is not none}>
    <SheetForm sheet={edit @visit.job.sheet} so_far={@so_far}/>
    <TolerancesForm tolerances={edit @visit.tolerances}/>
  </fieldset>
}
