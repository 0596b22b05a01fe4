// The screen on which a trunk is identified.
import ./advice_card { AdviceCard }
import ./desk
import ./findings { CandidateList, Verdict }
import ./no_match { NoMatch }
import ./outcome { Outcome }
import ./plot { Tag }
import ./plot_map { PlotMap }
import ./scene { Scene }

pub view Identify() {
  var spotlight: Tag? = none

  // A candidate is picked out for one trunk only. A new one has another subject or a blank sheet.
  task forget_spotlight {
    restart on desk.subject, desk.reading is none

    @spotlight = none
  }

  <div class="identify">
    <div class="entry"><desk.Modes/><desk.FieldSheet/></div>
    <div class="pictures">
      <Practice/>
      <PlotMap
        so_far={desk.so_far}
        found={desk.found}
        reading={desk.reading}
        candidates={desk.candidates}
        suggested={desk.suggested}
        place={desk.whereabouts?.place()}
        tape_error={desk.tolerances.tape}
        spotlight={edit @spotlight}
      />
      if desk.reading is some(reading) {
        <section class="shortlist" aria-label="Candidates">
          <CandidateList
            reading={reading}
            candidates={desk.candidates}
            mapped={desk.mapped}
            tape_error={desk.tolerances.tape}
            spotlight={edit @spotlight}
            on.record={desk.record(value, :retagged)}
          />
        </section>
      }
    </div>
    <section class="findings" aria-label="Findings">
      <Findings/>
    </section>
  </div>
}

view Practice() {
  subject = desk.subject else return

  <Scene
    key="{subject.at.x} {subject.at.y}"
    subject={subject}
    trees={desk.surroundings}
    sheet={desk.sheet}
    so_far={desk.so_far}
    next={desk.suggested_tree}
    new_tag={desk.recorded?.tag}
    on.tape={desk.tape(value)}
    on.leave={desk.start_next_trunk()}
  />
}

view Findings() {
  if desk.recorded is some(entry) {
    <Outcome
      entry={entry}
      so_far={desk.so_far}
      subject={desk.subject}
      on.next={desk.start_next_trunk()}
      on.undo={desk.undo(entry)}
    />
  } else if desk.reading is some(reading) {
    <Verdict
      reading={reading}
      candidates={desk.candidates}
      on.record={desk.record(value, :retagged)}
    />
    if desk.whereabouts is some(whereabouts) {
      <NoMatch
        reading={reading}
        whereabouts={whereabouts}
        so_far={desk.so_far}
        tolerances={desk.tolerances}
        on.record={desk.record_new_tree()}
        on.record_anyway={desk.record_anyway(value)}
      />
    } else {
      <NextStep/>
    }
  } else {
    <div class="verdict">
      <h2>"Start with the diameter"</h2>
      <p>"Measure the trunk at breast height, and the search will begin."</p>
    </div>
  }
}

view NextStep() {
  if desk.suggested is some(suggested) and desk.sheet.has_room_for(suggested.target) {
    <AdviceCard
      suggested={suggested}
      so_far={desk.so_far}
      candidate_count={desk.candidates.size}
      on.follow={desk.follow(suggested.target)}
      on.skip={desk.skip(suggested.target)}
    />
  } else if desk.sheet.is_full() {
    <p class="panel">"The sheet is full. Remove a neighbor to make room for another."</p>
  } else {
    <div class="panel">
      <p>"There's no other neighbor to suggest close by. Try a tagged tree that's farther off."</p>
      if not desk.skipped.is_empty() {
        <button on.click={desk.forget_skipped()}>"Start the suggestions again"</button>
      }
    </div>
  }
}
