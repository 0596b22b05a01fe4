import icons { Icon }
import widgets/dialog
import widgets/tabs
import widgets/toasts
import ./advice
import ./census { Census }
import ./desk
import ./identify { Identify }
import ./inquiry
import ./logbook
import ./place_form
import ./register { Register }
import ./search
import ./unreadable { Unreadable }

// The page searches and advises only through `inquiry`, which goes by what a census has found.
claim never uses search.search except [inquiry.candidates_for, inquiry.doubts_about]
claim never uses search.stems_of_any_diameter except [inquiry.doubts_about]
claim never uses search.found_stems_that_fit except [inquiry.doubts_about]
claim never uses advice.advise except [inquiry.advice_for]

// A trunk that practice set never goes in the worker's records.
claim before logbook.record(entry) { entry.practice_round is none }

// Records that can't be read are given up only if the worker agrees.
claim before logbook.give_up_unreadable() { dialog.confirm returned true }

// Measurements are erased only if the worker agrees, or by Undo, which gives their sheet back.
claim before register.erase(entry) { entry.diameter is none or dialog.confirm returned true }
claim never uses logbook.take_back except [register.erase, desk.undo]

// Only "Place it" moves a saved place.
claim never uses Census.place except [logbook.place]
claim never uses logbook.place except [place_form.PlaceForm]

// Only these write to storage, and a test has the first three meet a census that can't be read.
claim never uses Storage.set except [
  logbook.record,
  logbook.place,
  logbook.take_back,
  logbook.give_up_unreadable,
  desk.save_visit,
]

table Screen | label: Str {
  identify   | "Identify a trunk"
  register   | "Register"
}

view Page() {
  var screen = Screen.identify

  <div class="app">
    <header class="masthead">
      <hgroup>
        <h1><Icon name={icons.trees}/>"Which Tree Is This"</h1>
        <p>"Give a tree its lost number back, from its girth and its neighbors."</p>
      </hgroup>
      <tabs.Tabs
        id="screens"
        aria-label="Screens"
        items={Screen.all}
        selected={@screen}
        on.select={@screen = value}
      >
        view label(choice) { {choice.label} }
      </tabs.Tabs>
    </header>
    <main>
      <tabs.Panel id="screens">
        if logbook.is_unreadable { <Unreadable/> }
        match @screen {
          // Practice doesn't need the worker's records.
          :identify if desk.is_practicing or not logbook.is_unreadable => <Identify/>
          :identify => <desk.Modes/>
          :register if logbook.is_unreadable => {}
          :register => <Register tolerances={desk.tolerances}/>
        }
      </tabs.Panel>
    </main>
    <dialog.ConfirmDialog/>
    <toasts.ToastList/>
  </div>
}
