// Stands in for the worker's own trunk and the register while the saved census can't be read, since
// without it the page would offer trees that have been recorded.
import browser
import widgets/dialog
import ./logbook

action ask_to_carry_on() {
  skip if running

  question = "Carry on without these records? Their trees and new tags may be offered again."
  if await dialog.confirm(question, accept: "Carry on", is_destructive: true) {
    logbook.give_up_unreadable()
  }
}

pub view Unreadable() {
  <section class="unreadable panel" role="alert">
    <h2>"Your saved records can't be read"</h2>
    <p>
      "They're damaged, or a newer version of this page wrote them. The page can't tell which trees "
      "have been found, so for now it offers none, except in practice."
    </p>
    <p>
      "Reload in case there's a newer version. Otherwise download what's left, carry on, and mark "
      "the trees that it lists as found in the register."
    </p>
    <div class="row">
      <button
        class="primary"
        on.click={Files.download(File([logbook.stored_text()], "unreadable-census.txt"))}
      >
        "Download what's left"
      </button>
      <button on.click={ask_to_carry_on()}>"Carry on without them"</button>
    </div>
  </section>
}
