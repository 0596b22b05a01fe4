// Keeps the census in the browser, and the same in every tab. A change counts only once it's been
// saved, so the page never shows a record that a reload would lose.
import json
import storage
import widgets/toasts
import ./census { Census }
import ./entry { Entry }
import ./fit { Tolerances }
import ./fresh_tapes { FreshTapes }

const key = "census"

pub type Answer = saved | refused | not_saved

live saved = storage.slot(key, Census(), area: :unsent, shows_notice: false)

pub live current = @saved.value
pub live found = @current.found()
pub live is_unreadable = @saved.is_unreadable

// It's refused if that tree was already found, perhaps a moment ago in another tab.
pub fn record(entry: Entry) -> Answer {
  if not can_be_read() { return report_unreadable() }
  if not start_saving() { return report_not_saved() }
  before = @saved.change(it => {
    earlier = copy it
    if it.record(entry) { some(earlier) } else { none }
  })

  keep_if_saved(before else return :refused)
}

// It's refused if that record has been taken back.
pub fn place(entry: Entry, fresh: FreshTapes, tolerances: Tolerances) -> Answer {
  if not can_be_read() { return report_unreadable() }
  before = @saved.change(it => {
    earlier = copy it
    if it.place(entry, fresh, tolerances) { some(earlier) } else { none }
  })

  keep_if_saved(before else return :refused)
}

pub fn take_back(entry: Entry) -> Answer {
  if not can_be_read() { return report_unreadable() }
  before = @saved.change(it => {
    earlier = copy it
    it.take_back(entry)
    earlier
  })

  keep_if_saved(before)
}

pub fn stored_text() -> Text { Storage.get(:unsent, key) else "" }

// Replaces a census that can't be read by the last one that this tab could, or else an empty one.
// It keeps a copy if there's room.
pub fn give_up_unreadable() {
  if can_be_read() { return }
  damaged = stored_text()
  _ = Storage.set(:unsent, "{key}.unread", damaged)
  if not Storage.set_if_unchanged(:unsent, key, damaged, json.encode(@current)) {
    _ = report_not_saved()
  }
}

// A slot saves over text that it can't read, and this tab may not have heard of the damage yet.
fn can_be_read() -> Bool {
  @saved.read_again()
  not @is_unreadable
}

// A slot holds on to a change that it couldn't save, and stops hearing other tabs until it matches
// what's stored again.
fn keep_if_saved(before: Census) -> Answer {
  if not @saved.has_failed { return :saved }
  @saved.change(it => it = copy before)
  report_not_saved()
}

// Stores an empty census if there's none yet, so that a change that fails has one to go back to.
fn start_saving() -> Bool {
  _ = Storage.set_if_unchanged(:unsent, key, none, json.encode(Census()))
  Storage.get(:unsent, key) is not none
}

fn report_not_saved() -> Answer {
  toasts.show(
    "That couldn't be saved, so the census hasn't changed. Free some of this browser's storage, or reload, and try again.",
    kind: :error,
  )
  :not_saved
}

fn report_unreadable() -> Answer {
  toasts.show("That wasn't saved, since your records can't be read.", kind: :error)
  :not_saved
}
