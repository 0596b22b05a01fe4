// Keeps the census in the browser, and the same in every tab.
import storage
import ./census { Census, Entry }

live saved = storage.slot("census", Census(), area: :unsent)

pub live current = @saved.value
pub live found = @current.found()

// Returns false if that tree was already found, perhaps a moment ago in another tab.
pub fn record(entry: Entry) -> Bool { @saved.change(it => it.record(entry)) }

pub fn take_back(entry: Entry) { @saved.change(it => it.take_back(entry)) }
