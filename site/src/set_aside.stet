// The saved projects that the page couldn't read. Each is known by its text and not by its key,
// since it may be under several keys, and another tab may put something else under one of them.
import json
import storage
import ./project { Project }
import ./studio { project_key }

// Before the slot saves over a text that it can't read, it copies that to "project.unread", or if
// that's taken to "project.unread.2", and so on.
const first_key = "{project_key}.unread"

pub var texts: List<Text> = []

live other_tabs = storage.watch(project_key, on.outside_change: look_again())

// Any save can set a text aside.
task follow_saves {
  restart on studio.last_step, studio.is_unreadable

  look_again()
}

pub fn discard(text: Str) {
  if still_in_slot() == text { studio.empty_slot() }
  for it in copies() {
    if it.text == text { _ = Storage.set(:unsent, it.storage_key, none) }
  }

  look_again()
}

fn look_again() {
  var found = Set.of(copies().map(it => it.text))
  if still_in_slot() is some(text) and not found.has(text) {
    keep_copy(text)
    found.add(text)
  }

  @texts = found.keys()
}

// Waiting for the slot's own copy would lose the text if it were damaged again before a change. If
// there's no room for a copy, the slot won't save over the text, and it's offered from there.
fn keep_copy(text: Str) {
  next_key = if copies().last() is some(last) { "{first_key}.{last.number + 1}" } else { first_key }
  _ = Storage.set_if_unchanged(:unsent, next_key, none, text)
}

fn still_in_slot() -> Text? {
  if not studio.is_unreadable { return none }

  // Another tab may have saved since this one last heard.
  text = try Storage.get(:unsent, project_key)
  if json.try_decode<Project>(text) is none { text } else { none }
}

data KeptCopy { storage_key: Text, number: Int, text: Text }

fn copies() -> List<KeptCopy> {
  Storage.keys(:unsent).filter_map(copy_under).sorted_by(it => it.number)
}

fn copy_under(storage_key: Str) -> KeptCopy? {
  ending = try storage_key.strip_prefix(first_key)
  number = if ending.is_empty() { 1 } else { try (try ending.strip_prefix(".")).to_int() }
  KeptCopy { storage_key, number, text: try Storage.get(:unsent, storage_key) }
}
