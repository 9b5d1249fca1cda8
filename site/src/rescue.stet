// Saved plans that can't be read, which are set aside until the team discards them.
import json
import storage
import ./rules/plan { Plan }

// `saved` is the slot that keeps the plan under `plan_key`.
pub helper set_aside(saved: storage.slot<Plan>, plan_key: Str) {
  // The exact text of each.
  pub var texts = texts_under(plan_key)

  live other_tabs = storage.watch(plan_key, on.outside_change: look_again())

  // Call this after each save, which may find a text that this tab hadn't heard of.
  pub fn look_again() { @texts = texts_under(plan_key) }

  // This goes by the text and not its key, under which another tab may have saved a good plan
  // since.
  pub fn discard(unwanted: Str) {
    shown = copy saved.value
    for (key, text) in unread_under(plan_key) {
      if text != unwanted { continue }
      _ = Storage.set(:local, key, none)

      // An empty slot would go back to the example, so the plan on show takes the text's place.
      if key == plan_key {
        saved.read_again()
        saved.set(shown)
      }
    }

    look_again()
  }
}

// Each text that can't be read, after its key. It stays under the plan's own key until the next
// save. The slot then copies it to that key and ".unread", with a number after that if it's taken.
fn unread_under(plan_key: Str) -> List<(Text, Text)> {
  var found = List<(Text, Text)>()
  for key in Storage.keys(:local) {
    text = Storage.get(:local, key) else continue
    is_in_slot = key == plan_key and json.try_decode<Plan>(text) is none
    if is_in_slot or key.starts_with("{plan_key}.unread") { found.push((key, text)) }
  }

  found
}

fn texts_under(plan_key: Str) -> Set<Text> { Set.of(unread_under(plan_key).map(found => found.1)) }
