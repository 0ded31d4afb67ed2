// Writes straight to the browser's storage. The register's slots only read, since a slot would show
// a change that it had failed to save, and save it with the next.
import json { Json }

// Returns whether it was saved.
pub fn write<T: Json>(key: Str, value: T) -> Bool { Storage.set(:unsent, key, json.encode(value)) }

// Keeps a text that couldn't be read, for someone to mend by hand. Returns whether it was kept.
pub fn set_aside(key: Str) -> Bool {
  Storage.set(:unsent, "{key}.unread", Storage.get(:unsent, key))
}
