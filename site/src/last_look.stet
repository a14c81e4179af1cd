// The version of each trip that a coordinator last looked at. A screen's vars start over after a
// link, Back or a reload, so this is kept in the browser, until they decide the trip or sign out.
import ../../src/trip { Version }

pub fn recall(id: Str) -> Version? {
  stored = try Storage.get(:local, key_for(id))
  Version { id, revision: try stored.to_int() }
}

// If the browser won't store it, an edit is still noticed for as long as the screen stays open.
pub fn remember(version: Version) {
  _ = Storage.set(:local, key_for(version.id), "{version.revision}")
}

pub fn forget(id: Str) { _ = Storage.set(:local, key_for(id), none) }

fn key_for(id: Str) -> Text { "looked at {id}" }
