// The tunes' backups in the browser's storage.
import json
import ./backups { Backup }

pub const prefix = "tune/"

fn keys() -> List<Text> { Storage.keys(:local).filter(key => key.starts_with(prefix)) }

pub fn read() -> List<Backup> {
  keys().filter_map(key => json.try_decode<Backup>(try Storage.get(:local, key)))
}

// If there's no room for one, the shelf still has the change, and outranks the backup before it.
pub fn write(backups: [Backup]) {
  for backup in backups {
    _ = Storage.set(:local, prefix + backup.id, json.encode(backup))
  }
}

pub fn clear() {
  for key in keys() { _ = Storage.set(:local, key, none) }
}
