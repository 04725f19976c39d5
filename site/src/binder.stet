// The class sheets that are saved in this browser, one for each set of data.
import codec
import json
import sha256
import storage
import ./dataset { Dataset }
import ./lineup { Lineup }

live saved = storage.records<Lineup>("sheets")

// Until this is false, a sheet that's been saved looks like one that was never made.
pub live is_loading = @saved.is_loading

// Data has no id, and is told apart by all that's in it. Changing this would lose the saved sheets.
pub fn key_of(dataset: Dataset) -> Text { codec.hex(sha256.sha256(json.encode(dataset))) }

pub fn lineup_at(key: Str) -> Lineup? { @saved.all.get(key) }
pub fn save(key: Str, take lineup: Lineup) { @saved.set(key, lineup) }
pub fn forget(dataset: Dataset) { @saved.remove(key_of(dataset)) }
