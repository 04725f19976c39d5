// The data that there is to choose from, and which of it was chosen last.
import json
import storage
import ./album
import ./binder
import ./cloud { are_alike }
import ./dataset { Dataset }
import ./samples { samples }

live pasted = storage.slot("pasted", List<Dataset>(), from_text: readable_datasets)
live chosen = storage.slot<Dataset?>("chosen", none)

pub live datasets = samples + @pasted.value.filter(dataset => dataset.cloud() is not none)

// Going through `decode_saved` is what makes Stet check changes to the saved type.
fn readable_datasets(text: Str) -> List<Dataset>? {
  json.decode_saved<List<Dataset>>(text) catch _ { salvage(text) }
}

// Reads each set by itself, so that one that's been damaged doesn't take the others with it.
fn salvage(text: Str) -> List<Dataset>? {
  saved = json.parse(text) catch _ { return none }
  var readable = List<Dataset>()
  for item in try saved.root().as_list() {
    if json.try_decode<Dataset>(item.json()) is some(dataset) { readable.push(dataset) }
  }

  readable
}

pub fn last_chosen() -> Dataset {
  @datasets.first_where(dataset => dataset == @chosen.value) else samples[0]
}

// Saves it, unless that's been done. After a save has failed, it may be listed and not saved.
pub fn keep(dataset: Dataset) {
  if samples.has(dataset) or (@datasets.has(dataset) and not @pasted.has_failed) { return }
  @pasted.change(all => if not all.has(dataset) { all.push(dataset) })
}

pub fn choose(take dataset: Dataset) {
  keep(dataset)
  @chosen.set(dataset)
}

// Its class sheet goes too. So do its pictures, unless other data has the same figures and so
// shares its gallery.
pub fn forget(dataset: Dataset) {
  @pasted.change(all => all.retain(other => other != dataset))
  binder.forget(dataset)
  original = dataset.cloud() else return
  if @datasets.any(other => other.cloud() is some(twin) and are_alike(twin, original)) { return }
  for picture in album.pictures_of(original) { album.remove(picture) }
}
