// The data that there is to choose from, and which of it was chosen last.
import storage
import ./dataset { Dataset }
import ./samples { samples }

live pasted = storage.slot("pasted", List<Dataset>())
live chosen = storage.slot<Dataset?>("chosen", none)

pub live datasets = samples + @pasted.value.filter(dataset => dataset.cloud() is not none)

pub fn last_chosen() -> Dataset {
  @datasets.first_where(dataset => dataset == @chosen.value) else samples[0]
}

pub fn choose(dataset: Dataset) {
  if not @datasets.has(dataset) { @pasted.change(all => all.push(dataset)) }
  @chosen.set(dataset)
}

pub fn forget(dataset: Dataset) { @pasted.change(all => all.retain(other => other != dataset)) }
