// The list of data, from which a set is chosen or forgotten.
import icons { Icon }
import widgets/dialog
import ./dataset { Dataset, entries_for }
import ./draft { PasteDialog }
import ./library
import ./numbers { NumbersButton }
import ./samples { samples }
import ./studio

// What's on the plot stays in the list, even if it couldn't be saved or another tab forgot it.
live choices = if library.datasets.has(studio.dataset) {
  library.datasets
} else {
  library.datasets + [studio.dataset]
}

live choice: Int = @choices.find(studio.dataset) else panic("it's one of the choices")

action forget(dataset: Dataset) {
  skip if running

  question = "Forget “{dataset.title()}”?"
  detail = "Its pictures will be deleted too."
  if await dialog.confirm(question, detail: detail, accept: "Forget", is_destructive: true) {
    studio.forget(dataset)
  }
}

pub view DataStep() {
  <section class="step data-step">
    <header>
      <h2>"Start with data"</h2>
      if not samples.has(studio.dataset) {
        <button
          class="ghost icon"
          aria-label="Forget this data"
          data-tip="Forget this data"
          on.click={forget(studio.dataset)}
        >
          <Icon name={icons.trash_2}/>
        </button>
      }
    </header>
    // The page takes a select for a text field, and leaves it its pastes.
    <select
      aria-label="Data"
      value={@choice}
      on.change={studio.open(@choices[value])}
      on.paste={draft.take_paste(event)}
    >
      for index, entry in entries_for(@choices) key index {
        <option value={index}>{entry}</option>
      }
    </select>
    <div class="pair">
      <button on.click={draft.open()}>
        <Icon name={icons.clipboard_paste}/>"Paste your own"
      </button>
      <NumbersButton/>
    </div>
    <PasteDialog/>
  </section>
}
