// Choosing, pasting and forgetting data.
import icons { Icon }
import storage
import widgets/dialog
import ./dataset { Dataset, entries_for }
import ./library
import ./numbers { NumbersButton }
import ./pasting { read_pairs }
import ./samples { samples }
import ./studio

var is_pasting = false

// The draft outlasts the dialog and a reload, so that an accident loses nothing. It has no notice,
// since one that's too large to keep is already reported as too large to plot.
live kept_draft = storage.slot("draft", "", area: :session, shows_notice: false)
var draft = @kept_draft.value

task keep_draft {
  restart on @draft

  if @draft != @kept_draft.value { @kept_draft.set(@draft) }
}

type Reading = blank | usable(Dataset) | unusable(message: Text)

live reading = read_draft(@draft)

fn read_draft(text: Str) -> Reading {
  if text.is_blank() { return :blank }
  dataset = read_pairs(text) catch problem { return :unusable(problem.message()) }
  :usable(dataset)
}

pub fn take_paste(event: TextEvent) {
  // The dialog's field is about to take the focus, and the browser would paste there too.
  event.prevent_default()

  // The field does this to whatever is pasted into it.
  open_with(event.text.replace("\r\n", "\n").replace("\r", "\n"))
}

action open_with(text: Text) {
  skip if running

  if text.is_blank() { return }
  if not @draft.is_blank() and @draft != text {
    may_replace = await dialog.confirm(
      "Replace the pairs that you haven’t plotted?",
      detail: "If you keep them, they’re under Paste your own.",
      accept: "Replace",
      decline: "Keep them",
      is_destructive: true,
    )
    if not may_replace { return }
  }

  @draft = text
  @is_pasting = true
}

fn plot_draft() {
  :usable(dataset) = @reading else return
  studio.open(dataset)
  @is_pasting = false
  @draft = ""
}

// What's on the plot stays in the list, even if it couldn't be saved or another tab forgot it.
live choices = if library.datasets.has(studio.dataset) {
  library.datasets
} else {
  library.datasets + [studio.dataset]
}

live choice: Int = @choices.find(studio.dataset) else panic("it's one of the choices")

action forget(dataset: Dataset) {
  skip if running

  question = "Forget “{dataset.title()}”?"
  detail = "Its pictures will be deleted too."
  if await dialog.confirm(question, detail: detail, accept: "Forget", is_destructive: true) {
    studio.forget(dataset)
  }
}

pub view DataStep() {
  <section class="step data-step">
    <header>
      <h2>"Start with data"</h2>
      if not samples.has(studio.dataset) {
        <button
          class="ghost icon"
          aria-label="Forget this data"
          data-tip="Forget this data"
          on.click={forget(studio.dataset)}
        >
          <Icon name={icons.trash_2}/>
        </button>
      }
    </header>
    // The page takes a select for a text field, and leaves it its pastes.
    <select
      aria-label="Data"
      value={@choice}
      on.change={studio.open(@choices[value])}
      on.paste={take_paste(event)}
    >
      for index, entry in entries_for(@choices) key index {
        <option value={index}>{entry}</option>
      }
    </select>
    <div class="pair">
      <button on.click={@is_pasting = true}>
        <Icon name={icons.clipboard_paste}/>"Paste your own"
      </button>
      <NumbersButton/>
    </div>
    if @is_pasting { <PasteDialog/> }
  </section>
}

view PasteDialog() {
  <dialog.Dialog aria-label="Paste pairs of numbers" on.close={@is_pasting = false}>
    <form on.submit={plot_draft()}>
      <h2>"Paste pairs of numbers"</h2>
      <p class="muted">
        "Copy two columns from a spreadsheet, or type a pair on each line. A first line of words names the axes. Nothing leaves this browser."
      </p>
      <textarea
        class="pairs"
        aria-label="Pairs"
        autofocus
        spellcheck="false"
        placeholder="Height, Weight\n162, 58.5\n175, 71\n181, 69.2"
        value={edit @draft}
      ></textarea>
      <p role="status" class="reading" class.danger={@reading is :unusable(_)}>
        match @reading {
          :blank => "Pictures come out best with a hundred pairs or more."
          :usable(dataset) => "Found {dataset.dots.size.with_commas()} pairs: {dataset.title()}."
          :unusable(message) => "{message}"
        }
      </p>
      <footer>
        <button type="button" on.click={@is_pasting = false}>"Cancel"</button>
        <button class="primary" disabled={@reading is not :usable(_)}>"Plot them"</button>
      </footer>
    </form>
  </dialog.Dialog>
}
