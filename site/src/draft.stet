// The pairs that have been pasted or typed but not plotted yet, and the dialog that holds them.
import storage
import widgets/dialog
import ./dataset { Dataset }
import ./pasting { read_pairs }
import ./studio

var is_open = false

// The draft outlasts the dialog and a reload, so that an accident loses nothing. It has no notice,
// since one that's too large to keep is already reported as too large to plot.
live kept_draft = storage.slot("draft", "", area: :session, shows_notice: false)
var draft = @kept_draft.value

task keep_draft {
  restart on @draft

  if @draft != @kept_draft.value { @kept_draft.set(@draft) }
}

type Reading = blank | usable(Dataset) | unusable(message: Text)

live reading = read_draft(@draft)

fn read_draft(text: Str) -> Reading {
  if text.is_blank() { return :blank }
  dataset = read_pairs(text) catch problem { return :unusable(problem.message()) }
  :usable(dataset)
}

pub fn open() { @is_open = true }

// Takes what was pasted onto the page, outside any field.
pub fn take_paste(event: TextEvent) {
  // The dialog's field is about to take the focus, and the browser would paste there too.
  event.prevent_default()

  // The field does this to whatever is pasted into it.
  open_with(event.text.replace("\r\n", "\n").replace("\r", "\n"))
}

action open_with(text: Text) {
  skip if running

  if text.is_blank() { return }
  if not @draft.is_blank() and @draft != text {
    may_replace = await dialog.confirm(
      "Replace the pairs that you haven’t plotted?",
      detail: "If you keep them, they’re under Paste your own.",
      accept: "Replace",
      decline: "Keep them",
      is_destructive: true,
    )
    if not may_replace { return }
  }

  @draft = text
  @is_open = true
}

fn plot_draft() {
  :usable(dataset) = @reading else return
  studio.open(dataset)
  @is_open = false
  @draft = ""
}

pub view PasteDialog() {
  if not @is_open { return }

  <dialog.Dialog aria-label="Paste pairs of numbers" on.close={@is_open = false}>
    <form on.submit={plot_draft()}>
      <h2>"Paste pairs of numbers"</h2>
      <p class="muted">
        "Copy two columns from a spreadsheet, or type a pair on each line. A first line of words names the axes. Nothing leaves this browser."
      </p>
      <textarea
        class="pairs"
        aria-label="Pairs"
        autofocus
        spellcheck="false"
        placeholder="Height, Weight\n162, 58.5\n175, 71\n181, 69.2"
        value={edit @draft}
      ></textarea>
      <p role="status" class="reading" class.danger={@reading is :unusable(_)}>
        match @reading {
          :blank => "Pictures come out best with a hundred pairs or more."
          :usable(dataset) => "Found {dataset.dots.size.with_commas()} pairs: {dataset.title()}."
          :unusable(message) => "{message}"
        }
      </p>
      <footer>
        <button type="button" on.click={@is_open = false}>"Cancel"</button>
        <button class="primary" disabled={@reading is not :usable(_)}>"Plot them"</button>
      </footer>
    </form>
  </dialog.Dialog>
}
