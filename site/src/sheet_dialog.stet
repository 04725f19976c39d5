// The class sheet as it's seen, in a dialog that fills the window.
import icons { Icon }
import widgets/dialog
import ./lineup { Entry, Lineup, max_panels }
import ./panel_card { PanelCard }
import ./sheet
import ./studio

pub view SheetDialog() {
  lineup = sheet.lineup else return

  <dialog.Dialog class="class-sheet" aria-label="Class sheet" on.close={sheet.close()}>
    <header>
      // If the focus began on Shuffle, a second press of Enter would spoil the letters.
      <h2 tabindex="-1" autofocus>{studio.dataset.title()}</h2>
      <div class="tools">
        <button disabled={not sheet.has_enough_panels} on.click={sheet.shuffle()}>
          <Icon name={icons.shuffle}/>"Shuffle"
        </button>
        // These two are never disabled outright, so that they keep the keyboard's focus.
        <button
          aria-disabled={sheet.panels.all(panel => panel.contents is none)}
          on.click={sheet.set_all_hidden(true)}
        >
          <Icon name={icons.eye_off}/>"Hide the plots"
        </button>
        <button aria-disabled={not sheet.is_guessing} on.click={sheet.set_all_hidden(false)}>
          <Icon name={icons.eye}/>"Reveal all"
        </button>
        if sheet.has_enough_panels {
          <button on.click={Window.print()}><Icon name={icons.printer}/>"Print"</button>
          <button on.click={sheet.download()}>
            <Icon name={icons.download}/>"Download the sheet"
          </button>
          if not sheet.decimal_notes.is_empty() {
            <p class="decimal-note muted" role="status">{sheet.decimal_notes.join(" ")}</p>
          }
        }
        <button on.click={sheet.close()}><Icon name={icons.x}/>"Close"</button>
      </div>
    </header>
    if not sheet.is_guessing { <Ticks lineup={lineup}/> }
    if not sheet.has_enough_panels {
      <p class="alert warning" role="alert">"A sheet needs at least two panels."</p>
    }
    <div class="panels">
      for panel in sheet.panels key panel.index {
        <PanelCard panel={panel} axes={sheet.axes} on.uncover={sheet.reveal_panel(panel)}/>
      }
    </div>
  </dialog.Dialog>
}

view Ticks(lineup: Lineup) {
  var was_refused = false

  fn set_ticked(entry: Entry, is_ticked: Bool) {
    if not is_ticked { sheet.untick(entry) }
    @was_refused = is_ticked and not sheet.tick(entry)
  }

  <fieldset class="ticks">
    <legend>"On the sheet"</legend>
    <Tick title="Original" is_ticked={lineup.has(:original)} on.set={set_ticked(:original, value)}/>
    for picture in studio.pictures {
      <Tick
        title={picture.title}
        is_ticked={lineup.has(:picture(picture.id))}
        on.set={set_ticked(:picture(picture.id), value)}
      />
    }
    if @was_refused and sheet.panels.size == max_panels {
      <p class="danger" role="alert">"A sheet has room for twelve panels. Untick one first."</p>
    }
  </fieldset>
}

view Tick(title: Str, is_ticked: Bool, on.set: Bool) {
  <label><input type="checkbox" checked={is_ticked} on.change={on.set(checked)}/>{title}</label>
}
