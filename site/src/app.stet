import widgets/dialog
import widgets/shortcuts
import widgets/toasts
import widgets/tooltips
import ./album
import ./binder
import ./controls { CoaxingStep, DrawingStep }
import ./data_step { DataStep }
import ./draft
import ./gallery { Gallery }
import ./lesson { Lesson }
import ./library
import ./plot { Plot }
import ./report { Report }
import ./sheet
import ./sheet_dialog { SheetDialog }
import ./sketchpad
import ./studio

// Forgetting data deletes its pictures and its class sheet, and can't be undone.
claim before library.forget(_) { dialog.confirm returned true }
claim before binder.forget(_) { dialog.confirm returned true }

// A picture can only be reached through its data, so that has to be saved too.
claim before album.save(_) { library.keep called }

const commands = [shortcuts.Command { id: "undo", label: "Undo", keys: "mod+z" }]

view Page() {
  var listener = shortcuts.Listener()

  <main
    class.guessing={sheet.is_guessing}
    on.keydown={
      if sheet.is_open { return }
      if @listener.press(event, commands) is not none and sketchpad.history.can_undo() {
        studio.undo()
      }
    }
    on.paste={if not (event.in_text_field or sheet.is_open) { draft.take_paste(event) }}
  >
    <header class="masthead">
      <h1>"Same Statistics, " <em>"Different Dolphin"</em></h1>
      <p>"Draw anything. The dots will follow, and the five figures won’t notice."</p>
    </header>
    <div class="steps">
      <DataStep/>
      <DrawingStep/>
      <CoaxingStep/>
    </div>
    <Plot/>
    <div class="results">
      <Report/>
      <Gallery/>
    </div>
    <Lesson/>
    <SheetDialog/>
    <dialog.ConfirmDialog/>
    <toasts.ToastList/>
    <tooltips.Tooltips/>
  </main>
}
