import widgets/dialog
import widgets/toasts
import widgets/tooltips
import ./controls { CoaxingStep, DrawingStep }
import ./data_step { DataStep }
import ./gallery { Gallery }
import ./lesson { Lesson }
import ./plot { Plot }
import ./report { Report }

view Page() {
  <main on.paste={if not event.in_text_field { data_step.open_with(event.text) }}>
    <header class="masthead">
      <h1>"Same Statistics, " <em>"Different Dolphin"</em></h1>
      <p>"Draw anything. The dots will follow, and the five figures won’t notice."</p>
    </header>
    <div class="steps">
      <DataStep/>
      <DrawingStep/>
      <CoaxingStep/>
    </div>
    <Plot/>
    <div class="results">
      <Report/>
      <Gallery/>
    </div>
    <Lesson/>
    <dialog.ConfirmDialog/>
    <toasts.ToastList/>
    <tooltips.Tooltips/>
  </main>
}
