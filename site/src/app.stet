import widgets/toasts
import widgets/tooltips
import ./controls { CoaxingStep, DrawingStep }
import ./gallery { Gallery }
import ./plot { Plot }
import ./report { Report }

view Page() {
  <main>
    <header class="masthead">
      <h1>"Same Statistics, " <em>"Different Dolphin"</em></h1>
      <p>"Draw anything. The dots will follow, and the five figures won’t notice."</p>
    </header>
    <div class="steps">
      <DrawingStep/>
      <CoaxingStep/>
    </div>
    <Plot/>
    <div class="results">
      <Report/>
      <Gallery/>
    </div>
    <toasts.ToastList/>
    <tooltips.Tooltips/>
  </main>
}
