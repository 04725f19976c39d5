import widgets/tooltips
import ./controls { DrawingStep }
import ./plot { Plot }

view Page() {
  <main>
    <header class="masthead">
      <h1>"Same Statistics, " <em>"Different Dolphin"</em></h1>
      <p>"Draw anything. The dots will follow, and the five figures won’t notice."</p>
    </header>
    <div class="steps">
      <DrawingStep/>
    </div>
    <Plot/>
    <tooltips.Tooltips/>
  </main>
}
