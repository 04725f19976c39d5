// One panel of a class sheet.
import ./panel { Panel }
import ./panel_plot { Axes, PanelPlot }

pub view PanelCard(panel: Panel, axes: Axes) {
  <article class="panel" aria-label="Panel {panel.letter()}">
    <header>
      <h3>
        <span class="letter">{panel.letter()}</span>
        if panel.contents is some(contents) { " " <span>{contents.title}</span> }
      </h3>
      if panel.contents?.verdict is some(verdict) and verdict != :good {
        <span class="verdict" class.poor={verdict == :poor}>{verdict.title}</span>
      }
    </header>
    <PanelPlot axes={axes} cloud={panel.contents?.cloud}/>
  </article>
}
