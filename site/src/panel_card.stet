// One panel of a class sheet.
import fields
import extra/data_table
import ./dots { Scales }
import ./panel { Contents, Panel }
import ./panel_plot { Axes, PanelPlot }
import ./writing { decimal_text, named_figures }

const quartile_names: List<Text> = [
  "Least", "Lower quartile", "Median", "Upper quartile", "Greatest",
]

pub view PanelCard(panel: Panel, axes: Axes, on.uncover) {
  scales = Scales { x: axes.plane.x.scale, y: axes.plane.y.scale }

  // With a tabindex, it takes the focus when its Reveal button goes.
  <article class="panel" aria-label="Panel {panel.letter()}" tabindex="-1">
    <header>
      <h3>
        <span class="letter">{panel.letter()}</span>
        if panel.contents is some(contents) { " " <span>{contents.title}</span> }
      </h3>
      if panel.contents?.verdict is some(verdict) and verdict != :good {
        <span class="verdict" class.poor={verdict == :poor}>{verdict.title}</span>
      }
      if panel.contents is none {
        <button class="primary small" on.click={on.uncover()}>"Reveal {panel.letter()}"</button>
      }
    </header>
    <PanelPlot axes={axes} contents={panel.contents}/>
    <dl class="panel-figures">
      for figure in named_figures(panel.figures, scales) {
        <div><dt>{figure.name}</dt><dd>{figure.text}</dd></div>
      }
      <div><dt>"Dots"</dt><dd>{panel.dot_count.with_commas()}</dd></div>
    </dl>
    if panel.contents is some(contents) {
      <QuartileTable letter={panel.letter()} contents={contents} axes={axes}/>
    }
  </article>
}

data Row is fields.Fields { name: Text, x: Text, y: Text }

fn rows_of(contents: Contents) -> List<Row> {
  (xs, ys, scales) = (contents.x.in_order(), contents.y.in_order(), contents.cloud.scales)
  List.filled_by(quartile_names.size, i => Row {
    name: quartile_names[i],
    x: decimal_text(xs[i], scales.x.places),
    y: decimal_text(ys[i], scales.y.places),
  })
}

view QuartileTable(letter: Str, contents: Contents, axes: Axes) {
  live columns = [
    data_table.column("name", "Can differ", sortable: false),
    data_table.column("x", axes.x_name, sortable: false, numeric: true),
    data_table.column("y", axes.y_name, sortable: false, numeric: true),
  ]
  live rows = rows_of(contents)
  live table = data_table.table(@rows, row => row.name, @columns)
  live digits = @rows.map(row => row.x.size + row.y.size).max()

  <data_table.Table
    class="quartiles"
    table={@table}
    label="Quartiles of {letter}"
    cards={false}
    tabindex="-1"
    style.--digits={@digits}
  />
}
