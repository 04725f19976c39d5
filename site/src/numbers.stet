// The dots as numbers, so that anyone can check the figures in a spreadsheet.
import browser
import csv
import fields
import icons { Icon }
import extra/data_table
import widgets/dialog
import ./dataset { Dataset }
import ./studio

data Row is fields.Fields { number: Int, x: F64, y: F64 }

fn rows_of(dataset: Dataset) -> List<Row> {
  List.filled_by(dataset.dots.size, i => {
    dot = dataset.dots[i]
    Row { number: i + 1, x: dataset.scales.x.value(dot.x), y: dataset.scales.y.value(dot.y) }
  })
}

// Only the names need guarding, in case a spreadsheet would run one as a formula.
fn csv_of(dataset: Dataset) -> Text {
  var heading = csv.Writer.for_people(','), body = csv.Writer.for_programs(',')
  heading.write_row([dataset.x_name, dataset.y_name])
  scales = dataset.scales
  for dot in dataset.dots {
    body.write_row([scales.x.coordinate_text(dot.x), scales.y.coordinate_text(dot.y)])
  }

  heading.take_text() + body.take_text()
}

pub view NumbersButton() {
  // The dialog shows the dots as they were when it opened, even if they go on moving behind it.
  var snapshot: Dataset? = none

  <button on.click={@snapshot = Dataset { ..studio.dataset, dots: studio.cloud.dots }}>
    <Icon name={icons.table_2}/>"Numbers"
  </button>
  if @snapshot is some(snapshot) {
    <NumbersDialog dataset={snapshot} on.close={@snapshot = none}/>
  }
}

view NumbersDialog(dataset: Dataset, on.close) {
  live columns = [
    data_table.column("number", "Dot"),
    data_table.column("x", dataset.x_name, numeric: true),
    data_table.column("y", dataset.y_name, numeric: true),
  ]
  live table = data_table.table(rows_of(dataset), row => "{row.number}", @columns, is_paged: false)

  <dialog.Dialog aria-label="The numbers on the plot" on.close={on.close()}>
    <div class="stack">
      <h2>"The numbers on the plot"</h2>
      <p class="muted">
        "Don’t take the figures on trust. In a spreadsheet, they’re AVERAGE, STDEV.S and CORREL."
      </p>
      <data_table.Table table={@table} label="Dots" cards={false} style.max-height="50vh">
        view cell(row, field) {
          dot = dataset.dots[row.number - 1]
          match field {
            "x" => "{dataset.scales.x.coordinate_text(dot.x)}"
            "y" => "{dataset.scales.y.coordinate_text(dot.y)}"
            else => "{row.number}"
          }
        }
      </data_table.Table>
      <div class="row">
        <button class="end" on.click={on.close()}>"Close"</button>
        <button
          class="primary"
          autofocus
          on.click={Files.download(File([csv_of(dataset)], "dots.csv"))}
        >
          <Icon name={icons.download}/>"Download CSV"
        </button>
      </div>
    </div>
  </dialog.Dialog>
}
