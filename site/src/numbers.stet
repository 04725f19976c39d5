// The dots as numbers, so that anyone can check the figures in a spreadsheet.
import browser
import fields
import icons { Icon }
import extra/data_table
import widgets/dialog
import ./dataset { Dataset }
import ./file_decimals { FileDecimals }
import ./studio
import ./writing { DotsFile, dot_texts }

data Row is fields.Fields { number: Int, x: F64, y: F64 }

fn rows_of(dataset: Dataset) -> List<Row> {
  List.filled_by(dataset.dots.size, i => {
    dot = dataset.dots[i]
    Row { number: i + 1, x: dataset.scales.x.value(dot.x), y: dataset.scales.y.value(dot.y) }
  })
}

fn download_dots(dataset: Dataset) {
  var file = DotsFile([dataset.x_name, dataset.y_name])
  file.add(dataset.dots, dataset.scales, FileDecimals.of_grid(dataset.scales))
  Files.download(File([file.text()], "dots.csv"))
}

pub view NumbersButton() {
  // The dialog shows the dots as they were when it opened, even if they go on moving behind it.
  var snapshot: Dataset? = none

  <button on.click={@snapshot = Dataset { ..studio.dataset, dots: studio.cloud.dots }}>
    <Icon name={icons.table_2}/>"Numbers"
  </button>
  if @snapshot is some(snapshot) {
    <NumbersDialog dataset={snapshot} on.close={@snapshot = none}/>
  }
}

view NumbersDialog(dataset: Dataset, on.close) {
  live columns = [
    data_table.column("number", "Dot"),
    data_table.column("x", dataset.x_name, numeric: true),
    data_table.column("y", dataset.y_name, numeric: true),
  ]
  live table = data_table.table(rows_of(dataset), row => "{row.number}", @columns, is_paged: false)

  <dialog.Dialog aria-label="The numbers on the plot" on.close={on.close()}>
    <div class="stack">
      <h2>"The numbers on the plot"</h2>
      <p class="muted">
        "Don’t take the figures on trust. In a spreadsheet, they’re AVERAGE, STDEV.S and CORREL."
      </p>
      <data_table.Table table={@table} label="Dots" cards={false} style.max-height="50vh">
        view cell(row, field) {
          dot = dataset.dots[row.number - 1]
          (x, y) = dot_texts(dot, dataset.scales, FileDecimals.of_grid(dataset.scales))
          match field {
            "x" => "{x}"
            "y" => "{y}"
            else => "{row.number}"
          }
        }
      </data_table.Table>
      <div class="row">
        <button class="end" on.click={on.close()}>"Close"</button>
        <button class="primary" autofocus on.click={download_dots(dataset)}>
          <Icon name={icons.download}/>"Download CSV"
        </button>
      </div>
    </div>
  </dialog.Dialog>
}
