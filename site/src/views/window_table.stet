// The table of windows.
import icons { Icon }
import extra/data_table { column }
import ../rules/exporting { WindowRow, rows_of }
import ../rules/strokes { Cell }
import ../rules/words
import ../state/files
import ../state/form
import ../state/shown

pub view WindowTable() {
  live columns = [
    column("core", "Core"),
    column("program", "Program"),
    column("start", "Start"),
    column("length", "Length"),
    column("switching", "Switching"),
    column("working", "Working"),
    column("start_ms", "Starts at", numeric: true, has_data: false),
    column("length_ms", "Lasts", numeric: true, has_data: false),
    column("check", "Program's check"),
    data_table.actions_column("Edit", width: 72),
  ]
  live rows = rows_of(shown.plan, shown.verdicts)
  live listing = data_table.table(@rows, row => "{row.core}:{row.start}", @columns)

  <section id="windows" class="panel">
    <header>
      <h2>"Windows"</h2>
      <p class="hint">"In ticks, and then in milliseconds"</p>
      <button class="primary end" disabled={@rows.is_empty()} on.click={files.export_windows()}>
        <Icon name={icons.download}/>"Export as CSV"
      </button>
    </header>
    <data_table.Table
      table={@listing}
      label="Windows"
      empty="Nothing is painted yet."
      cards={false}
    >
      view cell(row, field) {
        match field {
          "program" => <Owner row={row}/>
          "start_ms" => <span class="muted">{in_ms(row.start)}</span>
          "length_ms" => <span class="muted">{in_ms(row.length)}</span>
          "check" => <span class="status" class.success={row.passes} class.danger={not row.passes}>
            {row.check}
          </span>
          "actions" => <EditButton row={row}/>
          else => "{@listing.cell_text(row, field)}"
        }
      }
    </data_table.Table>
    <data_table.Footer table={@listing}/>
  </section>
}

view Owner(row: WindowRow) {
  <div class="owner">
    <span class="swatch" data-program={row.program_id}></span>
    " {row.program} "
    if row.wraps { <span class="badge">"crosses the end"</span> }
  </div>
}

view EditButton(row: WindowRow) {
  <button
    class="small"
    aria-label="Edit {row.program} from tick {row.start} of core {row.core}"
    on.click={form.open_window(Cell { core: row.core - 1, tick: row.start })}
  >
    "Edit"
  </button>
}

fn in_ms(ticks: Int) -> Text { "{words.milliseconds(ticks, shown.plan.tick_length)} ms" }
