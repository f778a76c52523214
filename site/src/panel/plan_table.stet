// The table that compares the plans over the same day.
import fields
import extra/data_table
import widgets/dialog
import ../comparing
import ../results { Column }

// The table knows a row by its place in `results.rows`, and a plan's column by its place too.
pub data Line { at: Int, label: Text }
pub Line is fields.Fields

pub view PlanTable() {
  <dialog.Dialog class="comparing" aria-label="Compare plans" on.close={comparing.show(false)}>
    <header>
      <h2>"Compare plans"</h2>
      <button class="small" on.click={comparing.show(false)}>"Back to the town"</button>
    </header>
    <p class="muted">
      "Each plan meets Day 1's drivers, from empty streets at 7 am to midnight. It's one made-up day, so a point either way may be luck."
    </p>
    <Figures columns={comparing.columns}/>
    <footer>
      <p role="status">
        if comparing.has_failed {
          "Some plans couldn't be tried. Check your connection, and open this table again."
        } else if comparing.untried_count > 0 {
          "Trying {comparing.untried_count.with_noun("plan", "plans")}…"
        } else {
          "The table is finished."
        }
      </p>
      <button
        class="primary"
        disabled={comparing.untried_count > 0}
        on.click={comparing.download()}
      >
        "Download"
      </button>
    </footer>
  </dialog.Dialog>
}

view Figures(columns: List<Column>) {
  live lines = List.filled_by(results.rows.size, at => Line { at, label: results.rows[at].label() })
  live headers = [data_table.column("label", results.corner, sortable: false)] + List.filled_by(
    columns.size,
    at => data_table.column("{at}", columns[at].name, numeric: true, has_data: false),
  )
  live table = data_table.table(@lines, line => line.label, @headers)

  <data_table.Table
    table={@table}
    label="The plans' figures"
    cards={false}
    class="figures pin-first"
    tabindex="0"
  >
    view row(_, shown) {
      result_row = results.rows[shown.record.at]
      if result_row.heading_above() is some(heading) {
        <tr class="heading"><th colspan={columns.size + 1}><span>{heading}</span></th></tr>
      }
      <tr class="line">
        <th scope="row">{result_row.label()}</th>
        for column in columns key column.name {
          <td>
            if column.trial is some(tried) { {result_row.figure(tried)} } else { "…" }
          </td>
        }
      </tr>
    }
  </data_table.Table>
}
