// Every half hour's figures in one table, which is only worked out while it's open.
import icons { Icon }
import extra/data_table
import ../rules/clock
import ../rules/report
import ../staffing
import ../state

pub view NightTable() {
  var is_open = false

  <section class="panel table">
    <button class="ghost" aria-expanded={@is_open} on.click={@is_open = not @is_open}>
      <Icon name={if @is_open { icons.chevron_down } else { icons.chevron_right }}/>
      "Every half hour as a table"
    </button>
    if @is_open { <Rows/> }
  </section>
}

view Rows() {
  // A share or a wait may be in words, which have no useful order.
  live columns = report.headings.map(((field, label)) => {
    sortable = field is "at" | "calls" | "minutes" | "need" | "on_duty"
    data_table.column(field, label, sortable: sortable, numeric: field != "at")
  })

  live rows = report.rows(state.plan, staffing.covered)
  live table = data_table.table(@rows, row => "{row.at}", @columns, is_paged: false)

  <data_table.Table table={@table} label="Every half hour">
    view cell(row, field) {
      if field == "at" {
        {clock.span_of(row.at, row.at + 1)}
      } else {
        text = @table.cell_text(row, field)
        <span class.overloaded={text == "Overloaded"}>{text}</span>
      }
    }
  </data_table.Table>
}
