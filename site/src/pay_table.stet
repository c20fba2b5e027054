// The rows of a month's sheet, and its grand total.
import extra/data_table { column }
import ../../src/pay { Sheet }
import ./guide_name { GuideName }
import ./money { rupees }
import ./tables { on_one_page }

pub view PayTable(sheet: Sheet) {
  live columns = [
    column("guide", "Guide", has_data: false),
    column("drives", "Drives", numeric: true, has_data: false),
    column("earnings", "Earnings", numeric: true, has_data: false),
    column("corrections", "Corrections", numeric: true, has_data: false),
    column("total", "Total", numeric: true, has_data: false),
    column("signature", "Signature", cell_class: "wide-only", has_data: false),
  ]
  live table = data_table.table(
    sheet.rows,
    row => "{row.guide.number}",
    @columns,
    on_one_page(sheet.rows.size),
  )

  <data_table.Table
    table={@table}
    label="Pay sheet"
    empty="Nobody has any pay in this month."
    class="pay-sheet"
  >
    view cell(row, field) {
      match field {
        "guide" => <a class="row-link" href="/pay/{sheet.month}/{row.guide.number}">
          <GuideName number={row.guide.number} name={row.guide.name}/>
        </a>
        "drives" => "{row.figures.drives}"
        "earnings" => "{rupees(row.figures.earnings)}"
        "corrections" => "{rupees(row.figures.corrections)}"
        "total" => <strong>{rupees(row.figures.total)}</strong>
        else => ""
      }
    }
  </data_table.Table>
  <p class="grand-total">"Grand total " <strong>{rupees(sheet.total)}</strong></p>
}
