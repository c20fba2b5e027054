// The drives behind one guide's row on a month's sheet.
import time { YearMonth }
import extra/data_table { column }
import ../../share/calendar { month_name }
import ../../src/pay
import ./drive_link { DriveLink }
import ./guide_name { GuideName }
import ./layout { Shell }
import ./money { rupees }
import ./tables { on_one_page }

view StatementScreen(month: YearMonth, number: Int) at "/pay/{month}/{number}" in Shell {
  live statement = await Server.pay.statement(month, number)
  live columns = [
    column("drive", "Drive", has_data: false),
    column("party", "Visitors", sortable: false, cell_class: "wrap"),
    column("amount", "Pay", sortable: false),
  ]
  live table = data_table.table(
    @statement.lines,
    line => "{line.number}",
    @columns,
    on_one_page(@statement.lines.size),
  )

  <title>"{@statement.guide.name}'s pay for {month_name(month)}"</title>
  <header>
    <hgroup>
      <h1><GuideName number={number} name={@statement.guide.name}/></h1>
      <p>"Pay for {month_name(month)}"</p>
    </hgroup>
    <a class="button screen-only" href="/pay?month={month}">"The whole sheet"</a>
  </header>
  <data_table.Table table={@table} label="Drives" empty="They have no pay in this month.">
    view cell(line, field) {
      match field {
        "drive" => <span class="row tight">
          <DriveLink need={line.need}/>
          if line.is_correction { <span class="badge warning">"Correction"</span> }
        </span>
        "party" => "{line.party}"
        else => <span>
          "{rupees(line.amount)}"
          if line.allowance != 0 {
            <small class="allowance-part">
              " including {rupees(line.allowance)} language allowance"
            </small>
          }
        </span>
      }
    }
  </data_table.Table>
  <p class="grand-total">"Total " <strong>{rupees(@statement.total)}</strong></p>
}
