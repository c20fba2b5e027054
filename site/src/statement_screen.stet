// The drives behind one guide's row on a month's sheet.
import time { YearMonth }
import extra/data_table { column }
import ../../share/calendar { month_name }
import ../../src/pay
import ./drive_link { DriveLink }
import ./guide_name { GuideName }
import ./layout { Shell }
import ./money { rupees }
import ./tables { on_one_page }

view StatementScreen(month: YearMonth, number: Int) at "/pay/{month}/{number}" in Shell {
  live statement = await Server.pay.statement(month, number)
  live columns = [
    column("drive", "Drive", has_data: false),
    column("party", "Visitors", sortable: false, cell_class: "wrap"),
    column("amount", "Pay", sortable: false),
  ]
  live table = data_table.table(
    @statement.lines,
    paid => "{paid.number}",
    @columns,
    on_one_page(@statement.lines.size),
  )

  <title>"{@statement.guide.name}'s pay for {month_name(month)}"</title>
  <header>
    <hgroup>
      <h1><GuideName number={number} name={@statement.guide.name}/></h1>
      <p>"Pay for {month_name(month)}"</p>
    </hgroup>
    <a class="button screen-only" href="/pay?month={month}">"The whole sheet"</a>
  </header>
  <data_table.Table table={@table} label="Drives" empty="They have no pay in this month.">
    view cell(paid, field) {
      match field {
        "drive" => <span class="row tight">
          <DriveLink need={paid.need}/>
          if paid.is_correction { <span class="badge warning">"Correction"</span> }
        </span>
        "party" => "{paid.party}"
        else => <span>
          "{rupees(paid.amount)}"
          if paid.allowance != 0 {
            <small class="allowance-part">
              " including {rupees(paid.allowance)} language allowance"
            </small>
          }
        </span>
      }
    }
  </data_table.Table>
  <p class="grand-total">"Total " <strong>{rupees(@statement.total)}</strong></p>
}
