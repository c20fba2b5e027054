// A month's pay sheet, the fees and the language allowance.
import icons { Icon }
import router
import time { YearMonth }
import extra/data_table { Query }
import ../../share/calendar { month_name }
import ../../src/account
import ../../src/allowance
import ../../src/attention
import ../../src/fees
import ../../src/pay
import ./allowance_section { AllowanceSection }
import ./attention_section { AttentionSection }
import ./close_month { CloseMonth, SheetStatus }
import ./fees_section { FeesSection }
import ./layout { Shell }
import ./pay_table { PayTable }

view PayScreen(
  month: YearMonth? = none,
  edit page: Int = 1,
  edit page_size: Int = 25,
) at "/pay" in Shell {
  live me = await Server.account.me()
  live sheet = await Server.pay.sheet(month)
  live found = await Server.attention.list(month, Query { page: @page, page_size: @page_size })
  live listed = await Server.fees.list()
  live extra = await Server.allowance.current()

  <title>"Pay for {month_name(@sheet.month)}"</title>
  <header>
    <h1>"Pay for {month_name(@sheet.month)}"</h1>
    <MonthPicker month={@sheet.month}/>
  </header>
  <div class="row">
    <SheetStatus sheet={@sheet}/>
    <button class="end screen-only" on.click={Window.print()}>
      <Icon name={icons.printer}/>"Print"
    </button>
  </div>
  <PayTable sheet={@sheet}/>
  if @me.is_officer { <CloseMonth key={@sheet.month} sheet={@sheet}/> }
  if @found.total > 0 {
    <AttentionSection
      found={@found}
      query={Query { page: @page, page_size: @page_size }}
      on.query={(@page, @page_size) = (value.page, value.page_size)}
    />
  }
  <FeesSection listed={@listed} may_set={@me.is_officer}/>
  <AllowanceSection amount={@extra} may_set={@me.is_officer}/>
}

view MonthPicker(month: YearMonth) {
  <div class="row tight day-picker screen-only">
    if month.plus_months(-1) is some(earlier) {
      <a class="button icon" href="/pay?month={earlier}" aria-label="The month before">
        <Icon name={icons.chevron_left}/>
      </a>
    }
    <input
      type="month"
      aria-label="Month"
      value={month}
      on.change={router.replace("/pay?month={value}")}
    />
    if month.plus_months(1) is some(later) {
      <a class="button icon" href="/pay?month={later}" aria-label="The next month">
        <Icon name={icons.chevron_right}/>
      </a>
    }
  </div>
}
