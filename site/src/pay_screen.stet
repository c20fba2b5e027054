// What the guides are paid.
import ../../src/account
import ../../src/fees
import ./fees_section { FeesSection }
import ./layout { Shell }

view PayScreen() at "/pay" in Shell {
  live me = await Server.account.me()
  live listed = await Server.fees.list()

  <title>"Pay"</title>
  <header><h1>"Pay"</h1></header>
  <FeesSection listed={@listed} may_set={@me.is_officer}/>
}
