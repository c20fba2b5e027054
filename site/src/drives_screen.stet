// A day's drives, where the clerk also enters them.
import icons { Icon }
import router
import time { Date }
import ../../share/calendar { days_after }
import ../../src/account
import ../../src/drives { DaySheet, ShiftSheet }
import ./booking_form { BookingForm }
import ./dates
import ./drive_card { DriveCard }
import ./drive_menu { DriveMenu }
import ./layout { Shell }
import ./mark_shift { MarkShift }

view DrivesScreen(day: Date? = none) at "/drives" in Shell {
  live me = await Server.account.me()
  live sheet = await Server.drives.sheet(day)

  // The day that a new drive is for. `day` and the sheet wait for the server, so this follows the
  // address, which changes at once. It's none while the date under Day is unfinished or impossible.
  var chosen: Date? = @sheet.day

  task follow_address {
    restart on router.url, @sheet.today

    // This screen still shows while the next one loads.
    if router.segments() == ["drives"] {
      @chosen = Date.parse(router.query("day") else "") else @sheet.today
    }
  }

  <title>"Drives"</title>
  <header>
    <hgroup><h1>"Drives"</h1><p>{dates.relative(@sheet.day, @sheet.today)}</p></hgroup>
    <DayPicker chosen={edit @chosen} sheet={@sheet}/>
  </header>
  <div class="panels">
    if @me.is_staff { <BookingForm day={@chosen} may_book={@sheet.may_book}/> }
    for part in @sheet.shifts { <ShiftColumn sheet={@sheet} part={part}/> }
  </div>
}

view DayPicker(edit chosen: Date?, sheet: DaySheet) {
  live day = @chosen else sheet.day

  <div class="row tight day-picker">
    <a class="button" href="/drives" on.click={@chosen = sheet.today}>"Today"</a>
    <a class="button icon" href="/drives?day={days_after(@day, -1)}" aria-label="The day before">
      <Icon name={icons.chevron_left}/>
    </a>
    <input
      type="date"
      aria-label="Day"
      value={edit @chosen}
      on.change={if @chosen is some(typed) { router.replace("/drives?day={typed}") }}
    />
    <a class="button icon" href="/drives?day={days_after(@day, 1)}" aria-label="The next day">
      <Icon name={icons.chevron_right}/>
    </a>
  </div>
}

view ShiftColumn(sheet: DaySheet, part: ShiftSheet) {
  live standing = part.drives.count(shown => shown.ending is none)

  <section class="card stack shift-{part.shift.name}">
    <hgroup>
      <h2 class="row tight">
        <Icon name={if part.shift is :morning { icons.sunrise } else { icons.sun }}/>
        {part.shift.label}
      </h2>
      <p class="tally">
        "{@standing.with_noun("drive", "drives")} · {part.free_guides.with_noun("guide", "guides")} free"
      </p>
    </hgroup>
    if part.drives.is_empty() { <p class="empty">"No drives have been entered."</p> }
    if sheet.may_mark { <MarkShift part={part}/> }
    <ul class="drives">
      for shown in part.drives {
        <DriveCard shown={shown}>
          if sheet.may_cancel { <DriveMenu shown={shown} sheet={sheet}/> }
        </DriveCard>
      }
    </ul>
  </section>
}
