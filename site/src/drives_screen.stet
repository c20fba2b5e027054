// A day's drives, where the clerk also enters them.
import icons { Icon }
import router
import time { Date }
import ../../share/calendar { days_after }
import ../../src/account
import ../../src/drives { DaySheet, ShiftSheet }
import ./booking_form { BookingForm }
import ./dates
import ./drive_card { DriveCard }
import ./drive_menu { DriveMenu }
import ./layout { Shell }
import ./mark_shift { MarkShift }

view DrivesScreen(day: Date? = none) at "/drives" in Shell {
  live me = await Server.account.me()
  live sheet = await Server.drives.sheet(day)

  // `day` and the sheet only change once the server has answered, but the address does at once.
  var requested = day
  live chosen = @requested else @sheet.today

  task follow_address {
    restart on router.url

    // This screen still shows while the next one loads.
    if router.segments() == ["drives"] { @requested = Date.parse(router.query("day") else "") }
  }

  <title>"Drives"</title>
  <header>
    <hgroup><h1>"Drives"</h1><p>{dates.relative(@sheet.day, @sheet.today)}</p></hgroup>
    <DayPicker day={@chosen}/>
  </header>
  <div class="panels">
    if @me.is_staff { <BookingForm day={@chosen} may_book={@sheet.may_book}/> }
    for part in @sheet.shifts { <ShiftColumn sheet={@sheet} part={part}/> }
  </div>
}

view DayPicker(day: Date) {
  <div class="row tight day-picker">
    <a class="button" href="/drives">"Today"</a>
    <a class="button icon" href="/drives?day={days_after(day, -1)}" aria-label="The day before">
      <Icon name={icons.chevron_left}/>
    </a>
    <input
      type="date"
      aria-label="Day"
      value={day}
      on.change={router.replace("/drives?day={value}")}
    />
    <a class="button icon" href="/drives?day={days_after(day, 1)}" aria-label="The next day">
      <Icon name={icons.chevron_right}/>
    </a>
  </div>
}

view ShiftColumn(sheet: DaySheet, part: ShiftSheet) {
  live standing = part.drives.count(shown => shown.ending is none)

  <section class="card stack shift-{part.shift.name}">
    <hgroup>
      <h2 class="row tight">
        <Icon name={if part.shift is :morning { icons.sunrise } else { icons.sun }}/>
        {part.shift.label}
      </h2>
      <p class="tally">
        "{@standing.with_noun("drive", "drives")} · {part.free_guides.with_noun("guide", "guides")} free"
      </p>
    </hgroup>
    if part.drives.is_empty() { <p class="empty">"No drives have been entered."</p> }
    if sheet.may_mark { <MarkShift part={part}/> }
    <ul class="drives">
      for shown in part.drives {
        <DriveCard shown={shown}>
          if sheet.may_cancel { <DriveMenu shown={shown} sheet={sheet}/> }
        </DriveCard>
      }
    </ul>
  </section>
}
