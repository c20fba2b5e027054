// The clerk's form for a drive, which shows whom it would go to before it's entered.
import calls
import time { Date }
import widgets/toasts
import ../../share/calendar { Shift }
import ../../share/languages { Language }
import ../../src/booking
import ../../src/drive { Need, Party }
import ../../src/guides
import ./dates
import ./drive_card { PassedList }
import ./guide_name { GuideName }
import ./layout { Field }

const no_day = "Choose a day first."

// On a day that can't be booked it's hidden, and not removed, so that it keeps what was entered.
pub view BookingForm(day: Date?, may_book: Bool) {
  var shift = Shift.morning
  var language: Language? = none
  var asked_for: Int? = none
  live need =
    day.map(it => Need { day: it, shift: @shift, language: @language, asked_for: @asked_for })

  fn enter(party: Party) {
    // They may have moved on to another day before the answer comes.
    sent = @need else fail calls.invalid(no_day)
    announce(await Server.booking.enter(sent, party), party, sent)
    (@language, @asked_for) = (none, none)
  }

  // allow(unchecked-edit): This only adds a drive, and replaces nothing.
  <form
    class="card booking"
    hidden={not may_book}
    on.submit={
      await enter(form)
      form.reset()
    }
  >
    <h2>
      "New drive" if day is some(chosen) { " on {dates.with_weekday(chosen)}" }
    </h2>
    <div class="segmented" role="group" aria-label="Shift">
      for choice in Shift.all {
        <button type="button" aria-pressed={choice == @shift} on.click={@shift = choice}>
          {choice.label}
        </button>
      }
    </div>
    <Field label="Visitors or permit" name="party" required autocomplete="off"/>
    <Wishes language={edit @language} asked_for={edit @asked_for}/>
    <div class="preview" role="status">
      if @need is some(need) { <Outcome need={need}/> } else { <p class="warning">{no_day}</p> }
    </div>
    <button class="primary">"Enter drive"</button>
  </form>
}

// Another clerk may have got there first, so this names the guide whom the server chose.
pub fn announce(guide: guides.Badge, party: Str, need: Need) {
  when = "the {need.shift.name} of {calendar.day_and_month(need.day)}"
  toasts.show("{guide.name}, No. {guide.number}, takes {party} on {when}.", kind: :success)
}

view Wishes(edit language: Language?, edit asked_for: Int?) {
  live everyone = Server.guides.list()

  <label>
    "Language"
    <select value={edit @language}>
      <option value="">"Any language"</option>
      for choice in Language.all { <option value={choice.name}>{choice.label}</option> }
    </select>
  </label>
  <label>
    "Guide asked for"
    <select value={edit @asked_for}>
      <option value="">"Whoever is next"</option>
      for guide in (@everyone else []).sorted_by(it => it.name[..]) if not guide.has_left {
        <option value={guide.number}>"{guide.name} ({guide.number})"</option>
      }
    </select>
  </label>
}

view Outcome(need: Need) {
  live preview = Server.booking.preview(need)

  outcome = @preview else return

  match outcome {
    :refused(reason) => <p class="warning">{reason}</p>
    :goes_to(guide, passed) => {
      <p><small>"Goes to "</small><GuideName number={guide.number} name={guide.name}/></p>
      if not passed.is_empty() {
        <details>
          <summary>
            "{passed.size.with_noun("guide ahead keeps", "guides ahead keep")} their place"
          </summary>
          <PassedList passed={passed} need={need}/>
        </details>
      }
    }
  }
}
