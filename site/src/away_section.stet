// A guide's days away, on their page.
import widgets/dialog
import ../../src/days_away { Spell }
import ../../src/guides { Profile }
import ./dates
import ./layout { Field }

pub view AwaySection(guide: Profile, spells: [Spell]) {
  var is_adding = false

  <section class="card stack">
    <header class="row">
      <h2>"Days away"</h2>
      if guide.may_change {
        <button class="end" on.click={@is_adding = true}>"Add days away"</button>
      }
    </header>
    if spells.is_empty() {
      <p class="muted">"None are planned."</p>
    } else {
      <ul class="list spells">
        for spell in spells { <SpellRow guide={guide} spell={spell}/> }
      </ul>
    }
    if @is_adding {
      <AwayDialog number={guide.number} on.close={@is_adding = false}/>
    }
  </section>
}

view SpellRow(guide: Profile, spell: Spell) {
  live days = dates.range(spell.first, spell.last)

  <li>
    <div>
      <strong>{@days}</strong>
      if spell.detail is some(detail) {
        <small>
          if not detail.note.is_blank() { "{detail.note} · " }
          "Recorded by {detail.recorded_by}"
        </small>
      }
    </div>
    if guide.may_change {
      <button
        class="ghost small"
        aria-label="Take back {@days}"
        on.click={await Server.days_away.take_back(guide.number, spell.first, spell.last)}
      >
        "Take back"
      </button>
    }
  </li>
}

view AwayDialog(number: Int, on.close) {
  <dialog.Dialog aria-label="New days away" on.close={on.close()}>
    <h2>"Days away"</h2>
    <form
      on.submit={
        await Server.days_away.add(number, form)
        on.close()
      }
    >
      <Field label="First day" name="first" type="date" required autofocus/>
      <Field label="Last day" name="last" type="date"/>
      <Field label="Reason" name="note" autocomplete="off" data-never-store=""/>
      <p class="muted">
        "For a single day, leave the last day blank. Other guides see the days, but never the reason."
      </p>
      <footer>
        <button type="button" on.click={on.close()}>"Close"</button>
        <button class="primary">"Save"</button>
      </footer>
    </form>
  </dialog.Dialog>
}
