// One guide's page. Everyone can read it, and the guide and the staff can change it.
import ../../share/languages { Language }
import ../../src/account
import ../../src/days_away
import ../../src/guides { Profile }
import ../../src/record
import ./away_section { AwaySection }
import ./guide_menu { GuideMenu }
import ./guide_name { GuideName }
import ./language_picker { LanguagePicker }
import ./layout { Shell }
import ./record_lists { ComingDrives, WentAhead }

view GuideScreen(number: Int, before: Text? = none) at "/guides/{number}" in Shell {
  live me = await Server.account.me()
  live guide = await Server.guides.profile(number)
  live spells = await Server.days_away.upcoming(number)
  live coming = await Server.record.coming(number)
  live overtakings = await Server.record.went_ahead(number, before)
  live other_name: Text? = if @me.guide == number { none } else { Text(@guide.name) }

  <title>{@guide.name}</title>
  <header>
    <h1><GuideName number={number} name={@guide.name}/></h1>
    if @me.is_staff { <GuideMenu guide={@guide} is_officer={@me.is_officer}/> }
  </header>
  if @guide.has_left { <p class="alert warning">"Not in the line"</p> }
  <div class="two-panels">
    <div class="stack">
      <section class="card stack"><h2>"Coming drives"</h2><ComingDrives coming={@coming}/></section>
      <AwaySection guide={@guide} spells={@spells}/>
      <Languages guide={@guide}/>
    </div>
    <section class="card stack">
      <h2>"Who went ahead of {@other_name else "you"}"</h2>
      <WentAhead items={@overtakings.items} name={@other_name}/>
      <nav class="row" aria-label="Pages">
        if before is not none { <a href="/guides/{number}">"Newest"</a> }
        if @overtakings.next is some(next) {
          <a class="end" href="/guides/{number}?before={next}">"Older"</a>
        }
      </nav>
    </section>
  </div>
}

view Languages(guide: Profile) {
  // Only what was added or removed is sent, so a guide and a clerk can't undo each other's changes.
  fn save(chosen: List<Language>) {
    for language in Language.all.filter(it => chosen.has(it) != guide.languages.has(it)) {
      await Server.guides.set_speaks(guide.number, language, chosen.has(language))
    }
  }

  <section class="card stack">
    <h2>"Languages"</h2>
    if guide.may_change {
      <LanguagePicker
        label="Guides visitors in"
        chosen={guide.languages}
        on.change={await save(value)}
      />
    } else {
      <p class="row tight languages">
        if guide.languages.is_empty() { <span class="muted">"None have been recorded."</span> }
        for language in guide.languages { <span class="badge">{language.label}</span> }
      </p>
    }
  </section>
}
