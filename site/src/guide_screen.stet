// One guide's page. Everyone can read it, and the guide and the staff can change it.
import ../../share/languages { Language }
import ../../src/account
import ../../src/days_away
import ../../src/guides { Profile }
import ./away_section { AwaySection }
import ./guide_menu { GuideMenu }
import ./guide_name { GuideName }
import ./language_picker { LanguagePicker }
import ./layout { Shell }

view GuideScreen(number: Int) at "/guides/{number}" in Shell {
  live me = await Server.account.me()
  live guide = await Server.guides.profile(number)
  live spells = await Server.days_away.upcoming(number)

  <title>{@guide.name}</title>
  <header>
    <h1><GuideName number={number} name={@guide.name}/></h1>
    if @me.is_staff { <GuideMenu guide={@guide} is_officer={@me.is_officer}/> }
  </header>
  if @guide.has_left { <p class="alert warning">"Not in the line"</p> }
  <AwaySection guide={@guide} spells={@spells}/>
  <Languages guide={@guide}/>
}

view Languages(guide: Profile) {
  // Only what was added or removed is sent, so a guide and a clerk can't undo each other's changes.
  fn save(chosen: List<Language>) {
    for language in Language.all.filter(it => chosen.has(it) != guide.languages.has(it)) {
      await Server.guides.set_speaks(guide.number, language, chosen.has(language))
    }
  }

  <section class="stack">
    <h2>"Languages"</h2>
    if guide.may_change {
      <LanguagePicker
        label="Guides visitors in"
        chosen={guide.languages}
        on.change={await save(value)}
      />
    } else {
      <p class="row tight languages">
        if guide.languages.is_empty() { <span class="muted">"None have been recorded."</span> }
        for language in guide.languages { <span class="badge">{language.label}</span> }
      </p>
    }
  </section>
}
