// The first screen: the whole line, and for a guide, where they stand in it.
import icons { Icon }
import ../../share/languages
import ../../src/account
import ../../src/line { Holding, Waiting }
import ./dates
import ./guide_name { GuideLink }
import ./layout { Shell }
import ./line_cards { HowTurnsWork, OwnPlace, TodayAtTheGate }

view LineScreen() at "/" in Shell {
  live me = await Server.account.me()
  live current = await Server.line.current()

  <title>"The line"</title>
  <header>
    <hgroup><h1>"The line"</h1><p>{dates.relative(@current.today, @current.today)}</p></hgroup>
    if @me.is_staff {
      <a class="button primary" href="/drives"><Icon name={icons.plus}/>"Enter a drive"</a>
    }
  </header>
  <div class="two-panels line-panels">
    <div class="stack">
      if @me.guide is some(number) {
        <OwnPlace number={number} waiting={@current.waiting}/>
      } else {
        <TodayAtTheGate waiting={@current.waiting}/>
      }
    </div>
    <section class="card line">
      if @current.waiting.is_empty() {
        <p class="empty">"Nobody is in the line yet." <a href="/guides">"Go to the guides"</a></p>
      }
      <ol>
        for i, entry in @current.waiting key entry.guide.number {
          <li>
            if @current.waiting.get(i - 1)?.round != entry.round {
              <h2>"Waiting for their turn in round {entry.round}"</h2>
            }
            <LineRow position={i + 1} entry={entry} is_own={@me.guide == entry.guide.number}/>
          </li>
        }
      </ol>
    </section>
    <HowTurnsWork/>
  </div>
}

view LineRow(position: Int, entry: Waiting, is_own: Bool) {
  <div class="place" class.own={is_own}>
    <span class="position">{line_cards.ordinal(position)}</span>
    <div>
      <GuideLink number={entry.guide.number} name={entry.guide.name}/>
      <small>{languages.labels(entry.languages)}</small>
    </div>
    <div class="row tight notes">
      if entry.is_away_today { <span class="badge">"Away today"</span> }
      for shift in entry.drives_today { <span class="badge">"{shift.label} drive"</span> }
      if entry.holding is some(holding) { <span class="badge success">{describe(holding)}</span> }
      if entry.turns_taken_early > 0 {
        <span class="badge primary">
          "Took {entry.turns_taken_early.with_noun("turn", "turns")} early"
        </span>
      }
    </div>
  </div>
}

table describe(holding: Holding) -> Str {
  :given_back             => "Turn given back"
  :passed_over(:away)     => "Place kept: away"
  :passed_over(:language) => "Place kept: language"
  :passed_over(_)         => "Place kept"
}
