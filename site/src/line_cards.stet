// The cards beside the line.
import ../../src/line { Waiting }
import ../../src/record
import ./record_lists { ComingDrives, WentAhead }

pub view OwnPlace(number: Int, waiting: [Waiting]) {
  live coming = Server.record.coming(number)
  live overtakings = Server.record.went_ahead(number, none)

  <section class="banner">
    if waiting.find_where(entry => entry.guide.number == number) is some(index) {
      <h2>
        if index == 0 { "You're next" } else { "You're {ordinal(index + 1)} in line" }
      </h2>
      <p>{who_is_ahead(waiting[..index])}</p>
    } else {
      <h2>"You aren't in the line"</h2>
      <p>"An officer can put you back."</p>
    }
  </section>
  <section class="card stack">
    <h2>"Your drives"</h2>
    if @coming is some(coming) { <ComingDrives coming={coming}/> }
  </section>
  if @overtakings is some(page) and not page.items.is_empty() {
    <section class="card stack tight">
      <header class="row">
        <h2>"Last to go ahead of you"</h2><a class="end" href="/guides/{number}">"See all"</a>
      </header>
      <WentAhead items={page.items[..1]} name={none}/>
    </section>
  }
}

fn who_is_ahead(ahead: [Waiting]) -> Text {
  if ahead.is_empty() { return "Nobody is ahead of you." }
  away = ahead.count(entry => entry.is_away_today)
  sentence = "{ahead.size.with_noun("guide is", "guides are")} ahead of you"
  if away == 0 { "{sentence}." } else { "{sentence}, with {away} away today." }
}

pub view TodayAtTheGate(waiting: [Waiting]) {
  if waiting.first_where(entry => not entry.is_away_today) is some(first) {
    <section class="banner">
      <h2>{first.guide.name}</h2>
      <p>"No. {first.guide.number} is first among those who are here today."</p>
    </section>
  }
  <dl class="stats">
    <div><dt>"In the line"</dt><dd>{waiting.size}</dd></div>
    <div><dt>"Away today"</dt><dd>{waiting.count(entry => entry.is_away_today)}</dd></div>
    <div><dt>"Drives today"</dt><dd>{waiting.sum(entry => entry.drives_today.size)}</dd></div>
  </dl>
}

pub view HowTurnsWork() {
  <section class="card stack how">
    <h2>"How turns work"</h2>
    <p>
      "Everyone has one turn in each round. A drive goes to the first guide in the line who can take it."
    </p>
    <p><strong>"Asked for by name? "</strong>"That drive uses up your next turn."</p>
    <p><strong>"Skipped for a language? "</strong>"You keep your place."</p>
    <p><strong>"Drive canceled? "</strong>"You get the same turn back."</p>
    <p>
      <strong>"Away? "</strong>
      "You keep your place, but can miss a later round if you're away for more than half of its drives."
    </p>
  </section>
}

pub fn ordinal(position: Int) -> Text { "{position}{suffix(position / 10 % 10, position % 10)}" }

table suffix(tens: Int, ones: Int) -> Str {
  1 | _ => "th"
  _ | 1 => "st"
  _ | 2 => "nd"
  _ | 3 => "rd"
  _ | _ => "th"
}

expect [1, 2, 3, 4, 11, 12, 21, 113].map(ordinal).join(" ")
  == "1st 2nd 3rd 4th 11th 12th 21st 113th"
