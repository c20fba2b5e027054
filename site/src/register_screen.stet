// The register, laid out as it would be on paper, with a row for each guide and a column for each
// round.
import extra/data_table { DataTable, column }
import ../../src/register { Turn }
import ./dates
import ./guide_name { GuideLink }
import ./layout { Shell }

view RegisterScreen(from: Int? = none) at "/register" in Shell {
  live page = await Server.register.page(from)
  live columns = [column("name", "Guide")]
    + @page.rounds.map(round => column("{round}", "Round {round}", has_data: false))
  live table = data_table.table(@page.entries, entry => "{entry.number}", @columns)

  <title>"The register"</title>
  <header>
    <hgroup><h1>"The register"</h1><p>"What became of each guide's turn in each round."</p></hgroup>
    if @page.earlier is some(round) {
      <a class="button" href="/register?from={round}">"Earlier rounds"</a>
    }
    if @page.later is some(round) {
      <a class="button" href="/register?from={round}">"Later rounds"</a>
    }
  </header>
  <DataTable
    table={@table}
    label="Turns"
    empty="No guides have been added yet."
    cards={false}
    class="pin-first"
  >
    view cell(entry, field) {
      if @page.rounds.find_where(round => "{round}" == field) is some(i) {
        <TurnCell turn={entry.turns[i]}/>
      } else {
        <GuideLink number={entry.number} name={entry.name}/>
      }
    }
  </DataTable>
}

view TurnCell(turn: Turn) {
  match turn {
    :driven(need) => <a
      class="turn driven"
      class.by-name={need.asked_for is not none}
      href="/drives?day={need.day}"
    >
      {dates.brief(need.day)}
      if need.asked_for is not none {
        <small>" by name"</small>
      } else if need.language is some(language) {
        <small>" {language.label}"</small>
      }
    </a>
    :missed => <span class="turn missed">"Away"</span>
    :open => <span class="turn open">"To come"</span>
    :not_in_line => <span class="turn">"Not in line"</span>
  }
}
