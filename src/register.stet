// The register itself: what became of each guide's turn in each round.
import fields
import server/backend { User }
import ./drive { Need }
import ./rounds
import ./state { Guide, GuideNumber, State }
import ./turns { Round }

const rounds_per_page = 6

pub type Turn = open | driven(Need) | missed | not_in_line

pub data Entry { number: GuideNumber, name: Text, turns: List<Turn> }

pub Entry is fields.Fields

// `earlier` and `later` are what to pass as `from` for the neighboring pages.
pub data Page { rounds: List<Round>, entries: List<Entry>, earlier: Round?, later: Round? }

// With no `from`, the page ends one round after the current one, to show the turns taken early.
export query page(_: User, db: State, from: Round?) -> Page {
  guides = db.guides.all().to_list()
  furthest = guides.map(row => row.1.turns.fresh).max() else 1
  first = max(1, min(from else (rounds.current(db) + 2 - rounds_per_page), furthest))
  shown = List.filled_by(rounds_per_page, i => first + i)
  entries = guides.map(((number, guide)) => Entry {
    number,
    name: guide.name,
    turns: shown.map(round => turn(db, number, guide, round)),
  })

  Page {
    rounds: shown,
    entries: entries.filter(entry => entry.turns.any(it => it is not :not_in_line)),
    earlier: if first > 1 { max(1, first - rounds_per_page) } else { none },
    later: if first + rounds_per_page < furthest { first + rounds_per_page } else { none },
  }
}

fn turn(db: State, number: GuideNumber, guide: Guide, round: Round) -> Turn {
  if db.drives.find(it => it.turn, (number, round)) is some((_, saved)) {
    return :driven(saved.need)
  }

  if db.missed.has((round, number)) { return :missed }
  if guide.turns.is_open(round) and not guide.has_left { :open } else { :not_in_line }
}
