// One guide's turns. They have one in each round, and it stays open until something uses it.

pub type Round = Int

// Every round from `fresh` on is open, and so are the earlier ones in `held`.
pub data Turns { fresh: Round, held: List<Round> = [] }

pub fn Turns.starting_in(round: Round) -> Turns {
  claim every other: Round { result.is_open(other) == (other >= round) }

  Turns { fresh: round }
}

pub fn Turns.is_open(self, round: Round) -> Bool { round >= @fresh or @held.has(round) }

// The earliest open turn, which is what sets the guide's place in the line.
pub fn Turns.next(self) -> Round {
  claim @is_open(result)
  claim every round: Round {
    if @is_open(round) { result <= round }
  }

  min(@held.min() else @fresh, @fresh)
}

pub fn Turns.use(edit self, round: Round) {
  claim every other: Round {
    @is_open(other) == ((old self).is_open(other) and other != round)
  }

  while @fresh <= round {
    invariant every other: Round { @is_open(other) == (old self).is_open(other) }

    @held.push(@fresh)
    @fresh += 1
  }

  @held.retain(other => other != round)
}

pub fn Turns.give_back(edit self, round: Round) {
  claim every other: Round {
    @is_open(other) == ((old self).is_open(other) or other == round)
  }

  if not @is_open(round) { @held.push(round) }
}

// Gives up each turn that isn't also open in `kept`. Any that were taken early stay used.
pub fn Turns.keep_only(edit self, kept: Turns) {
  claim every round: Round {
    @is_open(round) == ((old self).is_open(round) and kept.is_open(round))
  }

  @held = @held.filter(round => kept.is_open(round)) + kept.held.filter(round => round >= @fresh)
  @fresh = max(@fresh, kept.fresh)
}

// Tests each round that's open in these turns, and not in `other`.
pub fn Turns.all_open_but_not_in(self, other: Turns, rule: fn(Round) -> Bool) -> Bool {
  every round in @next()..other.fresh { not @is_open(round) or other.is_open(round) or rule(round) }
}

// The rules on turns that are lost and gained would say less if that skipped a round.
pub proof fn no_round_is_skipped(these: Turns, other: Turns, round: Round) {
  claim these.all_open_but_not_in(other, it => it != round)
    == (not these.is_open(round) or other.is_open(round))
}
