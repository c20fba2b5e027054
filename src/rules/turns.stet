// How a turn is used, given back, and gained or lost by joining the line. misses.stet has the only
// other way to lose one.
part of rules

pub fn on_turns(before: State, after: State, edit tx: Tx) {
  uses_turn = drives_use_turns(before, after)
  tx.guard_rule("a drive uses up its guide's next turn", uses_turn)
  proved require if starts_valid(before, tx) { uses_turn }

  keeps_places = places_are_kept(before, after)
  tx.guard_rule("a guide moves back only by getting a drive", keeps_places)
  proved require if starts_valid(before, tx) { keeps_places }

  gives_back = endings_give_turns_back(before, after)
  tx.guard_rule("a canceled drive gives its turn back", gives_back)
  proved require if starts_valid(before, tx) { gives_back }

  explains_gains = gained_turns_are_explained(before, after)
  tx.guard_rule(
    "a turn comes back only when its drive ends or its miss is struck out",
    explains_gains,
  )
  proved require if starts_valid(before, tx) { explains_gains }

  starts_fairly = joiners_have_rounds_to_come(before, after)
  tx.guard_rule("a guide joins with just the rounds that haven't gone by", starts_fairly)
  proved require if starts_valid(before, tx) { starts_fairly }
}

fn drives_use_turns(before: State, after: State) -> Bool {
  all_new_drives(before, after, drive => {
    before.guides.get(drive.guide)?.turns.next() == drive.round
      and after.guides.get(drive.guide)?.turns.is_open(drive.round) == false
  })
}

fn places_are_kept(before: State, after: State) -> Bool {
  after.guides.all_changes(before.guides, (number, was, now) => {
    place = was?.turns.next() else return true
    guide = now else return false
    was?.has_left == true or guide.turns.is_open(place) or after.has_driven(number, place)
  })
}

fn endings_give_turns_back(before: State, after: State) -> Bool {
  after.drives.all_changes(before.drives, (_, was, now) => {
    drive = was else return true
    now?.ending == drive.ending
      or after.guides.get(drive.guide)?.turns.is_open(drive.round) != false
  })
}

fn gained_turns_are_explained(before: State, after: State) -> Bool {
  after.guides.all_changes(before.guides, (number, was, now) => {
    (some(old_guide), some(new_guide)) = (was, now) else return true
    new_guide.turns.all_open_but_not_in(old_guide.turns, round => {
      (before.has_driven(number, round) or before.missed.has((round, number)))
        and not after.has_driven(number, round)
        and not after.missed.has((round, number))
    })
  })
}

// A new guide has a turn in each round that hasn't gone by, and in no other. One who is put back
// keeps just those of theirs.
fn joiners_have_rounds_to_come(before: State, after: State) -> Bool {
  after.guides.all_changes(before.guides, (number, was, now) => {
    guide = now else return true
    if was is some(old_guide) and (guide.has_left or not old_guide.has_left) { return true }
    to_come = rounds.open_to_joiners(before)
    old_turns = was?.turns else to_come
    (was is not none or before.guides.size() < number <= after.guides.size())
      and guide.turns.all_open_but_not_in(to_come, _ => false)
      and old_turns.all_open_but_not_in(guide.turns, round => not to_come.is_open(round))
  })
}
