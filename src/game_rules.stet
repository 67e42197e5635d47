// What the commands may do to a game. The claims in game.stet are stated in these terms.
part of game

spec fn keeps_wins(before: [Route?], after: [Route?]) -> Bool {
  after.size == before.size and every at, mooring in before {
    if mooring is some(best) {
      after[at] is some(kept) and kept.steps.size <= best.steps.size
    }
  }
}

// A win leaves the shorter of it and the field's last entry. Nothing else in the logbook changes.
spec fn Game.has_logged(self, before: Game) -> Bool {
  :won(route) = before.attempt.moor() else return @moorings == before.moorings
  kept = @moorings[before.stop] else return false
  (kept == route or kept == before.moorings[before.stop])
    and kept.steps.size <= route.steps.size
    and @moorings == before.moorings.with_item_at(before.stop, kept)
}
