// How two workers share out their leading jobs.
import ./jobs { JobId, Urgency }

// How many jobs a summary lists, and a deal shares out.
pub type Depth = u16 where it >= 1

// The jobs that have to move: the dealer's that it gives away, and the other's that it asks for.
pub data Deal { give: List<JobId>, ask_for: List<JobId> }

data Card { urgency: Urgency, is_mine: Bool }

// Deals the `depth` most urgent jobs of two summaries alternately. It stops there because a job
// that a summary left out could come next.
//
// The most urgent job stays where it is, since nobody can start a job that's traveling. But an
// idle dealer takes it, as the other worker is busy, or it would have had no job waiting.
pub fn deal(mine: [Urgency], theirs: [Urgency], depth: Depth, is_idle: Bool) -> Deal {
  cards = merged(mine, theirs)
  var is_my_turn = is_idle or cards.first()?.is_mine == true
  var moves = Deal { give: [], ask_for: [] }
  for card in cards.first_items(depth) {
    if card.is_mine and not is_my_turn { moves.give.push(card.urgency.job) }
    if is_my_turn and not card.is_mine { moves.ask_for.push(card.urgency.job) }
    is_my_turn = not is_my_turn
  }

  moves
}

// Their summary may be out of date, and list a job that has since come here.
fn merged(mine: [Urgency], theirs: [Urgency]) -> List<Card> {
  here = Set.of(mine.map(urgency => urgency.job))
  still_theirs = theirs.filter(urgency => not here.has(urgency.job))
  cards = mine.map(urgency => Card { urgency, is_mine: true })
    + still_theirs.map(urgency => Card { urgency, is_mine: false })
  cards.sorted_by(card => card.urgency)
}
