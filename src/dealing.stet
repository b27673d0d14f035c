// How two workers share out their leading jobs.
import ./jobs { JobId, Urgency, is_in_order }

// How many jobs a summary lists, and a deal shares out.
pub type Depth = u16 where it >= 1

// The jobs that have to move: the dealer's that it gives away, and the other's that it asks for.
pub data Deal { give: List<JobId>, ask_for: List<JobId> }

data Card { urgency: Urgency, is_mine: Bool }

spec fn lists(summary: [Urgency], id: JobId) -> Bool {
  any urgency in summary { urgency.job == id }
}

// How many jobs of the two summaries are more urgent. One that's in both counts as the dealer's.
spec fn rank(urgency: Urgency, mine: [Urgency], theirs: [Urgency]) -> Int {
  mine.count(other => other < urgency)
    + theirs.count(other => other < urgency and not lists(mine, other.job))
}

// Whether the jobs that move are just those that leave the two workers with alternate ranks, as
// far as `depth`. This goes by counting, so it shares nothing with the code's merge.
pub spec fn Deal.alternates(
  self,
  mine: [Urgency],
  theirs: [Urgency],
  depth: Int,
  is_idle: Bool,
) -> Bool {
  takes_first = is_idle or (mine.size > 0 and rank(mine[0], mine, theirs) == 0)
  my_parity = if takes_first { 0 } else { 1 }
  (every id: JobId {
    @give.has(id) == any urgency in mine {
      urgency.job == id
        and rank(urgency, mine, theirs) < depth
        and rank(urgency, mine, theirs) % 2 != my_parity
    }
  })
    and every id: JobId {
      @ask_for.has(id)
        == (not lists(mine, id) and any urgency in theirs {
          urgency.job == id
            and rank(urgency, mine, theirs) < depth
            and rank(urgency, mine, theirs) % 2 == my_parity
        })
    }
}

// Deals the `depth` most urgent jobs of two summaries alternately. It stops there because a job
// that a summary left out could come next.
//
// The most urgent job stays where it is, since nobody can start a job that's traveling. But an
// idle dealer takes it, as the other worker is busy, or it would have had no job waiting.
pub fn deal(mine: [Urgency], theirs: [Urgency], depth: Depth, is_idle: Bool) -> Deal {
  proved require is_in_order(mine) and is_in_order(theirs)

  claim result.alternates(mine, theirs, depth, is_idle)

  cards = merged(mine, theirs)
  var is_my_turn = is_idle or cards.first()?.is_mine == true
  var moves = Deal { give: [], ask_for: [] }
  spec my_parity = if is_my_turn { 0 } else { 1 }
  prove is_my_turn == (is_idle or (mine.size > 0 and rank(mine[0], mine, theirs) == 0))
  for at, card in cards.first_items(depth) {
    invariant is_my_turn == (at % 2 == my_parity)
    invariant every id: JobId {
      moves.give.has(id) == any done in 0..at {
        cards[done].urgency.job == id and cards[done].is_mine and done % 2 != my_parity
      }
    }

    invariant every id: JobId {
      moves.ask_for.has(id) == any done in 0..at {
        cards[done].urgency.job == id and not cards[done].is_mine and done % 2 == my_parity
      }
    }

    if card.is_mine and not is_my_turn { moves.give.push(card.urgency.job) }
    if is_my_turn and not card.is_mine { moves.ask_for.push(card.urgency.job) }
    is_my_turn = not is_my_turn
  }

  moves
}

// Their summary may be out of date, and list a job that has since come here.
fn merged(mine: [Urgency], theirs: [Urgency]) -> List<Card> {
  proved require is_in_order(mine) and is_in_order(theirs)

  claim every card in result {
    if card.is_mine {
      mine.has(card.urgency)
    } else {
      theirs.has(card.urgency) and not lists(mine, card.urgency.job)
    }
  }

  claim every urgency in mine { result.has(Card { urgency, is_mine: true }) }
  claim every urgency in theirs {
    lists(mine, urgency.job) or result.has(Card { urgency, is_mine: false })
  }

  claim every at, card in result { rank(card.urgency, mine, theirs) == at }

  here = Set.of(mine.map(urgency => urgency.job))
  still_theirs = theirs.filter(urgency => not here.has(urgency.job))
  cards = mine.map(urgency => Card { urgency, is_mine: true })
    + still_theirs.map(urgency => Card { urgency, is_mine: false })
  spec unsorted = cards
  in_order = cards.sorted_by(card => card.urgency)

  // No two cards tie, so each has just the earlier ones ahead of it.
  prove still_theirs == theirs.filter(other => not lists(mine, other.job))
  prove is_in_order(still_theirs)
  prove unsorted.all_distinct(card => card.urgency)
  proof permutation_distinct(in_order, unsorted, card => card.urgency)
  prove every at, card in in_order { rank(card.urgency, mine, theirs) == at } by {
    count_ahead(in_order, at)
    prove unsorted.count(other => other.urgency < card.urgency) == at
    prove mine.count(other => other < card.urgency)
        + still_theirs.count(other => other < card.urgency)
      == at
    count_filtered(theirs, other => not lists(mine, other.job), other => other < card.urgency)
  }

  in_order
}

proof fn count_ahead(cards: [Card], at: Int) {
  require 0 <= at < cards.size
  require every card in cards[..at] { card.urgency < cards[at].urgency }
  require every card in cards[at..] { not (card.urgency < cards[at].urgency) }

  claim cards.count(card => card.urgency < cards[at].urgency) == at
}

proof fn count_filtered(line: [Urgency], keeps: fn(Urgency) -> Bool, counts: fn(Urgency) -> Bool) {
  claim line.filter(keeps).count(counts) == line.count(each => counts(each) and keeps(each))
}
