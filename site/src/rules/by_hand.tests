// A count by hand, to compare with. It writes out paper ballots, and shares no code with the page.
import ./election { Rule }
import ./grid { Point }
import ./lineup { Cart }

fn paper_ballot(sunbather: Point, carts: [Cart]) -> List<Text> {
  slips = carts.map(it => {
    across = sunbather.x - (it.spot.column * 24 + 12)
    down = sunbather.y - (it.spot.row * 24 + 12)
    (across.pow(2) + down.pow(2), "{it.flavor.name}")
  })

  slips.sorted().map(slip => slip.1)
}

// Each cart's score, negated, and its name, with the winner first.
pub fn hand_count(rule: Rule, crowd: [Point], carts: [Cart]) -> List<(Int, Text)> {
  ballots = crowd.map(sunbather => paper_ballot(sunbather, carts))
  totals = carts
    .map(it => {
      name = "{it.flavor.name}"
      ranks = ballots.map(ballot => ballot.find(name) else panic("a cart isn't on a ballot"))
      score = if rule == :points {
        ranks.sum(rank => carts.size - 1 - rank)
      } else {
        ranks.count(rank => rank == 0)
      }

      (-score, name)
    })
    .sorted()

  if rule != :runoff { return totals }
  finalists = carts.filter(it => totals[..2].any(total => total.1 == it.flavor.name))
  hand_count(:single, crowd, finalists) + totals[2..]
}
