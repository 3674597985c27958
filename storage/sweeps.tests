import ./message { MessageId }

type Few = Int where 0 <= it <= 3
type Place = Int where 0 <= it <= 7
type Step = add_run | end_run(u8) | sweep(last: Place, held: List<Few>)

fn rank(place: Size) -> Rank {
  Rank { due: Moment.from_seconds(place / 2), id: MessageId(place % 2) }
}

test "sweeps cover what a list of them all would, with at most one for each run" (
  steps: List<Step>,
) {
  set_time_limit(120s)
  var sweeps = Sweeps(), runs = List<Size>(), next_run = 0, swept = Set<(Int, Int, Int)>()
  for step in steps {
    match step {
      :add_run => {
        runs.push(next_run)
        next_run += 1
      }
      :end_run(index) => if not runs.is_empty() { _ = runs.swap_remove(index % runs.size) }
      :sweep(last, held) => {
        held_ids = Set.of(held.map(id => CampaignId(id)))
        sweeps.add(Sweep { runs_below: next_run, last: rank(last) }, held_ids, runs)
        expect sweeps.others.size <= runs.size
        for run in runs {
          for id in 0..4 {
            for place in 0..8 {
              if place <= last and not held.has(id) { swept.add((run, id, place)) }
              expect sweeps.covers(run, CampaignId(id), rank(place)) == swept.has((run, id, place))
            }
          }
        }
      }
    }
  }
}

test "a campaign is forgotten once it has caught up" {
  var sweeps = Sweeps()
  sweeps.add(Sweep { runs_below: 1, last: rank(5) }, Set.of([CampaignId(1)]), [0])
  sweeps.add(Sweep { runs_below: 2, last: rank(3) }, Set(), [0, 1])
  expect sweeps.held_back.size == 1
  sweeps.add(Sweep { runs_below: 2, last: rank(6) }, Set(), [0, 1])
  expect sweeps.held_back.is_empty() and sweeps.others.size == 1
}
