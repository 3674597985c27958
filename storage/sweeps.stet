// Which messages have been claimed, from runs that a held message keeps from moving on.
//
// A claim goes in order, so it takes everything up to its last message, from every run that there
// is, for every campaign that isn't held. That's a sweep. Remembering sweeps takes a few numbers
// for each campaign that has missed one, however many messages and runs it has.
import bytes { Bytes }
import ./message { CampaignId, Rank }

// A later run isn't covered, since it may have messages that are due earlier.
pub data Sweep { runs_below: Size, last: Rank }

pub fn Sweep.covers(self, run: Size, rank: Rank) -> Bool {
  run < @runs_below and not @last.is_before(rank)
}

// In each list, a later sweep has more runs and an earlier last message, or it would have replaced
// the one before. So there's seldom more than one, and never more than there were runs.
pub type Sweeps {
  pub readonly held_back: Map<CampaignId, List<Sweep>> = Map(),
  pub readonly others: List<Sweep> = [],
}

pub Sweeps is Bytes

pub fn Sweeps.new() -> Sweeps { Sweeps {} }

pub fn Sweeps.of(self, campaign: CampaignId) -> [Sweep] { @held_back.get(campaign) else @others }

// Whether a message in this run has been claimed from it.
pub fn Sweeps.covers(self, run: Size, campaign: CampaignId, rank: Rank) -> Bool {
  any_covers(@of(campaign), run, rank)
}

// Records a sweep for every campaign that isn't held, and forgets what none of `runs` needs.
pub fn Sweeps.add(edit self, latest: Sweep, held: Set<CampaignId>, runs: [Size]) {
  for campaign in held {
    if not @held_back.has(campaign) { @held_back[campaign] = @others }
  }

  for campaign, edit sweeps in @held_back {
    if not held.has(campaign) { sweeps = extended(sweeps, latest, runs) }
  }

  others = extended(@others, latest, runs)
  @held_back.retain((_, sweeps) => sweeps != others)
  @others = others
}

fn any_covers(sweeps: [Sweep], run: Size, rank: Rank) -> Bool {
  sweeps.any(sweep => sweep.covers(run, rank))
}

fn extended(sweeps: [Sweep], latest: Sweep, runs: [Size]) -> List<Sweep> {
  var kept = List<Sweep>()
  for sweep in sweeps {
    if latest.last.is_before(sweep.last) { keep_if_needed(edit kept, sweep, runs) }
  }

  keep_if_needed(edit kept, latest, runs)
  kept
}

fn keep_if_needed(edit kept: List<Sweep>, sweep: Sweep, runs: [Size]) {
  for run in runs {
    is_covered = kept.last() is some(previous) and previous.covers(run, sweep.last)
    if run < sweep.runs_below and not is_covered {
      kept.push(sweep)
      return
    }
  }
}
