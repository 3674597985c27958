// Which messages have been claimed, from runs that a held message keeps from moving on.
//
// A claim goes in order, so it takes everything up to its last message, from every run that there
// is, for every campaign that isn't held. That's a sweep. Remembering sweeps takes a few numbers
// for each campaign that has missed one, however many messages and runs it has.
import bytes { Bytes }
import ./message { CampaignId, Rank }

// A later run isn't covered, since it may have messages that are due earlier.
pub data Sweep { runs_below: Size, last: Rank }

pub fn Sweep.covers(self, run: Size, rank: Rank) -> Bool {
  run < @runs_below and not @last.is_before(rank)
}

// In each list, a later sweep has more runs and an earlier last message, or it would have replaced
// the one before. So there's seldom more than one, and never more than there were runs.
pub type Sweeps {
  pub readonly held_back: Map<CampaignId, List<Sweep>> = Map(),
  pub readonly others: List<Sweep> = [],
}

pub Sweeps is Bytes

pub fn Sweeps.new() -> Sweeps { Sweeps {} }

pub fn Sweeps.of(self, campaign: CampaignId) -> [Sweep] { @held_back.get(campaign) else @others }

// Whether a message in this run has been claimed from it.
pub fn Sweeps.covers(self, run: Size, campaign: CampaignId, rank: Rank) -> Bool {
  any_covers(@of(campaign), run, rank)
}

// Records a sweep for every campaign that isn't held, and forgets what none of `runs` needs.
pub fn Sweeps.add(edit self, latest: Sweep, held: Set<CampaignId>, runs: [Size]) {
  proved require @are_below(latest.runs_below)
  claim @are_below(latest.runs_below)
  claim every campaign: CampaignId {
    before = (old self).of(campaign)
    if held.has(campaign) {
      @of(campaign) == before
    } else {
      extends(@of(campaign), before, latest, runs)
    }
  }

  for campaign in held {
    invariant every each: CampaignId { @of(each) == (old self).of(each) }
    invariant every each in held { _rest.has(each) or @held_back.has(each) }

    if not @held_back.has(campaign) { @held_back[campaign] = @others }
  }

  spec listed = @held_back
  for campaign, edit sweeps in @held_back {
    invariant every each: CampaignId { @held_back.has(each) == listed.has(each) }
    invariant every each, own in @held_back {
      before = (old self).of(each)
      all_below(own, latest.runs_below)
        and if held.has(each) or _rest.has(each) {
          own == before
        } else {
          extends(own, before, latest, runs)
        }
    }

    if not held.has(campaign) { sweeps = extended(sweeps, latest, runs) }
  }

  others = extended(@others, latest, runs)
  @held_back.retain((_, sweeps) => sweeps != others)
  @others = others
}

fn any_covers(sweeps: [Sweep], run: Size, rank: Rank) -> Bool {
  sweeps.any(sweep => sweep.covers(run, rank))
}

fn extended(sweeps: [Sweep], latest: Sweep, runs: [Size]) -> List<Sweep> {
  proved require all_below(sweeps, latest.runs_below)
  claim extends(result, sweeps, latest, runs) and all_below(result, latest.runs_below)

  var kept = List<Sweep>()
  for at, sweep in sweeps {
    invariant every each in kept { sweeps.has(each) }
    invariant every run in runs {
      every rank: Rank {
        if any_covers(sweeps[..at], run, rank) {
          any_covers(kept, run, rank) or latest.covers(run, rank)
        }
      }
    }

    if latest.last.is_before(sweep.last) { keep_if_needed(edit kept, sweep, runs) }
  }

  keep_if_needed(edit kept, latest, runs)
  kept
}

fn keep_if_needed(edit kept: List<Sweep>, sweep: Sweep, runs: [Size]) {
  claim kept == old kept or kept == old kept + [sweep]
  claim extends(kept, old kept, sweep, runs)

  for run in runs {
    is_covered = kept.last() is some(previous) and previous.covers(run, sweep.last)
    if run < sweep.runs_below and not is_covered {
      kept.push(sweep)
      return
    }
  }
}

// Whether no sweep covers a run with this number or a later one.
pub spec fn Sweeps.are_below(self, run: Size) -> Bool {
  all_below(@others, run) and every _, sweeps in @held_back { all_below(sweeps, run) }
}

spec fn all_below(sweeps: [Sweep], run: Size) -> Bool {
  every sweep in sweeps { sweep.runs_below <= run }
}

// Whether, in each of these runs, `after` covers just what `before` or `latest` does.
spec fn extends(after: [Sweep], before: [Sweep], latest: Sweep, runs: [Size]) -> Bool {
  every run in runs {
    every rank: Rank {
      any_covers(after, run, rank) == (any_covers(before, run, rank) or latest.covers(run, rank))
    }
  }
}
