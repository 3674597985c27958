// After any fault, the reopened outbox has to match the model from just before the step that was
// cut off, or from just after it, and go on agreeing with that one.
import io
import outbox { Options }
import random
import system { FakeDisk }
import ./helpers { open, tiny }
import ./model { Model }
import ./pair { Pair, Setting, Step, look_alike }

with Fs, Disk, FileInfo, FileControl = harsh_disk()

fn harsh_disk() -> FakeDisk {
  var disk = FakeDisk.new()
  disk.garbles_torn_writes = true
  disk.shows_freed_blocks = true
  disk
}

// After a failed call or sync, the program restarts with whatever the disk still has cached.
type Fault = power_cut | failed_call | failed_sync

fn arm(fault: Fault, delay: Size) {
  match fault {
    :power_cut => Disk.power_loss_after = delay
    :failed_call => Disk.failing_calls = [delay]
    :failed_sync => Disk.syncs_before_failure = delay
  }
}

fn is_pending(fault: Fault) -> Bool {
  match fault {
    :power_cut => Disk.power_loss_after > 0
    :failed_call => not Disk.failing_calls.is_empty()
    :failed_sync => Disk.syncs_before_failure != 0
  }
}

fn clear(fault: Fault, seed: Int) {
  Disk.power_loss_after = -1
  Disk.failing_calls = []
  Disk.syncs_before_failure = none
  if fault is :power_cut { Disk.restart(seed) }
}

// Opens the outbox, and pairs it with the first of the models that it matches.
fn recover(possible: [Model], options: Options = tiny) -> Pair {
  var box = open(options)
  for candidate in possible {
    var model = copy candidate
    model.crash()
    if look_alike(box, model) { return Pair { box, model } }
  }

  panic("the outbox is in a state that it was never in")
}

// `possible` has the states that the disk may now hold, latest first.
data Ending { steps_done: Size, possible: List<Model> }

fn run_until_failure(take both: Pair, steps: [Step], may_lack_room: Bool = false) -> Ending {
  for steps_done, step in steps {
    before = copy both.model
    (if may_lack_room { both.try_step(step) } else { both.step(step) }) catch io.Error(failure) {
      if may_lack_room { expect failure.reason is not :full }
      return Ending { steps_done, possible: [both.model, before] }
    }
  }

  Ending { steps_done: steps.size, possible: [both.model] }
}

// This has every kind of record, both kinds of run, merges and compactions.
const sending_script: List<Step> = [
  :accept(0, [3, 1, 1, 5, 2]),
  :accept(1, [1]),
  :claim_due(1, 2),
  :settle([:retry(4), :receipt]),
  :accept(1, [6, 0, 3, 3]),
  :claim_due(3, 4),
  :cancel(1),
  :settle([:retry(0), :no_answer, :retry(2), :retry(2)]),
  :accept(2, [2, 2, 6]),
  :claim_due(5, 9),
  :accept(2, [4]),
]

// This claims past held texts, and then merges, releases and cancels them.
const holding_script: List<Step> = [
  :accept(0, [1, 3, 5]),
  :accept(1, [0, 2, 4]),
  :accept(2, [1, 4, 6]),
  :set(0, :pause),
  :set(1, :hours(3, 5)),
  :accept(3, [2]),
  :claim_due(2, 9),
  :settle([:retry(0), :receipt]),
  :claim_due(4, 3),
  :accept(0, [0]),
  :accept(2, [0]),
  :accept(3, [5]),
  :set(1, :deadline(5)),
  :set(0, :resume),
  :claim_due(5, 3),
]

// This frees ids whose cancelled texts are waiting, held, claimed and retried, and then merges
// them.
const freeing_script: List<Step> = [
  :accept(0, [1, 1, 3, 5]),
  :accept(1, [0, 2, 4]),
  :accept(2, [2, 6]),
  :set(1, :pause),
  :set(1, :deadline(2)),
  :claim_due(1, 9),
  :settle([:retry(4), :no_answer]),
  :cancel(0),
  :free(0),
  :accept(0, [2, 4]),
  :claim_due(2, 1),
  :free(1),
  :settle([:retry(0), :retry(3)]),
  :accept(1, [3]),
  :cancel(0),
  :free(0),
  :accept(0, [0]),
]

test "a fault at any point in a script loses nothing and repeats nothing" {
  set_time_limit(120s)
  try_each_fault(sending_script)
}

test "a fault at any point in holding and releasing loses nothing and repeats nothing" {
  set_time_limit(120s)
  try_each_fault(holding_script)
}

test "a fault at any point in freeing and reusing ids brings back no cancelled text" {
  set_time_limit(120s)
  try_each_fault(freeing_script)
}

fn try_each_fault(script: [Step]) {
  (fault, seed) =
    each((Fault.power_cut, each(0..4)), (Fault.failed_call, 0), (Fault.failed_sync, 0))
  var delay = 0
  loop {
    for name in io.list_names(".") { io.remove("./{name}") }
    fresh = Pair(tiny)
    arm(fault, delay)
    ending = run_until_failure(fresh, script)
    is_past_the_end = is_pending(fault)
    clear(fault, seed)

    // A second power cut shows whether the outbox built on anything that wasn't durable.
    rest = script[min(ending.steps_done + 1, script.size)..]
    resumed = run_until_failure(recover(ending.possible), rest)
    expect resumed.steps_done == rest.size
    Disk.restart(0)
    var last = recover(resumed.possible)
    last.drain()

    if is_past_the_end {
      expect ending.steps_done == script.size and delay > script.size
      break
    }

    delay += 1
  }
}

fn random_setting(edit rng: random.Rng) -> Setting {
  match rng.below(30) {
    0 => :deadline(rng.below(7))
    1 => :no_deadline
    2..=9 => :pause
    10..=21 => :resume
    else => :hours(rng.below(7), rng.below(7))
  }
}

// Which kinds of step to draw. Each has those of the one before.
type Mix = sending | holding | freeing

fn random_step(edit rng: random.Rng, mix: Mix) -> Step {
  if mix is :freeing and rng.below(4) == 0 {
    return if rng.below(4) == 0 { :cancel(rng.below(4)) } else { :free(rng.below(4)) }
  }

  if mix is not :sending and rng.below(4) == 0 {
    return :set(rng.below(4), random_setting(edit rng))
  }

  match rng.below(40) {
    0 => :cancel(rng.below(3))
    1..=14 => :accept(rng.below(4), List.filled_by(rng.below(7), _ => rng.below(7)))
    15..=27 => :claim_due(rng.below(7), u8(rng.below(6)))
    else => :settle(List.filled_by(rng.below(7), _ => match rng.below(3) {
      0 => :receipt
      1 => :retry(rng.below(7))
      else => :no_answer
    }))
  }
}

test "a long life of faults, some during recovery, loses nothing and repeats nothing" (seed: u32) {
  set_time_limit(120s)
  mix = each(Mix.all)
  var rng = random.new(seed), possible: List<Model> = [Model {}]
  for _ in 0..15 {
    while_opening = Fault.all[rng.below(3)]
    arm(while_opening, rng.below(15))
    { open(tiny).close() } catch io.Error(_) {}
    clear(while_opening, rng.below(1000))

    both = recover(possible)
    fault = Fault.all[rng.below(3)]
    arm(fault, rng.below(40))
    possible = run_until_failure(both, List.filled_by(10, _ => random_step(edit rng, mix))).possible
    clear(fault, rng.below(1000))
  }

  var last = recover(possible)
  last.drain()
}

test "after a batch that doesn't fit on the disk, earlier messages still go out" {
  var both = Pair(tiny)
  both.step(:accept(0, [1, 2, 3]))

  // Another program takes the room just after the outbox has looked.
  Disk.free_space.answer_next(:ok(Disk.free_bytes))
  Disk.free_bytes = 20_000
  ending = run_until_failure(both, [:accept(1, List.filled(1000, 1))])
  expect ending.steps_done == 0
  both = recover(ending.possible)
  expect both.model.accepted == 3
  both.drain()
}

fn pick(edit rng: random.Rng, sizes: [Size]) -> Size { sizes[rng.below(sizes.size)] }

fn random_options(edit rng: random.Rng) -> Options {
  Options {
    max_runs: pick(edit rng, [2, 3, 8, 64]),
    block_size: pick(edit rng, [60, 4000, 64 << 10]),
    journal_size: pick(edit rng, [200, 50_000, 8 << 20]),
    reserve: pick(edit rng, [0, 0, 300_000]),
  }
}

// Each step is repeated, since it takes many of one kind in a row to use up the room.
fn random_bursts(edit rng: random.Rng, mix: Mix) -> List<Step> {
  List.filled_by(5, _ => List.filled(rng.below(12), random_step(edit rng, mix))).join([])
}

test "however it fills its disk, the outbox opens, cancels, takes receipts and sends" (seed: u32) {
  set_time_limit(120s)
  mix = each(Mix.all)
  var rng = random.new(seed), possible: List<Model> = [Model {}]
  Disk.free_bytes = 250_000 + rng.below(500_000)
  for _ in 0..6 {
    var both = recover(possible, random_options(edit rng))
    both.padding = pick(edit rng, [100, 2000, 10_000, 60_000])
    fault = Fault.all[rng.below(3)]
    arm(fault, rng.below(300))
    possible = run_until_failure(both, random_bursts(edit rng, mix), may_lack_room: true).possible
    clear(fault, rng.below(1000))
  }

  var last = recover(possible, random_options(edit rng))
  last.step(:cancel(0))
  while not last.model.uncertain.is_empty() { last.step(:settle([:receipt])) }
  last.release_all()
  for _ in 0..last.model.waiting.size {
    last.step(:claim_due(6, 1))
    last.step(:settle([:receipt]))
  }

  last.drain()
}
