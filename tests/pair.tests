// Takes the same steps in an outbox and in the model, and expects the same answers.
import outbox {
  CampaignCancelled, CampaignId, Draft, Hours, MessageId, NoRoom, Options, Outbox, Outcome,
}
import ./helpers { open }
import ./model { Model }

// With so few values, times tie and steps name the same campaign.
pub type Minute = Int where 0 <= it <= 6
pub type Campaign = Int where 0 <= it <= 3

pub type Verdict = receipt | retry(Minute) | no_answer

pub type Setting =
  | pause
  | resume
  | hours(start: Minute, end: Minute)  // Equal times stand for no hours.
  | deadline(Minute)
  | no_deadline

pub type Step =
  | accept(Campaign, List<Minute>)
  | claim_due(Minute, limit: u8)
  | settle(List<Verdict>)  // These are for the messages in flight, and then the uncertain ones.
  | cancel(Campaign)
  | free(Campaign)
  | set(Campaign, Setting)

fn at_minute(minute: Int) -> Moment { Moment.epoch() + 1m * minute }

// Each new text is made longer by `padding` bytes.
pub unique type Pair { pub box: Outbox, pub model: Model, pub padding: Size = 0 }

pub fn Pair.new(options: Options) -> Pair { Pair { box: open(options), model: Model {} } }

// The model goes first, so it has taken the step even if the outbox fails.
pub fn Pair.step(edit self, step: Step) {
  match step {
    :accept(campaign, minutes) => @accept(CampaignId(campaign), minutes)
    :claim_due(minute, limit) => {
      expected = @model.claim_due(at_minute(minute), limit)
      batch = @box.claim_due(at_minute(minute), limit)
      expect batch == expected
    }
    :settle(verdicts) => @settle(verdicts)
    :cancel(campaign) => {
      @model.cancelled.push(CampaignId(campaign))
      @box.cancel(CampaignId(campaign))
    }
    :free(campaign) => {
      @model.free(CampaignId(campaign))
      @box.free(CampaignId(campaign))
    }
    :set(campaign, setting) => if @model.cancelled.has(CampaignId(campaign)) {
      expect @set(CampaignId(campaign), setting) fails CampaignCancelled { .. }
    } else {
      @set(CampaignId(campaign), setting)
    }
  }

  expect look_alike(@box, @model)
}

// Whether the two give the same answers to every call that changes nothing.
pub fn look_alike(box: Outbox, model: Model) -> Bool {
  box.uncertain() == model.uncertain
    and box.next_id() == MessageId(model.accepted)
    and [0, 1, 2, 3].all(id => box.status(CampaignId(id)) == model.status(CampaignId(id)))
}

// Takes a step that there may be no room for. If it's refused, the model leaves it out.
pub fn Pair.try_step(edit self, step: Step) {
  before = copy @model
  @step(step) catch NoRoom(_) {
    @model = before
    expect look_alike(@box, @model)
  }
}

pub fn Pair.release_all(edit self) {
  for campaign in 0..=3 {
    for setting in [Setting.resume, :hours(0, 0), :no_deadline] { @step(:set(campaign, setting)) }
  }
}

// Expects the outbox to hold just the messages that the model does.
pub fn Pair.drain(edit self) {
  @release_all()
  (end, limit) = (at_minute(99), @model.accepted + 1)
  batch = @box.claim_due(end, limit)
  expect batch == @model.claim_due(end, limit)
}

fn Pair.accept(edit self, campaign: CampaignId, minutes: [Minute]) {
  first = @model.accepted
  drafts = List.filled_by(minutes.size, index => Draft {
    due: at_minute(minutes[index]),
    recipient: "+234803{(first + index).zero_pad(7)}",
    text: "₦{first + index}{" ".repeat(@padding)}",
  })

  if @model.cancelled.has(campaign) {
    expect @box.accept(campaign, drafts) fails CampaignCancelled { .. }
    return
  }

  @model.accept(campaign, drafts)
  first_id = @box.accept(campaign, drafts)
  expect first_id == MessageId(first)
}

fn Pair.settle(edit self, verdicts: [Verdict]) {
  claimed = @model.in_flight + @model.uncertain
  var outcomes = List<Outcome>()
  for index, verdict in verdicts.first_items(claimed.size) {
    sent = claimed[index]
    match verdict {
      :receipt => outcomes.push(:receipt(sent.id))
      :retry(minute) => outcomes.push(:retry(sent.id, sent.attempt, at_minute(minute)))
      :no_answer => {}
    }
  }

  for outcome in outcomes { @model.settle(outcome) }
  @box.settle(outcomes)
}

fn Pair.set(edit self, campaign: CampaignId, setting: Setting) {
  match setting {
    :pause => {
      @model.paused.push(campaign)
      @box.pause(campaign)
    }
    :resume => {
      @model.paused.retain(other => other != campaign)
      @box.resume(campaign)
    }
    :hours(start, end) if start == end => {
      @model.hours.swap_remove(campaign)
      @box.set_hours(campaign, none)
    }
    :hours(start, end) => {
      hours = Hours(1h + 1m * start, 1h + 1m * end, offset: 1h)
      @model.hours[campaign] = hours
      @box.set_hours(campaign, hours)
    }
    :deadline(minute) => {
      @model.deadlines[campaign] = at_minute(minute)
      @box.set_deadline(campaign, at_minute(minute))
    }
    :no_deadline => {
      @model.deadlines.swap_remove(campaign)
      @box.set_deadline(campaign, none)
    }
  }
}
