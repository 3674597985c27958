// The plain version of the outbox, written from the spec. It shares only its types with the
// package.
import outbox { CampaignId, Draft, Hours, Message, MessageId, Outcome, Settings, Status }

pub data Model {
  accepted: Size = 0,
  waiting: List<Message> = [],
  in_flight: List<Message> = [],
  uncertain: List<Message> = [],
  cancelled: List<CampaignId> = [],
  not_to_retry: List<MessageId> = [],  // These were unsettled when their campaign's id was freed.
  paused: List<CampaignId> = [],
  hours: Map<CampaignId, Hours> = Map(),
  deadlines: Map<CampaignId, Moment> = Map(),
}

fn in_order(messages: [Message]) -> List<Message> { messages.sorted_by(m => (m.due, m.id)) }

pub fn Model.accept(edit self, campaign: CampaignId, drafts: [Draft]) {
  for draft in drafts {
    Draft { due, recipient, text } = draft
    @waiting.push(Message { due, id: MessageId(@accepted), campaign, attempt: 1, recipient, text })
    @accepted += 1
  }
}

pub fn Model.claim_due(edit self, now: Moment, limit: Size) -> List<Message> {
  for campaign, deadline in @deadlines {
    if deadline <= now { @cancelled.push_unique(campaign) }
  }

  var batch = in_order(@waiting.filter(m => m.due <= now and not @cancelled.has(m.campaign)))
  batch.retain(m => not @is_held(m.campaign, now))
  batch.truncate(limit)
  @waiting.retain(m => not batch.has(m))
  @in_flight.extend(batch)
  batch
}

fn Model.is_held(self, campaign: CampaignId, now: Moment) -> Bool {
  if @paused.has(campaign) { return true }
  hours = @hours.get(campaign) else return false

  // It's outside its hours if they ended more recently than they started.
  local = now.seconds() + 60 * hours.offset_minutes
  since_end = (local - 60 * hours.end_minute).floor_mod(86_400)
  since_end < (local - 60 * hours.start_minute).floor_mod(86_400)
}

pub fn Model.settle(edit self, outcome: Outcome) {
  id = match outcome {
    :receipt(named) | :retry(named, _, _) => named
  }

  for message in @in_flight + @uncertain {
    if message.id == id and outcome is :retry(_, failed, due) and not @not_to_retry.has(id) {
      @waiting.push(Message { ..message, due, attempt: failed + 1 })
    }
  }

  @in_flight.retain(m => m.id != id)
  @uncertain.retain(m => m.id != id)
}

// Forgets all about a cancelled campaign, except that its unsettled messages have to be settled.
pub fn Model.free(edit self, campaign: CampaignId) {
  if not @cancelled.has(campaign) { return }
  @cancelled.retain(other => other != campaign)
  @paused.retain(other => other != campaign)
  @hours.swap_remove(campaign)
  @deadlines.swap_remove(campaign)
  @waiting.retain(m => m.campaign != campaign)
  for message in @in_flight + @uncertain {
    if message.campaign == campaign { @not_to_retry.push(message.id) }
  }
}

pub fn Model.status(self, campaign: CampaignId) -> Status {
  if @cancelled.has(campaign) { return :cancelled }
  :active(Settings {
    is_paused: @paused.has(campaign),
    hours: @hours.get(campaign),
    deadline: @deadlines.get(campaign),
  })
}

pub fn Model.crash(edit self) {
  @uncertain = in_order(@uncertain + @in_flight)
  @in_flight.clear()
}
