// Helpers for the tests of runs and of merging them.
import grants { Writable }
import ./message { CampaignId, Entry, Message, MessageId }
import ./run { Run, Writer }

pub fn sample(id: Size, due: Int = 0, campaign: Int = 1) -> Message {
  Message {
    due: Moment.from_seconds(due),
    id: MessageId(id),
    campaign: CampaignId(campaign),
    attempt: 1,
    recipient: "+234803{id.zero_pad(7)}",
    text: "Ẹ kú àárọ̀",
  }
}

pub fn write_run(
  edit folder: Writable,
  number: Size,
  messages: [Message],
  block_size: Size,
) -> Run? {
  var writer = Writer(number, block_size)
  for message in messages { writer.add(edit folder, Entry.of(message)) }
  writer.finish(edit folder)
}
