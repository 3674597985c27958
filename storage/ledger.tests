const promo = CampaignId(1)

fn Ledger.accept_two(edit self) {
  @apply(:accepted(Run { number: @next_run, contents: :file_of_size(100) }, 2))
}

// Which of the first six ids would be cancelled, if they were this campaign's.
fn Ledger.cancelled_ids(self, campaign: CampaignId) -> List<Int> {
  [0, 1, 2, 3, 4, 5].filter(id => @is_cancelled(campaign, MessageId(id)))
}

test "freeing an id leaves just its earlier messages cancelled" {
  var ledger = Ledger()
  for earlier in [2, 4] {
    ledger.accept_two()
    ledger.apply(:cancelled(promo))
    expect ledger.cancelled_ids(promo).size == 6

    ledger.apply(:freed(promo))
    ledger = try bytes.try_decode<Ledger>(bytes.encode(ledger))
    expect ledger.cancelled_ids(promo) == List.filled_by(earlier, id => id)
    expect ledger.cancelled_ids(CampaignId(2)).is_empty()
  }
}
