// Folders that earlier versions wrote, oldest first. Never change these bytes.
import codec
import io
import outbox { CampaignCancelled, CampaignId, NoRoom, Options, Outbox, Settings }
import system { FakeDisk }
import ./filling { send_all }
import ./helpers {
  alerts, at, claim_texts, draft, drafts, ids, ids_below, now, open, promo, texts, tiny,
}

with Fs, Disk, FileInfo, FileControl = FakeDisk.new()

fn restore(name: Str, hex: Str) {
  io.save("./{name}", codec.from_hex(hex) else panic("each file is given in hex"))
}

// This was written before records had spares. It accepts "a" and "b", claims "a", and cancels
// campaign 2.
const first_format = [
  "1800000000000000761424a72baadc982ee28027b1677d008578380b3c417c96bc09f70000606060",
  "2900000000000000af44463562df23fec2802a83766bed8245dd00c1ee255200000201022b320161",
  "00010201022b320162826e5602c700000228000000000000002dc21071f5458c32c296bca106b805",
  "d85d8d64639dd8f304fb422b32000101416100a102076445dd00826e5602c7000904000000000000",
  "001463fc8310e0cb29c1417c02",
].join("")

// This has the same changes, with spares.
const second_format = [
  "1800000000000000891222de8d6a8b012ee28027b1677d808578380b3c417c96bc09f70000606060",
  "2900000000000000af44463562df23fec2802a83766bed8245dd00c1ee255200000201022b320161",
  "00010201022b320162826e5602c70000022900000000000000af44463562df23fec2802a83766bed",
  "8245dd00c1ee255200000201022b32016100010201022b320162826e5602c7000002280000000000",
  "00002dc2107198df0f69c296bca106b805d85d8d64639dd8f304fb422b32000101416100a1020764",
  "45dd00826e5602c7000928000000000000002dc2107198df0f69c296bca106b805d85d8d64639dd8",
  "f304fb422b32000101416100a102076445dd00826e5602c7000904000000000000001463fc83f8c9",
  "546dc1417c0204000000000000001463fc83f8c9546dc1417c02",
].join("")

test "a journal in either format is read" {
  restore("journal", each(first_format, second_format))
  var box = open()
  expect texts(box.uncertain()) == "a"
  expect claim_texts(edit box, now, 9) == "b"
  expect box.accept(CampaignId(2), []) fails CampaignCancelled { .. }
}

// This was written before there was a reserve, and holds 100 texts that are due.
const journal_before_reserve = [
  "eb020000000000004632413dde27984cff66af9996d01c808578380b3c417c96bc09f70118646060620083766bed",
  "8245dd00c1ee2559bc02000002010001610001020100016100020201000161000302010001610004020100016100",
  "05020100016100060201000161000702010001610008020100016100090201000161000a0201000161000b020100",
  "0161000c0201000161000d0201000161000e0201000161000f020100016100100201000161001102010001610012",
  "02010001610013020100016100140201000161001502010001610016020100016100170201000161001802010001",
  "6100190201000161001a0201000161001b0201000161001c0201000161001d0201000161001e0201000161001f02",
  "01000161002002010001610021020100016100220201000161002302010001610024020100016100250201000161",
  "00260201000161002702010001610028020100016100290201000161002a0201000161002b0201000161002c0201",
  "000161002d0201000161002e0201000161002f020100016100300201000161003102010001610032020100016100",
  "33020100016100340201000161003502010001610036020100016100370201000161003802010001610039020100",
  "0161003a0201000161003b0201000161003c0201000161003d0201000161003e0201000161003f02010001610040",
  "02010001610041020100016100420201000161004302010001610044020100016100450201000161004602010001",
  "61004702010001610048020100016100490201000161004a0201000161004b0201000161004c0201000161004d02",
  "01000161004e0201000161004f020100016100500201000161005102010001610052020100016100530201000161",
  "005402010001610055020100016100560201000161005702010001610058020100016100590201000161005a0201",
  "000161005b0201000161005c0201000161005d0201000161005e0201000161005f02010001610060020100016100",
  "6102010001610062020100016100630201000161826e5602c70000",
].join("")

test "an earlier folder with half of its reserve free refuses new texts, and sends its own" {
  restore("journal", journal_before_reserve)
  reserve = Options {}.reserve
  Disk.free_bytes = reserve / 2
  var box = open()
  expect box.accept(promo, drafts(1)) fails NoRoom {}
  expect ids(send_all(edit box)) == ids_below(100)

  box.close()
  expect open(Options { reserve: reserve / 4 }).accept(promo, drafts(1)) succeeds
}

// These were written before there were settings. Campaign 1's a1, c3 and e5 were merged with
// campaign 2's b2, d4 and f6. Then campaign 3 was given x2, a1 was claimed, and 3 was cancelled.
const journal_before_settings = [
  "500000000000000078f7b369a1fbaed6057f358e11b1de808578380b3c417c96bc09f704076060640283766bed82",
  "45dd02c123c41879826e5602c700000383766bed8245dd03c1ee254f8092f401060601042b323334027832826e56",
  "02c700002e0000000000000014aefc83990679c3c296bca106b805d85d8d64639dd8f304fb442b32333400010142",
  "61311a40420fa102076445dd02826e5602c7000e2e0000000000000014aefc83990679c3c296bca106b805d85d8d",
  "64639dd8f304fb442b3233340001014261311a40420fa102076445dd02826e5602c7000e040000000000000017e0",
  "97719af0bd58c1417c03040000000000000017e097719af0bd58c1417c03",
].join("")

const run_before_settings = [
  "2c00000000000000f8cb5601772cb03b80897a000201042b3233340261318092f401030401042b32333402623280",
  "9bee02010201042b3233340263332d00000000000000926f910cc256ade680a4e803040401042b32333402643480",
  "ade204020201042b32333402653580b6dc05050401042b323334026636",
].join("")

fn open_from_before_settings() -> Outbox {
  io.save("has-journal", "")
  restore("journal", journal_before_settings)
  restore("run-2", run_before_settings)
  open(tiny)
}

test "an earlier folder opens with no settings, and its campaigns can be held" {
  var box = open_from_before_settings()
  expect texts(box.uncertain()) == "a1" and box.status(CampaignId(3)) == :cancelled
  for campaign in [promo, alerts] { expect box.status(campaign) == :active(Settings {}) }
  box.pause(promo)
  expect claim_texts(edit box, at(9)) == "b2 d4 f6"
  box.resume(promo)
  expect claim_texts(edit box, at(9)) == "c3 e5"
}

test "freeing an id in that earlier folder doesn't bring back its cancelled text" {
  var box = open_from_before_settings()
  box.free(CampaignId(3))
  expect claim_texts(edit box, at(9)) == "b2 c3 d4 e5 f6"
}

// This was written before ids could be freed. Campaign 1 has A, due at second 1. Campaign 3's
// cancel is in the snapshot, and campaign 4's is a record.
const journal_before_freeing = [
  "25000000000000000bebe8280e211c966dc4c160d8320580870e1378380b3cab7b417c96bc09f7600000829d1757",
  "ea60606103606024000000000000002f60ec44eb3859adc2802a83766bed8245dd00c1ee254d80897a000201042b",
  "3233340141826e5602c700000124000000000000002f60ec44eb3859adc2802a83766bed8245dd00c1ee254d8089",
  "7a000201042b3233340141826e5602c70000010400000000000000fc845da5054269f2c1417c0404000000000000",
  "00fc845da5054269f2c1417c04",
].join("")

test "an earlier folder's cancelled ids can be freed" {
  io.save("has-journal", "")
  restore("journal", journal_before_freeing)
  var box = open(tiny)
  expect box.status(CampaignId(3)) == :cancelled
  box.free(CampaignId(3))
  _ = box.accept(CampaignId(3), [draft("B", at(2))])
  expect claim_texts(edit box, at(2)) == "A B"
  expect box.accept(CampaignId(4), [draft("C", at(2))]) fails CampaignCancelled { .. }
}
