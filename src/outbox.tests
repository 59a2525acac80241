fn Outbox.add_others_news(edit self, text: Str, event: Event, now: MonotonicTime) {
  @add_news(text, event, is_own: false, now)
}

// An outbox whose whole allowance has just been spent, and 100 bytes more.
fn flooded(now: MonotonicTime) -> Outbox {
  var outbox = Outbox("")
  for _ in 0..51 {
    outbox.add_others_news("x".repeat(100), :seat_change, now)
    expect outbox.take_batch(now).text.size == 100
  }

  outbox
}

test "5 KB of others' seat changes goes at once, and then 500 bytes a second" {
  now = Clock.monotonic()
  var outbox = flooded(now)
  outbox.add_others_news("a", :seat_change, now)
  outbox.add_others_news("b", :seat_change, now)
  expect outbox.next_due() == now + 200ms
  expect outbox.take_batch(now + 199ms).text == ""
  expect outbox.take_batch(now + 200ms).text == "ab"
  expect outbox.next_due() is none
}

test "held news skips to the latest, and says so" {
  now = Clock.monotonic()
  var outbox = flooded(now)
  for text in ["a".repeat(400), "b", "c"] { outbox.add_others_news(text, :seat_change, now) }
  expect outbox.take_batch(now + 1s).text == "{wording.skipped}bc"

  // One long message isn't a backlog.
  outbox.add_others_news("d".repeat(700), :seat_change, now + 1s)
  expect outbox.take_batch(now + 2s).text == "d".repeat(700)
}

test "an answer overtakes held news, which is still sent before a farewell" {
  now = Clock.monotonic()
  var outbox = flooded(now)
  outbox.add_others_news("a", :seat_change, now)
  outbox.answer("b")
  expect outbox.take_batch(now).text == "b"
  outbox.close("c", now)
  expect outbox.take_batch(now) == Batch { text: "ac", is_last: true }
}

test "a move or a client's own seat change or deal brings held news with it, but its own move skips that" {
  (event, is_own, sent) = each<(Event, Bool, Text)>(
    (each(:move, :last_move), false, "ab"),
    (each(:seat_change, :deal), true, "ab"),
    (each(:move, :last_move), true, "{wording.skipped}b"),
  )
  now = Clock.monotonic()
  var outbox = flooded(now)
  outbox.add_others_news("a", :seat_change, now)
  outbox.add_news("b", event, is_own, now)
  expect outbox.take_batch(now).text == sent
}

test "after a game is played out, seat changes are free as far as the next deal" {
  now = Clock.monotonic()
  var outbox = flooded(now)
  outbox.add_others_news("won ", :last_move, now)
  outbox.add_others_news("joins ", :seat_change, now)
  outbox.add_others_news("deals", :deal, now)
  outbox.add_others_news("leaves", :seat_change, now)
  expect outbox.take_batch(now).text == "won joins deals"

  // The debt of 100 bytes isn't paid off while the four bytes of the move are being read.
  expect outbox.next_due() == now + 208ms
  expect outbox.take_batch(now + 208ms).text == "leaves"
}

test "a flood after a game is held back like any other, but the next deal isn't" {
  now = Clock.monotonic()
  var outbox = flooded(now)
  outbox.add_others_news("won", :last_move, now)
  for text in ["x".repeat(2000), "y"] { outbox.add_others_news(text, :seat_change, now) }
  expect outbox.take_batch(now).text == "won" + "x".repeat(2000)
  outbox.add_others_news("deals", :deal, now)
  expect outbox.take_batch(now).text == "ydeals"
}

test "32 KB may wait for a client, and after that it skips to the latest news" {
  now = Clock.monotonic()
  var outbox = Outbox("")
  backlog = "x".repeat(32 * 1024)
  outbox.add_others_news(backlog, :move, now)
  expect outbox.take_batch(now) == Batch { text: backlog }

  for text in [backlog, "y", "z"] { outbox.add_others_news(text, :move, now) }
  expect outbox.take_batch(now)
    == Batch { text: "You fell behind, and missed some news. Type look to see the table.\nyz" }
}
