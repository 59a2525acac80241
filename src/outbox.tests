const seating = News { is_move: false, is_own: false, is_game_on: false }
const move = News { is_move: true, is_own: false, is_game_on: true }

// An outbox whose whole allowance has just been spent, and 100 bytes more.
fn flooded(now: MonotonicTime) -> Outbox {
  var outbox = Outbox("")
  for _ in 0..51 {
    outbox.add_news("x".repeat(100), seating, now)
    expect outbox.take_batch(now).text.size == 100
  }

  outbox
}

test "5 KB of others' seating goes at once, and then 500 bytes a second" {
  now = Clock.monotonic()
  var outbox = flooded(now)
  outbox.add_news("a", seating, now)
  outbox.add_news("b", seating, now)
  expect outbox.next_due() == now + 200ms
  expect outbox.take_batch(now + 199ms).text == ""
  expect outbox.take_batch(now + 200ms).text == "ab"
  expect outbox.next_due() is none
}

test "held news skips to the latest, and says so" {
  now = Clock.monotonic()
  var outbox = flooded(now)
  for text in ["a".repeat(400), "b", "c"] { outbox.add_news(text, seating, now) }
  expect outbox.take_batch(now + 1s).text == "{skipped}bc"

  // One long message isn't a backlog.
  outbox.add_news("d".repeat(700), seating, now + 1s)
  expect outbox.take_batch(now + 2s).text == "d".repeat(700)
}

test "an answer overtakes held news, which is still sent before a farewell" {
  now = Clock.monotonic()
  var outbox = flooded(now)
  outbox.add_news("a", seating, now)
  outbox.answer("b")
  expect outbox.take_batch(now).text == "b"
  outbox.close("c", now)
  expect outbox.take_batch(now) == Batch { text: "ac", is_last: true }
}

test "a move or a client's own seating brings held news with it, but its own move skips that" {
  (news, sent) = each(
    (move, "ab"),
    (News { ..seating, is_own: true }, "ab"),
    (News { ..move, is_own: true }, "{skipped}b"),
  )
  now = Clock.monotonic()
  var outbox = flooded(now)
  outbox.add_news("a", seating, now)
  outbox.add_news("b", news, now)
  expect outbox.take_batch(now).text == sent
}

test "after a game is played out, seating is free as far as the next deal" {
  now = Clock.monotonic()
  var outbox = flooded(now)
  outbox.add_news("won ", News { ..move, is_game_on: false }, now)
  outbox.add_news("joins ", seating, now)
  for text in ["deals", "leaves"] {
    outbox.add_news(text, News { ..seating, is_game_on: true }, now)
  }

  expect outbox.take_batch(now).text == "won joins deals"

  // The debt of 100 bytes isn't paid off while the four bytes of the move are being read.
  expect outbox.next_due() == now + 208ms
  expect outbox.take_batch(now + 208ms).text == "leaves"
}

test "a flood after a game is held back like any other, but the next deal isn't" {
  now = Clock.monotonic()
  var outbox = flooded(now)
  outbox.add_news("won", News { ..move, is_game_on: false }, now)
  for text in ["x".repeat(2000), "y"] { outbox.add_news(text, seating, now) }
  expect outbox.take_batch(now).text == "won" + "x".repeat(2000)
  outbox.add_news("deals", News { ..seating, is_game_on: true }, now)
  expect outbox.take_batch(now).text == "ydeals"
}

test "32 KB may wait for a client, and after that it skips to the latest news" {
  now = Clock.monotonic()
  var outbox = Outbox("")
  backlog = "x".repeat(32 * 1024)
  outbox.add_news(backlog, move, now)
  expect outbox.take_batch(now) == Batch { text: backlog }

  for text in [backlog, "y", "z"] { outbox.add_news(text, move, now) }
  expect outbox.take_batch(now)
    == Batch { text: "You fell behind, and missed some news. Type look to see the table.\nyz" }
}
