import tasks

// An outbox whose whole allowance has just been spent, and 100 bytes more.
fn flooded(now: MonotonicTime) -> Outbox {
  var outbox = Outbox("")
  for _ in 0..161 {
    outbox.add("x".repeat(100), :others_seating, now)
    expect outbox.take_batch(now).text.size == 100
  }

  outbox
}

test "16 KB of others' seating goes at once, and then 500 bytes a second" {
  now = Clock.monotonic()
  var outbox = flooded(now)
  outbox.add("a", :others_seating, now)
  outbox.add("b", :others_seating, now)
  expect outbox.next_due() == now + 200ms
  expect outbox.take_batch(now + 199ms).text == ""
  expect outbox.take_batch(now + 200ms).text == "ab"
  expect outbox.next_due() is none
}

test "held news skips to the latest, and says so" {
  now = Clock.monotonic()
  var outbox = flooded(now)
  for text in ["a".repeat(400), "b", "c"] { outbox.add(text, :others_seating, now) }
  expect outbox.take_batch(now + 1s).text == "{skipped}bc"

  // One long message isn't a backlog.
  outbox.add("d".repeat(700), :others_seating, now + 1s)
  expect outbox.take_batch(now + 2s).text == "d".repeat(700)
}

test "only an answer overtakes held news, and nothing else waits behind it" {
  (kind, sent) = each((Kind.answer, "b"), (:own_seating, "ab"), (:move, "ab"))
  now = Clock.monotonic()
  var outbox = flooded(now)
  outbox.add("a", :others_seating, now)
  outbox.add("b", kind, now)
  expect outbox.take_batch(now).text == sent
  outbox.close(now)
  expect outbox.take_batch(now) == Batch { text: if sent == "b" { "a" } else { "" }, is_last: true }
}
