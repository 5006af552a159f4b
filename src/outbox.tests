const kb = 1 << 10

// Its owner has been sent 64 KB of bulletins, and has had no time to read them.
fn flooded() -> Outbox {
  var outbox = Outbox()
  outbox.add_bulletin("b".repeat(64 * kb))
  expect outbox.take_output().text.size == 64 * kb
  outbox
}

test "64 KB may wait beside the bulletins, and one byte more puts the person out" {
  bulletins = "b".repeat(each(0, 64 * kb))
  replies = "r".repeat(64 * kb)
  var outbox = Outbox()
  outbox.add_bulletin(bulletins)
  outbox.add(replies)
  expect not outbox.has_ended
  if each(true, false) { outbox.add("r") } else { outbox.end_with("r") }
  expect outbox.take_output()
    == Output { text: "{bulletins}{replies}You fell too far behind.\n", is_last: true }
}

test "someone who is far behind gets only the latest bulletin, ahead of any reply" {
  var outbox = flooded()
  outbox.add_bulletin("old ")
  outbox.add_bulletin("latest ")
  expect not outbox.has_output()
  outbox.add("reply")
  expect outbox.take_output() == Output { text: "latest reply", is_last: false }
}

test "catching up releases the bulletin that was held" {
  var outbox = flooded()
  outbox.add_bulletin("held")
  outbox.catch_up()
  expect outbox.take_output() == Output { text: "held", is_last: false }
}

test "a second of catching up makes room for 10 KB of bulletins" {
  var outbox = flooded()
  for _ in 0..1s.ms() / catch_up_interval.ms() { outbox.catch_up() }
  outbox.add_bulletin("b".repeat(10 * kb))
  outbox.add_bulletin("held")
  expect outbox.take_output().text.size == 10 * kb
}

test "nothing is added after the last message" {
  var outbox = Outbox()
  outbox.end_with("last")
  outbox.add("reply")
  outbox.add_bulletin("b".repeat(each(1, 65 * kb)))
  outbox.catch_up()
  outbox.end_with_whole("dawn")
  expect outbox.take_output() == Output { text: "last", is_last: true }
}
