type Who = Int where 0 <= it < 7
type Event = join | start(Who) | move(Who, Move) | chart(Who) | leave(Who) | time_out(Who)

fn new_roost() -> Roost {
  Roost { settings: Settings { rounds: 2, turn_time: 0s, seed: 1 } }
}

test "whatever players do, in any order, nothing is kept once they've all gone" (
  events: List<Event>,
) {
  var state = new_roost(), tx = Tx.for_test(), online = List<PlayerId>()
  for number, event in [Event.join, :join, :start(0), :join] + events {
    match event {
      :join => online.push(state.join(edit tx, "bird{number}") else panic("the name is free"))
      :start(who) if who < online.size => state.start(edit tx, online[who])
      :move(who, move) if who < online.size => state.play(edit tx, online[who], move)
      :chart(who) if who < online.size => state.show_chart(edit tx, online[who])
      :leave(who) if who < online.size => state.leave(edit tx, online.remove(who))
      :time_out(which) => state.time_out(edit tx, NightId(which))
      else => {}
    }
  }

  for id in online { state.leave(edit tx, id) }
  expect state.clients.is_empty() and state.nights.is_empty() and state.waiting.is_empty()
}

test "an outbox that nobody reads stops growing, and ends its connection" {
  var state = new_roost(), tx = Tx.for_test()
  id = state.join(edit tx, "ann") else panic("the name is free")
  for _ in 0..1000 { state.tell(edit tx, id, "x".repeat(100)) }
  outbox = state.take_outbox(id)
  expect outbox.is_last and outbox.text.ends_with("xYou fell too far behind.\n")
  expect outbox.text.size < max_outbox_size + 100
}
