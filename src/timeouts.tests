// The record of a run in which three freezes in a row have timed out on each of these servers.
pub fn given_up_on(servers: [(Text, Timeout)]) -> Timeouts {
  var timeouts = Timeouts()
  for (server, timeout) in servers {
    for _ in 0..3 {
      timeouts.note_freeze(Holder { server, name: "ann" }, timeout)
    }
  }

  timeouts
}

test "a server that's given up on stays so, for the same reason, until its own next round" {
  var timeouts = given_up_on([("eu", :lagging), ("us", :unanswered)])
  timeouts.note_freeze(Holder { server: "eu", name: "bob" }, each(none, some(Timeout.unanswered)))
  timeouts.begin_round("us")
  expect timeouts.given_up == Map.of_pairs([("eu", :lagging)])
  expect timeouts.count_for(Holder { server: "us", name: "ann" }) == 3
}
