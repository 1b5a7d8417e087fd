// Nobody is frozen on a server whose history is unreadable or impossible, and the others carry on.
import json
import server/scenarios { Peers, peer_address, set_peer, write_file }
import /src/events { Listed, gain, use_up }
import /src/fake_game { FakeGame }
import /src/main { with_game }
import ./games { crowd, incident, one_holder }
import ./helpers { is_everyone_released, run_recall, totals }

with scenarios
with Peers = FakeGame {}

test "copies that went to a server that's down are out of reach" {
  with_game(incident(), () => {
    set_peer("us", :down)
    account = run_recall()
    expect totals(account) == (6, 0, 6) and account.server_problems.keys() == ["us"]
    expect account.outstanding[0].reason == "sent to us in event 4, and not seen to arrive"
  })
}

test "nobody is frozen on a server whose history contradicts the list" {
  var mislisted = incident()
  mislisted.duplications.push(Listed { server: "eu", event: 2, item: "gem", copies: 1 })
  with_game(mislisted, () => {
    account = run_recall()
    expect totals(account) == (0, 0, 13) and Peers.leases.is_empty()
    expect account.server_problems["eu"].contains("event 2 is impossible")
  })
}

test "nobody is frozen at an address that serves another server's history" {
  with_game(one_holder(), () => {
    write_file("servers", json.encode(Map.of_pairs([("eu", peer_address("us"))])))
    account = run_recall()
    expect totals(account) == (0, 0, 6) and Peers.leases.is_empty()
    expect account.server_problems["eu"].contains("serves the history of us")
  })
}

test "nobody else is frozen once a visit finds the history impossible" {
  Peers.false_entries = [use_up("player0/a", 2)]
  with_game(crowd("eu", 7), () => {
    expect totals(run_recall("--at-once 1")) == (0, 0, 7) and Peers.leases.size == 1
  })
}

// Each of the crowd finds a gem just before their freeze, so every visit has to read the history.
fn keep_crowd_busy() {
  Peers.dodges = List.filled_by(7, i => gain("player{i}/g", 1, "gem"))
}

test "nobody else is frozen once a visit finds that the history can't be read" {
  keep_crowd_busy()
  Peers.failing_reads = 1000
  with_game(crowd("eu", 7), () => {
    expect totals(run_recall("--at-once 1")) == (0, 0, 7) and Peers.leases.size == 1
  })
}

test "the round carries on if the history can be read again" {
  keep_crowd_busy()
  Peers.failing_reads = 3  // These are all the tries of the first visit.
  with_game(crowd("eu", 7), () => {
    expect totals(run_recall("--rounds 1 --at-once 1")) == (6, 0, 1) and is_everyone_released()
  })
}
