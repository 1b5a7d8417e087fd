fn test_server() -> Server {
  Server { name: "eu", link: Link(web.site("https://eu.example"), auth: none) }
}

test "a page is asked for again after a broken answer" {
  broken: web.SendResult = each(
    :truncated(200, :ended_early),
    :truncated(503, :ended_early),
    :truncated(429, :timed_out),
    :lost(:no_response),
  )
  var http = web.FakeHttp {
    replies: [broken, web.reply(200, `{"server":"eu","head":7,"events":[]}`)],
  }

  with Http = edit http { expect test_server().history(7, :patient).head == 7 }
}

// Whether a freeze whose tries end like this counts as timed out.
fn has_timed_out(tries: [web.SendResult]) -> Bool {
  server = test_server()
  var http = web.FakeHttp { replies: copy tries }
  with Http = edit http {
    _ = server.freeze(Freeze { server: "eu", holder: "ann", id: "f" }) catch failure {
      expect Http.replies.is_empty()
      return failure.has_timed_out
    }
  }

  panic("none of these tries succeeds")
}

test "a freeze has timed out if its first try waited in vain, and its last couldn't connect" {
  expect has_timed_out([:timed_out, :not_sent(:timed_out), :not_sent(:timed_out)])
}

test "whatever its other tries did, a freeze has timed out just if the last ran out of time" {
  waits: List<web.SendResult> = [:timed_out, :not_sent(:timed_out)]
  others: List<web.SendResult> = [
    :not_sent(:refused(:not_listening)),
    :lost(:no_response),
    web.reply(429),
    web.reply(500),
    web.reply(504),
  ]

  // These aren't followed by another try.
  late_ends: List<web.SendResult> = [:truncated(200, :timed_out), :truncated(200, :stalled)]
  other_ends: List<web.SendResult> = [:truncated(200, :ended_early), web.reply(409)]

  earlier = [each(waits + others), each(waits + others)]
  for last in waits + late_ends { expect has_timed_out(earlier + [last]) }
  for last in others + other_ends { expect not has_timed_out(earlier + [last]) }
}
