fn test_server() -> Server {
  Server { name: "eu", api: web.Client { site: web.site("https://eu.example"), retry } }
}

test "a page is asked for again after a broken answer" {
  broken: web.SendResult = each(
    :truncated(200, :ended_early),
    :truncated(503, :ended_early),
    :truncated(429, :timed_out),
    :lost(:no_response),
  )
  var http = web.FakeHttp {
    replies: [broken, web.reply(200, `{"server":"eu","head":7,"events":[]}`)],
  }

  with Http = edit http { expect test_server().history(7, :patient).head == 7 }
}
