// Game servers that keep to PROTOCOL.md, over the model of the game.
import json
import server/scenarios { FakeResponse, PeerRequest, Peers }
import ./events
import ./history { Page }
import ./world { World }

const page_size = 4

pub shared type FakeGame { pub world: World = World {} }

pub FakeGame is Peers {
  fn respond(edit self, request: PeerRequest) -> FakeResponse {
    if request.header("authorization") != "Bearer placeholder-token" {
      return FakeResponse { status: 401 }
    }

    match request.route {
      ["GET", "history"] =>
        @history(request.peer, request.query["after"].to_int() else panic("after"))
      else => FakeResponse { status: 404 }
    }
  }
}

fn FakeGame.history(self, server: Str, after: Int) -> FakeResponse {
  actions = @world.history(server)
  page = events.page(server, actions[after..].first_items(page_size), after)
  FakeResponse { body: json.encode(Page { ..page, head: actions.size }) }
}
