// Calls to one game server, as PROTOCOL.md describes them. Each is safe to repeat.
import json { Json }
import web
import ./history { Action, Page }
import ./lots { Amount }
import ./names { Name }
import ./removal { Stack }

// A server ends a freeze by itself after this long, in case this program is killed.
pub const freeze_limit = 10s

// The time limit for one attempt at a call that a frozen player is waiting for.
pub const hurried = 2s

pub type Server { pub readonly name: Text, api: web.Client }

pub data Freeze { server: Text, holder: Name, id: Text }
pub data FreezeRequest is Json { holder: Name, seconds: Int }
pub data FrozenInventory is Json { last_event: Amount, stacks: List<Stack> }
pub data RemovalRequest is Json { steps: List<Action> }

// Why a freeze failed. It may have taken effect all the same.
pub data FreezeFailure { reason: Text, has_timed_out: Bool }

pub fn Server.new(name: Str, url: Url) -> Server {
  auth = web.bearer_from_env("RECALL_TOKEN", url)
  retry = web.Retry {
    max_attempts: 3,
    statuses: [429, 500, 502, 503, 504],
    keep_last_response: true,
  }

  Server { name, api: web.Client { site: web.site(url), auth, retry, timeout: hurried } }
}

pub fn Server.history(self, after: Int, timeout: Duration) -> Page {
  @api.request("/history?after={after}", web.Request {
    timeout,
    decompress: true,
  }).parse_json<Page>()
}

pub fn Server.freeze(self, freeze: Freeze) -> FrozenInventory {
  proved require freeze.server == @name

  body = json.encode(FreezeRequest { holder: freeze.holder, seconds: freeze_limit.seconds() })
  request = web.Request { method: "PUT", body: :json(body) }
  outcome = @api.send("/freezes/{freeze.id}", request)
  has_timed_out = is_timeout(outcome)
  outcome.require_success(request).parse_json<FrozenInventory>() catch e {
    fail FreezeFailure { reason: e.operator_message(), has_timed_out }
  }
}

// A status such as 504 speaks of a timeout too, but it's an answer.
fn is_timeout(outcome: web.SendResult) -> Bool {
  outcome is :timed_out
    | :not_sent(:timed_out)
    | :truncated(_, :timed_out | :stalled | :out_of_time)
}

pub fn Server.remove(self, freeze: Freeze, steps: [Action]) {
  proved require freeze.server == @name
  claim web.Client.request called
  claim before web.Client.request(_, _, request) {
    request.body is :json(sent)
      and last json.encode<RemovalRequest>(asked) returned encoded
      and asked.steps == steps
      and sent == encoded
  }

  body = json.encode(RemovalRequest { steps: copy steps })
  _ = @api.request("/freezes/{freeze.id}/removal", web.Request { method: "PUT", body: :json(body) })
}

pub fn Server.release(self, freeze: Freeze) {
  // Any other server would confirm this too, as it would for every id that it hasn't seen.
  proved require freeze.server == @name
  claim web.Client.request called
  claim if succeeds {
    any web.Client.request(_, _, request) returned _ { request.method == "DELETE" }
  }

  _ = @api.request("/freezes/{freeze.id}", web.Request { method: "DELETE" })
}
