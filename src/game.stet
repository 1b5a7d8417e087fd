// The four requests to a game server, as PROTOCOL.md describes them. Each is safe to repeat, and
// link.stet says how it's timed and retried.
import json { Json }
import web
import ./history { Action, Page }
import ./link { Link }
import ./lots { Amount }
import ./names { Name }
import ./removal { Stack }

// A server ends a freeze by itself after this long, in case this program is killed.
pub const freeze_limit = 10s

pub type Server { pub readonly name: Text, link: Link }

pub data Freeze { server: Text, holder: Name, id: Text }
pub data FreezeRequest is Json { holder: Name, seconds: Int }
pub data FrozenInventory is Json { last_event: Amount, stacks: List<Stack> }
pub data RemovalRequest is Json { steps: List<Action> }

// Why a freeze failed. It may have taken effect all the same.
pub data FreezeFailure { reason: Text, has_timed_out: Bool }

pub fn Server.new(name: Str, url: Url) -> Server {
  Server { name, link: Link(web.site(url), web.bearer_from_env("RECALL_TOKEN", url)) }
}

// A read is `hurried` if a frozen player is waiting for it.
pub type Pace = hurried | patient

pub fn Server.history(self, after: Int, pace: Pace) -> Page {
  path: Url = "/history?after={after}"
  request = web.Request { decompress: true }
  outcome = match pace {
    :hurried => @link.get_hurriedly(path, request)
    :patient => @link.get_patiently(path, request)
  }

  outcome.require_success(request).parse_json<Page>()
}

pub fn Server.freeze(self, freeze: Freeze) -> FrozenInventory {
  proved require freeze.server == @name

  body = json.encode(FreezeRequest { holder: freeze.holder, seconds: freeze_limit.seconds() })
  request = web.Request { method: "PUT", body: :json(body) }
  (outcome, has_timed_out) = @link.send_noting_timeout("/freezes/{freeze.id}", request)
  outcome.require_success(request).parse_json<FrozenInventory>() catch e {
    fail FreezeFailure { reason: e.operator_message(), has_timed_out }
  }
}

pub fn Server.remove(self, freeze: Freeze, steps: [Action]) {
  proved require freeze.server == @name
  claim web.Client.request called
  claim before web.Client.request(_, _, request) {
    request.body is :json(sent)
      and last json.encode<RemovalRequest>(asked) returned encoded
      and asked.steps == steps
      and sent == encoded
  }

  body = json.encode(RemovalRequest { steps: copy steps })
  @link.request("/freezes/{freeze.id}/removal", web.Request { method: "PUT", body: :json(body) })
}

pub fn Server.release(self, freeze: Freeze) {
  // Any other server would confirm this too, as it would for every id that it hasn't seen.
  proved require freeze.server == @name
  claim web.Client.request called
  claim if succeeds {
    any web.Client.request(_, _, request) returned _ { request.method == "DELETE" }
  }

  @link.request("/freezes/{freeze.id}", web.Request { method: "DELETE" })
}
