// Calls to one game server, as PROTOCOL.md describes them. Each is safe to repeat.
import json { Json }
import tasks
import web
import ./history { Action, Page }
import ./lots { Amount }
import ./names { Name }
import ./removal { Stack }

// A server ends a freeze by itself after this long, in case this program is killed.
pub const freeze_limit = 10s

// The time limit for one attempt at a call that a frozen player is waiting for.
const hurried = 2s

// Any other attempt at a page goes on for as long as this many more bytes come within each period.
const min_progress = 100_000
const progress_period = 10s

const retry = web.Retry {
  max_attempts: 3,
  statuses: [429, 500, 502, 503, 504],
  keep_last_response: true,
}

pub type Server { pub readonly name: Text, api: web.Client }

pub data Freeze { server: Text, holder: Name, id: Text }
pub data FreezeRequest is Json { holder: Name, seconds: Int }
pub data FrozenInventory is Json { last_event: Amount, stacks: List<Stack> }
pub data RemovalRequest is Json { steps: List<Action> }

// Why a freeze failed. It may have taken effect all the same.
pub data FreezeFailure { reason: Text, has_timed_out: Bool }

pub fn Server.new(name: Str, url: Url) -> Server {
  auth = web.bearer_from_env("RECALL_TOKEN", url)
  Server { name, api: web.Client { site: web.site(url), auth, retry, timeout: hurried } }
}

// Repeats an attempt of our own as the client would repeat one of its. That includes a 429 or a 503
// whose body is unusable, which `with_retries` would otherwise give up on.
fn retrying(request: web.Request, attempt: fn() -> web.SendResult) -> web.SendResult {
  web.with_retries(request, web.Retry { ..retry, retry_truncated: true }, () => match attempt() {
    :truncated(status, _) | :too_large(status, _) if status is 429 | 503 =>
      :response(web.Response { status })
    outcome => outcome
  })
}

// A read is `hurried` if a frozen player is waiting for it.
pub type Pace = hurried | patient

pub fn Server.history(self, after: Int, pace: Pace) -> Page {
  path: Url = "/history?after={after}"
  request = web.Request { decompress: true }
  outcome = match pace {
    :hurried => @api.send(path, request)
    :patient => retrying(request, () => @get_patiently(path, request))
  }

  outcome.require_success(request).parse_json<Page>()
}

// Makes one attempt, which has no time limit while the response keeps coming.
fn Server.get_patiently(self, path: Url, request: web.Request) -> web.SendResult {
  var deadline = Clock.monotonic() + progress_period
  api = web.Client { ..@api, retry: none, timeout: progress_period }
  var call = tasks.limit_waits(progress_period, () => api.open(path, request)) catch failure {
    return failure
  }

  var body = List<u8>(), piece = List<u8>(), needed = min_progress
  loop {
    has_more = tasks.limit_waits(
      deadline - Clock.monotonic(),
      () => call.next(edit piece),
    ) catch failure {
      is_late = Clock.monotonic() >= deadline
      return if is_late { :truncated(call.response.status, :timed_out) } else { failure }
    }

    if not has_more { return :response(web.Response { ..call.response, body }) }
    body.extend(piece)
    if body.size >= needed {
      (deadline, needed) = (Clock.monotonic() + progress_period, body.size + min_progress)
    }
  }
}

pub fn Server.freeze(self, freeze: Freeze) -> FrozenInventory {
  proved require freeze.server == @name

  body = json.encode(FreezeRequest { holder: freeze.holder, seconds: freeze_limit.seconds() })
  request = web.Request { method: "PUT", body: :json(body) }

  // The call's result speaks for all of its tries, so it may not say how the last one ended.
  api = web.Client { ..@api, retry: none }
  var has_timed_out = false
  outcome = retrying(request, () => {
    attempt = api.send("/freezes/{freeze.id}", request)
    has_timed_out = is_timeout(attempt)
    attempt
  })

  outcome.require_success(request).parse_json<FrozenInventory>() catch e {
    fail FreezeFailure { reason: e.operator_message(), has_timed_out }
  }
}

// A status such as 504 speaks of a timeout too, but it's an answer.
fn is_timeout(outcome: web.SendResult) -> Bool {
  outcome is :timed_out
    | :not_sent(:timed_out)
    | :truncated(_, :timed_out | :stalled | :out_of_time)
}

pub fn Server.remove(self, freeze: Freeze, steps: [Action]) {
  proved require freeze.server == @name
  claim web.Client.request called
  claim before web.Client.request(_, _, request) {
    request.body is :json(sent)
      and last json.encode<RemovalRequest>(asked) returned encoded
      and asked.steps == steps
      and sent == encoded
  }

  body = json.encode(RemovalRequest { steps: copy steps })
  _ = @api.request("/freezes/{freeze.id}/removal", web.Request { method: "PUT", body: :json(body) })
}

pub fn Server.release(self, freeze: Freeze) {
  // Any other server would confirm this too, as it would for every id that it hasn't seen.
  proved require freeze.server == @name
  claim web.Client.request called
  claim if succeeds {
    any web.Client.request(_, _, request) returned _ { request.method == "DELETE" }
  }

  _ = @api.request("/freezes/{freeze.id}", web.Request { method: "DELETE" })
}
