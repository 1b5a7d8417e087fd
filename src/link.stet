// The link to one game server: how each request is timed and retried. Each has up to three tries.
//
//   Request                            Each try is limited by   The tries are made by
//   a removal or a release             `try_limit`              the client, in `request`
//   a page, for a frozen player        `try_limit`              the client, in `get_hurriedly`
//   a freeze                           `try_limit`              `send_noting_timeout`
//   any other page                     its progress             `get_patiently`
//
// A frozen player waits for the first three, so their tries are short. The client's own retries are
// the usual choice. The last two need something that it can't do: a freeze has to know how its last
// try ended, for the rule of three timeouts, and no fixed limit suits a large page on a slow link.
// The client skips retries on a server that has kept failing for a while, and these two don't.
import tasks
import web

const try_limit = 2s

// A patient try goes on for as long as this many more bytes come within each period.
const min_progress = 100_000
const progress_period = 10s

const retry = web.Retry {
  max_attempts: 3,
  statuses: [429, 500, 502, 503, 504],
  keep_last_response: true,
}

pub type Link { retrying: web.Client, single_try: web.Client }

pub fn Link.new(site: web.Site, auth: web.Auth?) -> Link {
  Link {
    retrying: web.Client { site, auth, timeout: try_limit, retry },
    single_try: web.Client { site, auth, timeout: try_limit },
  }
}

// Fails unless the server responds with a 2xx status.
pub fn Link.request(self, path: Url, request: web.Request) { _ = @retrying.request(path, request) }

pub fn Link.get_hurriedly(self, path: Url, request: web.Request) -> web.SendResult {
  @retrying.send(path, request)
}

pub fn Link.get_patiently(self, path: Url, request: web.Request) -> web.SendResult {
  with_own_tries(request, () => @try_patiently(path, request))
}

// Also returns whether the last try ran out of time. The result speaks for all of the tries, so it
// may not say that.
pub fn Link.send_noting_timeout(self, path: Url, request: web.Request) -> (web.SendResult, Bool) {
  var has_timed_out = false
  outcome = with_own_tries(request, () => {
    attempt = @single_try.send(path, request)
    has_timed_out = is_timeout(attempt)
    attempt
  })

  (outcome, has_timed_out)
}

// A status such as 504 speaks of a timeout too, but it's an answer.
fn is_timeout(outcome: web.SendResult) -> Bool {
  outcome is :timed_out
    | :not_sent(:timed_out)
    | :truncated(_, :timed_out | :stalled | :out_of_time)
}

// Repeats a try in the same cases as the client does.
fn with_own_tries(request: web.Request, attempt: fn() -> web.SendResult) -> web.SendResult {
  own_retry = web.Retry { ..retry, retry_truncated: true }
  web.with_retries(request, own_retry, () => without_broken_refusal(attempt()))
}

// The client tries again after a 429 or a 503 whose body is unusable, but `with_retries` gives up.
// Only the status of such a refusal matters, so this drops the body and keeps that.
fn without_broken_refusal(take outcome: web.SendResult) -> web.SendResult {
  match outcome {
    :truncated(status, _) | :too_large(status, _) if status is 429 | 503 =>
      :response(web.Response { status })
    else => outcome
  }
}

// Makes one try, which has no time limit while the response keeps coming.
fn Link.try_patiently(self, path: Url, request: web.Request) -> web.SendResult {
  var deadline = Clock.monotonic() + progress_period
  client = web.Client { ..@single_try, timeout: progress_period }
  var call = tasks.limit_waits(progress_period, () => client.open(path, request)) catch failure {
    return failure
  }

  var body = List<u8>(), piece = List<u8>(), needed = min_progress
  loop {
    has_more = tasks.limit_waits(
      deadline - Clock.monotonic(),
      () => call.next(edit piece),
    ) catch failure {
      is_late = Clock.monotonic() >= deadline
      return if is_late { :truncated(call.response.status, :timed_out) } else { failure }
    }

    if not has_more { return :response(web.Response { ..call.response, body }) }
    body.extend(piece)
    if body.size >= needed {
      (deadline, needed) = (Clock.monotonic() + progress_period, body.size + min_progress)
    }
  }
}
