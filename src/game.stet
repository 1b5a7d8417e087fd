// Calls to one game server, as PROTOCOL.md describes them.
import web
import ./history { Page }

pub type Server { pub readonly name: Text, api: web.Client }

pub fn Server.new(name: Str, url: Url) -> Server {
  auth = web.bearer_from_env("RECALL_TOKEN", url)
  retry = web.Retry { max_attempts: 3, statuses: [429, 500, 502, 503, 504] }
  Server { name, api: web.Client { site: web.site(url), auth, retry } }
}

pub fn Server.history(self, after: Int) -> Page { @api.get_json<Page>("/history?after={after}") }
