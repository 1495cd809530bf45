// The mail system that people are leaving. API.md describes its calls.
import web
import ./groups { Directory }
import ./service

pub type OldSystem { api: web.Client }

pub fn OldSystem.from_env(timeout: Duration) -> OldSystem {
  api = web.from_env(url: "OLD_MAIL_URL", bearer: "OLD_MAIL_TOKEN")
  OldSystem { api: service.with_retries(api, timeout) }
}

pub fn OldSystem.directory(self) -> Directory {
  @api.request("/directory", web.Request { max_body: service.any_size }).parse_json<Directory>()
}
