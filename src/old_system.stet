// The mail system that people are leaving. API.md describes its calls.
import web
import ./groups { Directory }
import ./mailbox { Mailbox }
import ./service { Listing, fault }

pub type OldSystem { api: web.Client }

pub fn OldSystem.from_env(timeout: Duration) -> OldSystem {
  api = web.from_env(url: "OLD_MAIL_URL", bearer: "OLD_MAIL_TOKEN")
  OldSystem { api: service.with_retries(api, timeout) }
}

pub fn OldSystem.directory(self) -> Directory {
  @api.request("/directory", web.Request { max_body: service.any_size }).parse_json<Directory>()
}

pub fn OldSystem.list(self, name: Str) -> Mailbox {
  call = web.Request { max_body: service.any_size }
  @api.request("/mailbox?name={name}", call).parse_json<Listing>().to_mailbox() catch e {
    fail fault("list {name} on the old system", e)
  }
}

// Returns none if the message has been deleted since it was listed.
pub fn OldSystem.fetch(self, name: Str, id: Str) -> List<u8>? {
  call = web.Request { max_body: u32.max_value() }
  (copy @api.request("/message?mailbox={name}&id={id}", call).full_body()) catch e {
    if e.cause is :missing { return none }
    fail fault("read {name}'s message {id}", e)
  }
}
