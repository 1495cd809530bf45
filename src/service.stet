// What the calls to both mail systems have in common.
import web

// A listing is as long as the mailbox or the directory makes it.
pub const any_size = Int.max_value()

// Every call in API.md is safe to repeat, so it's tried again after any sign of a passing fault.
pub fn with_retries(take api: web.Client, timeout: Duration) -> web.Client {
  web.Client { ..api, timeout, retry: web.Retry { statuses: [408, 429, 500, 502, 503, 504] } }
}
