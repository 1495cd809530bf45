// What the calls to both mail systems have in common.
import error
import json { Json }
import web
import ./mailbox { Mailbox, Message }

// It's enough to list some six million messages, far more than a brief freeze has time for.
pub const max_answer_bytes = 1 << 30

// Every call in API.md is safe to repeat, so it's tried again after any sign of a passing fault.
pub fn with_retries(take api: web.Client, timeout: Duration) -> web.Client {
  web.Client { ..api, timeout, retry: web.Retry { statuses: [408, 429, 500, 502, 503, 504] } }
}

// A call went wrong. It may still have been carried out, or be carried out later.
pub data Fault { reason: Text, is_outage: Bool }

pub fn fault(action: Str, cause: error.Error) -> Fault {
  Fault { reason: "can't {action}: {cause.operator_message()}", is_outage: is_outage(cause) }
}

// Whether the call couldn't connect, was cut off or timed out, or got 502, 503 or 504.
pub fn is_outage(failure: error.Error) -> Bool {
  // The code is the answer's status, or else says why the call wasn't sent.
  if failure.code.to_int() is some(status) { return status is 502 | 503 | 504 }
  if failure.code != "" { return true }

  // If the answer to a POST is over our limit, only the message tells it from one that was cut off.
  failure.cause is :gone | :timed_out and not failure.operator_message().contains("too large")
}

// Half a surrogate pair would be read as U+FFFD. That changes a name, and can make two names alike,
// where no comparison of the two sides would show it.
pub fn parse_listing<T: Json + Owned>(response: web.Response) -> T {
  parsed = response.parse_json<T>()
  if json.has_lone_surrogate(response.body) {
    fail error.other("the listing has half a surrogate pair")
  }

  parsed
}

pub data Listed is Json { id: Text, folder: Text, is_read: Bool, size: u32, sha256: Text }
pub data Listing is Json { folders: List<Text>, messages: List<Listed> }

pub spec fn Listing.describes(self, found: Mailbox) -> Bool {
  found.folders == Set.of(@folders)
    and found.messages.size == @messages.size
    and every listed in @messages {
      found.messages.get(listed.id) == Message {
        folder: listed.folder,
        is_read: listed.is_read,
        size: listed.size,
        sha256: listed.sha256,
      }
    }
}

pub fn Listing.to_mailbox(take self) -> Mailbox {
  // Both sides are read by this, so what it dropped would be missed by the comparison too.
  claim if succeeds { @describes(result) }

  var found = Mailbox { folders: Set.of(@folders), messages: Map() }
  for listed in take @messages {
    Listed { id, folder, is_read, size, sha256 } = take listed

    // Keeping just one of the two would leave the other behind without anyone noticing.
    if found.messages.has(id) { fail error.other("two messages have the id {id}") }
    if not found.folders.has(folder) { fail error.other("message {id} is in an unlisted folder") }
    found.messages[id] = Message { folder, is_read, size, sha256 }
  }

  found
}
