// The mail system that people are leaving. API.md describes its calls.
import json { Json }
import web
import ./departed { Departed, SortedShares }
import ./groups { Account, Directory, Share }
import ./mailbox { Mailbox }
import ./service { Listing, fault }

pub type OldSystem { api: web.Client, pub readonly departed: Departed }

pub fn OldSystem.from_env(timeout: Duration, take departed: Departed) -> OldSystem {
  api = web.from_env(url: "OLD_MAIL_URL", bearer: "OLD_MAIL_TOKEN")
  OldSystem { api: service.with_retries(api, timeout), departed }
}

data DirectoryReply is Json { mailboxes: List<Account>, shares: List<Share> }

// Leavers' shares are set apart.
pub fn OldSystem.directory(self) -> Directory {
  claim if succeeds {
    last web.Response.parse_json<DirectoryReply> returned sent
      and result.mailboxes == sent.mailboxes
      and result.shares == @departed.sort_out(sent.shares, sent.mailboxes).counted
  }

  call = web.Request { max_body: service.max_answer_bytes }
  DirectoryReply { mailboxes, shares } =
    @api.request("/directory", call).parse_json<DirectoryReply>()
  SortedShares { counted, passed_over } = @departed.sort_out(shares, mailboxes)
  Directory { mailboxes, shares: counted, passed_over }
}

pub fn OldSystem.list(self, name: Str) -> Mailbox {
  claim if succeeds {
    last web.Response.parse_json<Listing> returned listing and listing.describes(result)
  }

  call = web.Request { max_body: service.max_answer_bytes }
  service.parse_listing<Listing>(@api.request("/mailbox?name={name}", call)).to_mailbox() catch e {
    fail fault("list {name} on the old system", e)
  }
}

// Returns none if there's no such message, as when it has been deleted since it was listed.
pub fn OldSystem.fetch(self, name: Str, id: Str, size: u32) -> List<u8>? {
  call = web.Request { max_body: max(Int(size), service.max_answer_bytes) }
  (copy @api.request("/message?mailbox={name}&id={id}", call).full_body()) catch e {
    if e.cause is :missing { return none }
    fail fault("read {name}'s message {id}", e)
  }
}

data FreezeRequest is Json { mailboxes: List<Text>, limit_ms: Int }
data FreezeReply is Json { shares: List<Share> }
data FreezeEnd is Json { is_switched: Bool }

// Returns every share that involves one of the members, or none if one of them has switched or is
// already frozen. The old system lifts the freeze by itself at the limit, so nobody stays frozen if
// this program dies.
pub fn OldSystem.freeze(self, id: Str, members: [Text], limit: Duration) -> List<Share>? {
  body = json.encode(FreezeRequest { mailboxes: members, limit_ms: limit.ms() })
  call = web.Request { method: "PUT", body: :json(body), max_body: service.max_answer_bytes }
  reply = @api.request("/freezes/{id}", call).parse_json<FreezeReply>() catch e {
    if e.code == "409" { return none }
    fail fault("freeze", e)
  }

  reply.shares
}

// Switches all of a freeze's mailboxes at once. Returns false if it had already been lifted.
pub fn OldSystem.switch(self, id: Str) -> Bool {
  @end_freeze("/freezes/{id}/switch") catch e { fail fault("switch", e) }
}

// Returns false if the freeze had already ended in a switch. Either answer is final.
pub fn OldSystem.lift(self, id: Str) -> Bool {
  is_switched = @end_freeze("/freezes/{id}/lift") catch e { fail fault("lift the freeze", e) }
  not is_switched
}

fn OldSystem.end_freeze(self, path: Url) -> Bool {
  @api.post(path, :empty, effect: :repeatable).parse_json<FreezeEnd>().is_switched
}
