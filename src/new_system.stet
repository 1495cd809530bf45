// The mail system that people are moving to. API.md describes its calls.
import json { Json }
import web
import ./mailbox { Change, Mailbox, Message }
import ./service { Fault, Listing, fault }

pub type NewSystem { api: web.Client }

// The right to change a mailbox, until the next import of it is opened, and what it held at first.
pub data Import { id: Text, contents: Mailbox }

data Opened is Json { id: Text, mailbox: Listing }

// The new system won't make this one change, as when a message is too large for it.
pub data Rejection { reason: Text }

// Another import of the mailbox has been opened, so every write to this one will fail.
pub data EndedImport { fault: Fault }

pub fn NewSystem.from_env(timeout: Duration) -> NewSystem {
  api = web.from_env(url: "NEW_MAIL_URL", bearer: "NEW_MAIL_TOKEN")
  NewSystem { api: service.with_retries(api, timeout) }
}

// This ends the mailbox's earlier imports, so a write that's still on its way can no longer land.
pub fn NewSystem.open_import(self, name: Str) -> Import {
  claim if succeeds {
    last web.Response.parse_json<Opened> returned opened
      and opened.mailbox.describes(result.contents)
  }

  call = web.Request { method: "POST", effect: :repeatable, max_body: service.max_answer_bytes }
  {
    Opened { id, mailbox: listing } =
      service.parse_listing<Opened>(@api.request("/imports?mailbox={name}", call))
    Import { id, contents: listing.to_mailbox() }
  } catch e {
    fail fault("list {name} on the new system", e)
  }
}

// `content` is the message's bytes, if the change copies one.
pub fn NewSystem.write(self, name: Str, import_id: Str, change: Change, content: [u8]) {
  (method, path) = route(import_id, change)
  body: web.Body = if change is :copy_message(_, _) {
    :bytes("message/rfc822", content)
  } else {
    :empty
  }

  _ = @api.request(path, web.Request { method, body, effect: :repeatable }) catch e {
    problem = fault("{change.description()} for {name} on the new system", e)
    may_hold_mail = change is :remove_folder(_) and e.code == "409"
    if e.code == "413" or e.code == "422" or may_hold_mail {
      fail Rejection { reason: problem.reason }
    }

    if e.code == "409" { fail EndedImport { fault: problem } }
    fail problem
  }
}

fn route(import_id: Str, change: Change) -> (Str, Url) {
  match change {
    :add_folder(name) => ("PUT", "/imports/{import_id}/folder?name={name}")
    :remove_folder(name) => ("DELETE", "/imports/{import_id}/folder?name={name}")
    :copy_message(id, message) => ("PUT", filing_path(import_id, id, message))
    :refile_message(id, message) => ("PATCH", filing_path(import_id, id, message))
    :remove_message(id) => ("DELETE", "/imports/{import_id}/message?id={id}")
  }
}

fn filing_path(import_id: Str, id: Str, message: Message) -> Url {
  "/imports/{import_id}/message?id={id}&folder={message.folder}&is_read={message.is_read}"
}
