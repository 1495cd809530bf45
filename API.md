# What the mail systems have to offer
Each system has a URL and a bearer token. Bodies are JSON, except for a message's own bytes, and every field is required. Every call has to be safe to repeat.

## The old system
**`GET /directory`** lists every mailbox, and who has access to whose. Mailboxes and their shares stay listed once they've switched.

    {"mailboxes": [{"name": "ann", "is_switched": false}, {"name": "bo", "is_switched": false}],
     "shares": [{"owner": "ann", "delegate": "bo"}]}

**`GET /mailbox?name=ann`** lists a mailbox as it is at that moment. It answers 410 once the mailbox has switched. A message's id is unique in its mailbox, and stays the same when the message moves. A folder's name is its whole path.

    {"folders": ["Inbox", "Grants/2027"],
     "messages": [{"id": "17", "folder": "Inbox", "is_read": false, "size": 2048, "sha256": "9f86…"}]}

**`GET /message?mailbox=ann&id=17`** returns the message's bytes, or 404 if it has been deleted.

**`PUT /freezes/ID`**, with `{"mailboxes": ["ann", "bo"], "limit_ms": 30000}`, freezes all of those mailboxes or none. Nothing about a frozen mailbox may change, including its shares, and its incoming mail is held. The answer has every share that involves one of them, and no others:

    {"shares": [{"owner": "ann", "delegate": "bo"}]}

It's 409 if one has switched or is in another freeze, or if this freeze has ended. **The old system lifts the freeze by itself after `limit_ms`,** and a repeated call doesn't extend that.

**`POST /freezes/ID/switch`** ends the freeze by putting the new system in charge of all its mailboxes, in one durable step. **`POST /freezes/ID/lift`** ends it with the old system in charge. A freeze ends only once, so neither call does anything to one that has ended. An unknown ID counts as lifted from then on, in case its `PUT` is still on the way. Both answer 200 with how the freeze ended:

    {"is_switched": true}

## The new system
It mustn't deliver to a mailbox, or let anyone use it, until the old system says that it has switched.

**`POST /imports?mailbox=ann`** opens an *import* with a new id, and creates the mailbox if there's none. In the same step it ends the mailbox's earlier imports, and lists what is durably stored. Each `sha256` is of the stored bytes, in lower-case hex as on the old system.

    {"id": "i42", "mailbox": {"folders": [], "messages": []}}

| Call | What it does |
|-|-|
| `PUT /imports/i42/folder?name=Inbox` | Adds a folder. It may come before its parent does |
| `DELETE /imports/i42/folder?name=Inbox` | Removes a folder, but not those below it, or answers 409 if it holds a message |
| `PUT /imports/i42/message?id=17&folder=Inbox&is_read=false` | Stores the body as that message |
| `PATCH /imports/i42/message?id=17&folder=Inbox&is_read=true` | Sets a message's folder and read mark |
| `DELETE /imports/i42/message?id=17` | Removes a message |

**A write to an import that has ended gets 409, and does nothing.** That's what stops a delayed write from landing after the last check. Removing what isn't there succeeds. 413 or 422 rejects one change, and the worker goes on with the others.
