# What the mail systems have to offer
Each system has a URL and a bearer token. Bodies are JSON, except for a message's own bytes, and every field is required. Every call has to be safe to repeat.

## The old system
**`GET /directory`** lists every mailbox, and who has access to whose. Mailboxes and their shares stay listed once they've switched.

    {"mailboxes": [{"name": "ann", "is_switched": false}, {"name": "bo", "is_switched": false}],
     "shares": [{"owner": "ann", "delegate": "bo"}]}
