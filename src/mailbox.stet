// What a mailbox holds, and the changes that bring a copy of it up to date.

// All that's known of a message without reading it. As in IMAP, a size has 32 bits.
pub data Message { folder: Text, is_read: Bool, size: u32, sha256: Text }

// Messages are listed by their ids, which stay the same when they move to another folder.
pub data Mailbox { folders: Set<Text>, messages: Map<Text, Message> }

pub type Change =
  | add_folder(name: Text)
  | copy_message(id: Text, message: Message)
  | refile_message(id: Text, message: Message)  // sets only its folder and its read mark
  | remove_message(id: Text)
  | remove_folder(name: Text)

// The changes of one stage can be made in any order, or all at once. The stages go in this order,
// so that there's room for what arrives, and no message is ever in a folder that doesn't exist.
pub type Stage = prepare | fill | tidy

pub fn Change.stage(self) -> Stage {
  match self {
    :add_folder(_) | :remove_message(_) => :prepare
    :copy_message(_, _) | :refile_message(_, _) => :fill
    :remove_folder(_) => :tidy
  }
}

pub fn Change.description(self) -> Text {
  match self {
    :add_folder(name) => "add folder {name}"
    :copy_message(id, _) => "store message {id}"
    :refile_message(id, _) => "refile message {id}"
    :remove_message(id) => "remove message {id}"
    :remove_folder(name) => "remove folder {name}"
  }
}

pub spec fn Mailbox.holds_bytes_of(self, id: Text, message: Message) -> Bool {
  @messages.get(id) is some(held) and held.size == message.size and held.sha256 == message.sha256
}

// Returns the changes that make `target` identical to `source`.
pub fn changes(source: Mailbox, target: Mailbox) -> List<Change> {
  // Nothing that the owner still has is ever removed.
  claim every change in result {
    match change {
      :remove_message(id) => not source.messages.has(id)
      :remove_folder(name) => not source.folders.has(name)
      :add_folder(name) => source.folders.has(name)
      :copy_message(id, message) | :refile_message(id, message) =>
        source.messages.get(id) == message
    }
  }

  // No message is left behind.
  claim every id, message in source.messages {
    target.messages.get(id) == message
      or result.has(:copy_message(id, message))
      or result.has(:refile_message(id, message))
  }

  // Nor is a folder, and nothing that the owner has deleted comes back.
  claim every name in source.folders { target.folders.has(name) or result.has(:add_folder(name)) }
  claim every name in target.folders {
    source.folders.has(name) or result.has(:remove_folder(name))
  }

  claim every id, _ in target.messages {
    source.messages.has(id) or result.has(:remove_message(id))
  }

  // Every change is needed, and refiling is never taken for a cure when the bytes differ.
  claim every change in result {
    match change {
      :add_folder(name) => not target.folders.has(name)
      :remove_folder(name) => target.folders.has(name)
      :remove_message(id) => target.messages.has(id)
      :copy_message(id, message) => not target.holds_bytes_of(id, message)
      :refile_message(id, message) =>
        target.holds_bytes_of(id, message) and target.messages.get(id) != message
    }
  }

  var found = List<Change>()
  for name in source.folders {
    if not target.folders.has(name) { found.push(:add_folder(name)) }
  }

  for id, _ in target.messages {
    if not source.messages.has(id) { found.push(:remove_message(id)) }
  }

  for id, message in source.messages {
    if target.messages.get(id) is some(copied) and has_same_content(message, copied) {
      if message != copied { found.push(:refile_message(id, message)) }
    } else {
      found.push(:copy_message(id, message))
    }
  }

  for name in target.folders {
    if not source.folders.has(name) { found.push(:remove_folder(name)) }
  }

  found
}

fn has_same_content(a: Message, b: Message) -> Bool { a.size == b.size and a.sha256 == b.sha256 }
