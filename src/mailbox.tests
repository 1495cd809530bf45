// There are only a few of each, so that two generated mailboxes overlap.
type Folder = inbox | sent | archive
type Id = a | b | c
type Content = hello | howdy | goodbye
data Sample { empty_folders: List<Folder>, messages: List<(Id, Folder, Bool, Content)> }

fn message(folder: Folder, is_read: Bool = false, content: Content = :hello) -> Message {
  Message { folder: folder.name, is_read, size: u32(content.name.size), sha256: content.name }
}

fn Sample.mailbox(self) -> Mailbox {
  var made = Mailbox { folders: Set(), messages: Map() }
  for folder in @empty_folders { made.folders.add(folder.name) }
  for (id, folder, is_read, content) in @messages {
    made.folders.add(folder.name)
    made.messages[id.name] = message(folder, is_read, content)
  }

  made
}

// Makes a change as a strict mail system would.
fn Mailbox.apply(edit self, change: Change) {
  match change {
    :add_folder(name) => expect @folders.add(name)
    :copy_message(id, sent) => @messages[id] = sent
    :refile_message(id, wanted) => {
      edit held = @messages.get(id) else panic("there's no such message to refile")
      held.folder = wanted.folder
      held.is_read = wanted.is_read
    }
    :remove_message(id) => expect @messages.swap_remove(id) is not none
    :remove_folder(name) => expect @folders.swap_remove(name)
  }

  expect @messages.all((_, held) => @folders.has(held.folder))
}

test "the changes make the copy identical, in either order within a stage" (
  source: Sample,
  target: Sample,
  is_backward: Bool,
) {
  var copied = target.mailbox()
  var found = changes(source.mailbox(), copied)
  if is_backward { found.reverse() }
  for change in found.sorted_by(change => Int(change.stage())) { copied.apply(change) }
  expect copied == source.mailbox()
  expect changes(source.mailbox(), copied).is_empty()
}

fn holding(only: Message) -> Mailbox {
  var made = Sample { empty_folders: [:inbox, :sent], messages: [] }.mailbox()
  made.messages["a"] = only
  made
}

test "a message that was moved or read isn't copied again" {
  changed = each(message(:sent), message(:inbox, is_read: true))
  expect changes(holding(changed), holding(message(:inbox))) == [:refile_message("a", changed)]
}

test "a damaged copy is replaced, even if its size is right" {
  damaged = message(:inbox, content: :howdy)
  expect changes(holding(message(:inbox)), holding(damaged))
    == [:copy_message("a", message(:inbox))]
}
