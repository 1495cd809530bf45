// Which mailboxes have to switch together.
import graph
import json { Json }

// The delegate has access to the owner's mailbox.
pub data Share is Json { owner: Text, delegate: Text }
pub data Account is Json { name: Text, is_switched: Bool }

// Leavers' shares are in `passed_over`, and link nobody.
pub data Directory { mailboxes: List<Account>, shares: List<Share>, passed_over: List<Share> = [] }

// Where the directory has a group's members. It's `incomplete` if it has no mailbox for one.
pub table Standing | description: Str {
  waiting          | "on the old system"
  switched         | "on the new system"
  split            | "partly switched already"
  incomplete       | "linked to a mailbox that isn't in the directory"
}

pub data Group { members: List<Text>, standing: Standing }

pub spec fn Directory.has_switched(self, name: Str) -> Bool {
  any account in @mailboxes { account.name == name and account.is_switched }
}

// Returns the groups that shared access links, in either direction and through any number of
// people. They're sorted, and so are the members of each.
pub fn Directory.groups(self) -> List<Group> {
  claim every group in result {
    if group.standing is :switched {
      every name in group.members { @has_switched(name) }
    }
  }

  var on_old = Set<Text>(), on_new = Set<Text>(), names = Set<Text>()
  for account in @mailboxes {
    invariant every name in on_new { @has_switched(name) }

    names.add(account.name)
    if account.is_switched { on_new.add(account.name) } else { on_old.add(account.name) }
  }

  var links = List<(Text, Text)>()
  for share in @shares {
    names.extend([share.owner, share.delegate])
    links.extend([(share.owner, share.delegate), (share.delegate, share.owner)])
  }

  linked = graph.strongly_connected_components(names.keys(), links).map(members => members.sorted())
  linked.sorted().map(members => Group { members, standing: standing(members, on_old, on_new) })
}

pub fn Directory.switched_names(self) -> Set<Text> {
  claim every name in result { @has_switched(name) }

  Set.of(@mailboxes.filter(account => account.is_switched).map(account => account.name))
}

// Each share involves a member, even if it spells their name in a way that we don't know.
pub fn shares_beyond(members: [Text], shares: [Share]) -> List<Share> {
  inside = Set.of(members)
  shares.filter(share => not inside.has(share.owner) or not inside.has(share.delegate))
}

fn standing(members: [Text], on_old: Set<Text>, on_new: Set<Text>) -> Standing {
  claim if result is :switched {
    every name in members { on_new.has(name) }
  }

  if members.any(name => not on_old.has(name) and not on_new.has(name)) { return :incomplete }
  if members.all(name => not on_new.has(name)) { return :waiting }
  if members.all(name => not on_old.has(name)) { :switched } else { :split }
}
