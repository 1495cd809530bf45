// Which groups are known to have a leaver's share, so that their freezes will read the directory.
import ./groups { Directory, Share }

pub shared port LeaverShares = KnownShares { note_directory, note_freeze, has_one }

// One share is enough for each person.
pub type KnownShares { by_name: Map<Text, Share> = Map() }

pub fn KnownShares.new() -> KnownShares { KnownShares {} }

// A share that a freeze found is kept while it lasts, since it may spell the member's name in
// another way.
fn KnownShares.note_directory(edit self, directory: Directory) {
  if not @by_name.is_empty() {
    still_there = Set.of(directory.shares + directory.passed_over)
    @by_name.retain((_, share) => still_there.has(share))
  }

  for share in directory.passed_over {
    for name in [share.owner, share.delegate] { @by_name[name] = share }
  }
}

// If the share spells a member's name in another way, there's no telling whose it is. So it's filed
// under the first of them, which does as well as any, since `has_one` looks under them all.
fn KnownShares.note_freeze(edit self, members: [Text], share: Share) {
  @by_name[members[0]] = share
}

fn KnownShares.has_one(self, members: [Text]) -> Bool {
  known = members.filter_map(name => copy @by_name.get(name))
  not groups.shares_beyond(members, known).is_empty()
}
