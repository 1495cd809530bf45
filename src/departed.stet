// The people who have left, whose leftover shares are passed over.
import ./groups { Account, Share }
import ./lines

// A name on this list is a leaver for as long as it has no mailbox. Somebody who has one may still
// be using it, so they switch with those they're linked to.
pub data Departed { names: Set<Text> = Set() }

spec fn Departed.is_leaver(self, name: Str, mailboxes: [Account]) -> Bool {
  @names.has(name) and every account in mailboxes { account.name != name }
}

pub spec fn Departed.is_leftover(self, share: Share, mailboxes: [Account]) -> Bool {
  @is_leaver(share.owner, mailboxes) or @is_leaver(share.delegate, mailboxes)
}

pub fn Departed.parse(text: Str) -> Departed {
  Departed { names: Set.of(lines.significant(text).map(((_, name)) => copy name)) }
}

pub fn Departed.is_named_in(self, share: Share) -> Bool {
  @names.has(share.owner) or @names.has(share.delegate)
}

// Returns the names on the list that aren't leavers.
pub fn Departed.still_here(self, mailboxes: [Account]) -> Set<Text> {
  Set.of(mailboxes.filter(account => @names.has(account.name)).map(account => account.name))
}

pub data SortedShares { counted: List<Share>, passed_over: List<Share> }

// Sets apart the shares that name a leaver.
pub fn Departed.sort_out(self, shares: [Share], mailboxes: [Account]) -> SortedShares {
  claim every share: Share {
    result.counted.has(share) == (shares.has(share) and not @is_leftover(share, mailboxes))
  }

  claim if @names.is_empty() { result.counted == shares }

  // Whatever is on the list, it never cuts a link between two mailboxes.
  claim every share in shares {
    if mailboxes.any(account => account.name == share.owner)
        and mailboxes.any(account => account.name == share.delegate) {
      result.counted.has(share)
    }
  }

  here = @still_here(mailboxes)
  var counted = List<Share>(), passed_over = List<Share>()
  for share in shares {
    names_leaver = @has_left(share.owner, here) or @has_left(share.delegate, here)
    if names_leaver { passed_over.push(share) } else { counted.push(share) }
  }

  SortedShares { counted, passed_over }
}

fn Departed.has_left(self, name: Str, still_here: Set<Text>) -> Bool {
  @names.has(name) and not still_here.has(name)
}
