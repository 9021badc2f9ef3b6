// Gives each boat one account for each species code, across all the batches.
import ./batches { Batch, Group, name_at }
import ./grading { State }
import ./landed { Label }
import ./names { Names }
import ./rules { Rules }
import ./totals { Account, sum_of }

pub type Accounts {
  pub readonly boats: Names = Names.new(),
  pub readonly codes: Names,
  by_ids: Map<(u32, u32), Account> = Map(),
}
  claim every ids, account in @by_ids {
    ids == (account.boat, account.code)
      and account.boat < @boats.all().size
      and account.code < @codes.all().size
  }

  // The lots are counted later, once they're gathered.
  claim sum_of(@all(), :sold_fish) == 0 and sum_of(@all(), :sold_grams) == 0

pub fn Accounts.new(auction: Rules) -> Accounts {
  claim result.all().is_empty() and result.codes.all() == names.codes_of(auction)

  Accounts { codes: Names.of_species(auction) }
}

// Numbers the names that are new, and opens no account.
pub fn Accounts.add_names(edit self, boats: [Text], codes: [Text]) {
  _ = @boats.number_all(boats)
  _ = @codes.number_all(codes)
}

// Returns the account of each of the batch's groups.
pub fn Accounts.add(edit self, batch: Batch, first_line: Int) -> List<u32> {
  // A group's account is the one for its own boat and code, and no account changes hands.
  claim are_owners(result, batch.labels(), @owners())
  claim (old self).owners().is_prefix_of(@owners())
    and (old @codes).all().is_prefix_of(@codes.all())

  claim sum_of(@all(), :held_fish) == sum_of((old self).all(), :held_fish) + batch.sorted.held.size
  claim sum_of(@all(), :held_grams)
    == sum_of((old self).all(), :held_grams) + batch.sorted.held.sum(fish => fish.grams)

  (boats, codes) = (@boats.number_all(batch.boats), @codes.number_all(batch.codes))
  prove @owners() == (old self).owners()
  spec (groups, labels) = (batch.sorted.groups, batch.labels())
  spec named = self
  var found = List<u32>()
  found.reserve_exact(batch.sorted.groups.size)
  for at, group in batch.sorted.groups {
    invariant @boats.all() == named.boats.all() and @codes.all() == named.codes.all()
    invariant are_owners(found, labels[..at], @owners()) and named.owners().is_prefix_of(@owners())
    invariant sum_of(@all(), :held_fish)
      == sum_of(named.all(), :held_fish) + groups[..at].sum(each => each.held.fish)
    invariant sum_of(@all(), :held_grams)
      == sum_of(named.all(), :held_grams) + groups[..at].sum(each => each.held.grams)

    found.push(@add_group(boats[group.boat], codes[group.code], group, first_line))
  }

  found
}

fn Accounts.add_group(edit self, boat: u32, code: u32, group: Group, first_line: Int) -> u32 {
  proved require boat < @boats.all().size, code < @codes.all().size
  claim @boats.all() == (old @boats).all() and @codes.all() == (old @codes).all()
  claim @owners().get(result) == Owner { boat: @boats.all()[boat], code: @codes.all()[code] }
  claim (old self).owners().is_prefix_of(@owners())
  claim sum_of(@all(), :held_fish) == sum_of((old self).all(), :held_fish) + group.held.fish
  claim sum_of(@all(), :held_grams) == sum_of((old self).all(), :held_grams) + group.held.grams

  position = @by_ids.position_or_insert((boat, code), Account { boat, code })
  edit account = @by_ids.value_at(position)
  account.total.held.add(group.held)
  if group.held.fish > 0 {
    account.last_held_line = max(account.last_held_line, first_line + group.last_held_line)
  }

  account.total.sold_whole_grams += group.sold_whole_grams
  u32(position)
}

pub fn Accounts.list(self) -> List<Account> {
  claim result == @all()

  @by_ids.values()
}

pub spec fn Accounts.all(self) -> [Account] { @by_ids.entry_list().map(entry => entry.value) }

// The names on an account.
pub spec data Owner { boat: List<u8>, code: List<u8> }

pub spec fn Accounts.owners(self) -> [Owner] { owners_of(@all(), @boats.all(), @codes.all()) }

pub spec fn owners_of(accounts: [Account], boats: [List<u8>], codes: [List<u8>]) -> [Owner] {
  accounts.map(account => Owner {
    boat: boats.get(account.boat) else [],
    code: codes.get(account.code) else [],
  })
}

pub spec fn label_of(account: Int, state: State, owners: [Owner]) -> Label {
  owner = owners.get(account) else Owner { boat: [], code: [] }
  Label { boat: owner.boat, code: owner.code, state }
}

// Whether each label's account has its boat and code.
pub spec fn are_owners(accounts: [u32], labels: [Label], owners: [Owner]) -> Bool {
  accounts.size == labels.size and every at, label in labels {
    owners.get(accounts[at]) == Owner { boat: label.boat, code: label.code }
  }
}

// No boat has two accounts for one code.
pub proof fn owners_differ(accounts: Accounts) {
  claim accounts.owners().all_distinct(owner => owner)
}
