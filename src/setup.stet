// Decides which entries get a copy, and with what attributes. Making a snapshot and checking for
// changes both ask here, so that they agree.
import io
import unix { Metadata, Process }
import ./acls { Acls }
import ./attributes { Account, Attributes }

// What those depend on, besides the original.
pub type Setup { account: Account, pub readonly store_top: Metadata, store_has_acls: Bool }

pub fn Setup.new(store_top: Metadata, store_has_acls: Bool) -> Setup {
  Setup { account: current_account(), store_top, store_has_acls }
}

fn current_account() -> Account {
  claim if succeeds {
    Process.user returned result.user
      and Process.group returned result.group
      and Process.groups returned :ok(result.other_groups)
  }

  other_groups = match Process.groups() {
    :ok(groups) => groups
    :failed(reason) => fail io.Error { path: "this user's groups", reason }
  }

  Account { user: Process.user(), group: Process.group(), other_groups }
}

pub fn Setup.attributes_for(self, original: Metadata, acls: Acls) -> Attributes {
  // The user can get into their copy of someone else's folder.
  claim if original.kind is :folder and result.user != original.user {
    (result.mode & 0o500) == 0o500
  }

  @account.for_copy(attributes.of(original, acls), original.kind is :folder, @store_has_acls)
}

// The store may be inside the source.
pub fn Setup.is_store(self, found: Metadata) -> Bool { found.is_same_file(@store_top) }

pub fn Setup.is_copied(self, found: Metadata) -> Bool {
  match found.kind {
    :file | :link => true
    :folder => not @is_store(found)
    :pipe | :socket | :char_device | :block_device | :unknown => false
  }
}
