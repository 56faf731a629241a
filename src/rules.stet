// The rules that run after every change, whichever route made it. If one is broken, nothing is
// saved. Those with a `proved require` are also proved never to be broken.
part of state

pub State is saved_state.Stored {
  keeps_members = true

  fn rules(before: State, after: State, edit tx: Tx) {
    // A new table won't compile until it's listed here.
    State { addresses, workspaces, people } = after
    actor = before.addresses.get(tx.user_id)

    kept_addresses = tx.keeps_rule(
      "an account keeps its address",
      addresses.all_old_rows(before.addresses, _ => false),
    )
    proved require kept_addresses

    only_admins =
      workspaces.all_changes(before.workspaces, (id, _, _) => manages(before, actor, id))
    kept_only_admins = tx.keeps_rule("only an admin changes a workspace", only_admins)
    proved require kept_only_admins

    within_places = workspaces.all_changes(
      before.workspaces,
      (id, _, _) => after.is_within_places(id),
    ) and people.all_changes(before.people, ((id, _), _, _) => after.is_within_places(id))
    tx.guard_rule("members and pending guests never outnumber the places", within_places)

    has_admin = workspaces.all_changes(before.workspaces, (id, _, _) => after.admin_count(id) > 0)
      and people.all_changes(before.people, ((id, _), _, _) => after.admin_count(id) > 0)
    tx.guard_rule("a workspace has an admin", has_admin, message: "A workspace needs an admin.")

    tx.guard_rule(
      "an account founds at most 20 workspaces",
      workspaces.count_by(it => it.founder, tx.user_id) <= 20,
      message: "An account can create at most 20 workspaces.",
    )
  }
}

// Whoever creates a workspace manages it in that change too.
fn manages(before: State, actor: Address?, workspace_id: Str) -> Bool {
  address = actor else return false
  not before.workspaces.has(workspace_id)
    or before.membership(workspace_id, address)?.is_admin == true
}

fn State.is_within_places(self, id: Str) -> Bool {
  @workspaces.get(id) is some(workspace)
    and @people.count_by(it => it.holders, id) <= workspace.places
}
