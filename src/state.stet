// The stored data, and the rules that every change has to follow.
import server/saved_state { Tx }
import server/store
import ./address { Address }

pub const max_places = 10_000

pub type Places = Int where 1 <= it <= max_places
pub type WorkspaceName = Text where not it.is_blank() and it.char_count() <= 100

pub data Workspace { name: WorkspaceName, places: Places, founder_id: Text }

pub data WorkspaceIndexes { founder: store.Index<Text> }

pub WorkspaceIndexes is store.Indexes<Text, Workspace> {
  fn add_keys(edit self, _id: Text, workspace: Workspace) { @founder.add(workspace.founder_id) }
}

pub type State {
  pub addresses: store.Table<Text, Address> = store.Table(),  // by account id
  pub workspaces: store.Table<Text, Workspace, store.InMemory, WorkspaceIndexes> = store.Table(),
}

pub State is store.Tables

pub const database = saved_state.Database<State>.new()

pub State is saved_state.Stored {
  keeps_members = true

  fn rules(_before: State, after: State, edit tx: Tx) {
    // A new table won't compile until it's listed here.
    State { addresses: _, workspaces } = after

    tx.guard_rule(
      "an account founds at most 20 workspaces",
      workspaces.count_by(it => it.founder, tx.user_id) <= 20,
      message: "An account can create at most 20 workspaces.",
    )
  }
}
