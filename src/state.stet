// The stored data, and the rules that every change to it has to follow.
import error
import json { Json }
import server/saved_state { Tx }
import server/store
import ./names { Title }

pub const supplier_role = 0
pub const librarian_role = 1
pub const operator_role = 2

pub table MemberKind | role: Int {
  supplier           | supplier_role
  library            | librarian_role
}

pub MemberKind is Json

pub data Member { name: Title, kind: MemberKind }

// A key acts for its member. `holder` says which person or system was given it.
pub data ApiKey { holder: Title, hash: Text }

pub data ApiKeyIndexes { hash: store.Index<Text> }

pub ApiKeyIndexes is store.Indexes<(Text, Text), ApiKey> {
  fn add_keys(edit self, _id: (Text, Text), key: ApiKey) { @hash.add_unique(key.hash) }
}

pub type State {
  pub members: store.Table<Text, Member> = store.Table(),
  // by member and id
  pub keys: store.Table<(Text, Text), ApiKey, store.InMemory, ApiKeyIndexes> = store.Table(),
}

pub State is store.Tables

pub const database = saved_state.Database<State>.new()

pub State is saved_state.Stored {
  // A key may be revoked while a request that used it is still arriving.
  fn check_caller(self, user: saved_state.AppUser, _now: Moment) {
    hash = user.key_hash else return
    if @keys.find(it => it.hash, hash) is none { fail error.new(401, code: "key_revoked") }
  }

  fn rules(before: State, after: State, edit tx: Tx) {
    // A new table won't compile until it's listed here.
    State { members, keys } = after
    is_operator = tx.role == operator_role

    same_members = members.all_changes(before.members, (_, _, _) => false)
      and keys.all_changes(before.keys, (_, _, _) => false)
    tx.guard_rule("only the operator admits members and issues keys", is_operator or same_members)
  }
}
