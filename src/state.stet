// The stored data, and the rules that every change to it has to follow.
import json { Json }
import server/saved_state { Tx }
import server/store
import ./names { Title }

pub const operator_role = 2

pub type MemberKind = library | supplier
pub MemberKind is Json

pub data Member { name: Title, kind: MemberKind }

pub type State { pub members: store.Table<Text, Member> = store.Table() }
pub State is store.Tables

pub const database = saved_state.Database<State>.new()

pub State is saved_state.Stored {
  fn rules(before: State, after: State, edit tx: Tx) {
    // A new table won't compile until it's listed here.
    State { members } = after
    is_operator = tx.role == operator_role

    same_members = members.all_changes(before.members, (_, _, _) => false)
    tx.guard_rule("only the operator admits members", is_operator or same_members)
  }
}
