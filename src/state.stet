// The stored data, and the rules that every change to it has to follow.
import server/saved_state { Tx }
import server/store
import ./people { Person }

pub type State {
  // By account id. Someone who has left keeps their row, so that their work keeps their name.
  pub people: store.Table<Text, Person> = store.Table(),
}

pub State is store.Tables

pub const database = saved_state.Database<State>.new()

pub fn State.person(self, id: Str) -> Person {
  @people.get(id) else panic("every account has a person")
}

pub State is saved_state.Stored {
  keeps_members = true

  // This runs after every change, and nothing is saved if a rule is broken. Each `proved require`
  // also has the prover show that no route can break its rule.
  fn rules(before: State, after: State, edit tx: Tx) {
    State { people } = after  // A new table won't compile until it's listed here.

    roles_stay = people.all_old_rows(before.people, _ => false)
    kept_roles_stay = tx.keeps_rule("a person's role never changes", roles_stay)
    proved require kept_roles_stay
  }
}
