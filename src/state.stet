// The stored data, and the rules that every change to it has to follow.
import error
import server/saved_state { Tx }
import server/store
import ./bars { Bars }
import ./people { Person, Role }
import ./score { Score }

pub type State {
  // By account id. Someone who has left keeps their row, so that their work keeps their name.
  pub people: store.Table<Text, Person> = store.Table(),

  pub scores: store.Table<Text, Score> = store.Table(),

  // By score id. They're apart from the score because they're large, and change less often.
  pub bars: store.Table<Text, Bars> = store.Table(),
}

pub State is store.Tables

pub const database = saved_state.Database<State>.new()

pub fn State.person(self, id: Str) -> Person {
  @people.get(id) else panic("every account has a person")
}

pub fn State.role_of(self, id: Str) -> Role? { @people.get(id)?.role }

pub fn State.score(self, id: Str) -> Score {
  @scores.get(id) else fail error.not_found("there is no such score")
}

// The id has to be that of a score.
pub fn State.bars_of(self, score_id: Str) -> Bars {
  @bars.get(score_id) else panic("every score has bars")
}

pub State is saved_state.Stored {
  keeps_members = true

  // This runs after every change, and nothing is saved if a rule is broken. Each `proved require`
  // also has the prover show that no route can break its rule.
  fn rules(before: State, after: State, edit tx: Tx) {
    // A new table won't compile until it's listed here.
    State { people, scores, bars: _ } = after
    role = before.role_of(tx.user_id)

    roles_stay = people.all_old_rows(before.people, _ => false)
    kept_roles_stay = tx.keeps_rule("a person's role never changes", roles_stay)
    proved require kept_roles_stay

    editors_create =
      scores.all_changes(before.scores, (_, was, _) => was is not none or role == :editor)
    kept_editors_create = tx.keeps_rule("only an editor creates a score", editors_create)
    proved require kept_editors_create
  }
}
