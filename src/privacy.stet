// Proves that what a customer is sent depends only on what's theirs. Nothing calls this code. A new
// export that takes `User` and reads the store needs a function here.
import server/backend { Now, Tx, User }
import ../share/questions { Answer }
import ../share/stages { Stage }
import ./access
import ./account
import ./state { State }
import ./survey

// Whether two stores agree on this account's name, key, trials and answers, and on the models and
// the date. Everything about anyone else may differ.
spec fn agree_on_own(db: State, other: State, user_id: Text) -> Bool {
  db.time_zone == other.time_zone
    and db.held_date == other.held_date
    and db.names.row(user_id) == other.names.row(user_id)
    and db.customer_keys.row(user_id) == other.customer_keys.row(user_id)
    and if db.customer_keys.row(user_id) is some(key) {
      identical(access.trials_owned(db, key), access.trials_owned(other, key))
        and every (id, saved) in access.trials_owned(db, key) {
          db.models.row(saved.model_id) == other.models.row(saved.model_id)
            and every position: Int {
              identical(db.answers.row((id, position)), other.answers.row((id, position)))
            }
        }
    }
}

type Outcome<T, E> = replied(T) | refused(E)

fn outcome<T, E>(f: fn() -> T fails E) -> Outcome<T, E> {
  :replied(f() catch failure { return :refused(failure) })
}

pub fn same_trials(db: State, other: State, user: User, now: Now) -> ProofOnly<Bool> fails nothing {
  proved require agree_on_own(db, other, user.id)
  claim result

  today = db.today(now)
  (files, other_files) = (access.own_files(db, user, today), access.own_files(other, user, today))
  prove identical(files, other_files)
  one = outcome(() => survey.mine(user, db, now))
  two = outcome(() => survey.mine(user, other, now))
  proof_only(identical(one, two))
}

pub fn same_profile(db: State, other: State, user: User) -> ProofOnly<Bool> fails nothing {
  proved require agree_on_own(db, other, user.id)
  claim result

  one = outcome(() => account.profile(user, db))
  two = outcome(() => account.profile(user, other))
  proof_only(identical(one, two))
}

pub fn same_refusal(
  edit db: State,
  edit other: State,
  edit tx: Tx,
  edit other_tx: Tx,
  id: Text,
  stage: Stage,
  given: Answer,
) -> ProofOnly<Bool> fails nothing {
  proved require agree_on_own(db, other, tx.user_id)
  proved require (other_tx.user_id, other_tx.now) == (tx.user_id, tx.now)
  claim result

  prove identical(db.today(tx.now), other.today(other_tx.now))
  proof own_rows_agree(db, other, tx.user_id, id)
  one = outcome(() => survey.answer(edit db, edit tx, id, stage, given))
  two = outcome(() => survey.answer(edit other, edit other_tx, id, stage, given))
  proof_only(identical(one, two))
}

proof fn own_rows_agree(db: State, other: State, user_id: Text, id: Text) {
  require agree_on_own(db, other, user_id)

  spec key = db.customer_keys.row(user_id)
  claim if key is not none
      and (db.trials.row(id)?.contact.owner == key or other.trials.row(id)?.contact.owner == key) {
    identical(db.trials.row(id), other.trials.row(id)) and every position: Int {
      db.answers.has((id, position)) == other.answers.has((id, position))
    }
  }
}
