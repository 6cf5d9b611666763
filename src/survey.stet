// A customer's own trials, and their answers.
import server/backend { Now, Tx, User }
import server/private_rows { Private }
import ../share/questions { Answer }
import ../share/stages { Stage }
import ./access
import ./state { State }
import ./timeline { Timeline }
import ./trial { SavedAnswer }

export query mine(user: User, db: State, now: Now) -> List<Timeline> {
  var courses = access.own_files(db, user, db.today(now)).map(timeline.of)
  courses.sort_by(course => course.night)
  courses
}

// The page names the stage, so that a form that was left open can't answer the next questionnaire.
export mutation answer(edit db: State, edit tx: Tx, id: Text, stage: Stage, given: Answer) {
  saved = access.trial_to_answer(db, tx.user_id, id, stage, db.today(tx.now))
  db.answers.insert((id, Int(stage)), Private(saved.customer(), SavedAnswer(given, tx.now)))
}
