// A customer's own trials, and their answers.
import server/backend { Now, Tx, User }
import server/private_rows { Private }
import ../share/questions { Answer }
import ../share/stages { Stage }
import ./access
import ./state { State }
import ./timeline { Timeline }
import ./trial { SavedAnswer }
import ./trial_file { TrialFile }

export query mine(user: User, db: State, now: Now) -> List<Timeline> {
  newest_first(access.own_files(db, user, db.today(now)))
}

fn newest_first(files: [TrialFile]) -> List<Timeline> {
  var courses = files.map(timeline.of)
  courses.sort_by(course => course.night)
  courses
}

// The page names the stage, so that a form that was left open can't answer the next questionnaire.
export mutation answer(edit db: State, edit tx: Tx, id: Text, stage: Stage, given: Answer) {
  // `State.rules` would hold if every answer were refused, or another were saved in its place.
  claim succeeds == access.may_answer(old db, tx.user_id, id, stage, (old db).today(tx.now))
  claim if succeeds {
    db.answers.differs_only_at(old db.answers, (id, Int(stage)))
      and db.answers.row((id, Int(stage))) is some(stored)
      and stored.read(private_rows.read_as(stored.owner)) is some(kept)
      and (kept.rating, kept.firmness, kept.agreement, kept.comment)
        == (given.rating, given.firmness, given.agreement, given.comment)
  }

  saved = access.trial_to_answer(db, tx.user_id, id, stage, db.today(tx.now))
  db.answers.insert((id, Int(stage)), Private(saved.customer(), SavedAnswer(given, tx.now)))
}
