// The list of trials, and starting a new one.
import server/backend { Tx, User }
import ./access
import ./model/trial { Stage, Trial, TrialDetails }
import ./state { State }

pub data TrialSummary { key id: Text, details: TrialDetails, stage: Stage }

export query list(user: User, db: State) -> List<TrialSummary> {
  access.trials(db, user)
    .map(((id, saved)) => TrialSummary { id, details: saved.details, stage: saved.stage })
}

// Returns the new trial's id.
export mutation create(user: User, edit db: State, edit tx: Tx, details: TrialDetails) -> Text {
  access.permit(user, :manage)
  id = tx.new_id()
  db.trials.insert(id, Trial { details })
  id
}
