// Who may see what. Queries and mutations get their rows from these functions, and don't test the
// user themselves.
import server/backend { User }
import ./state { Callout, State }

// Every callout, with its id.
pub fn callouts(db: State, _user: User) -> List<(Text, Callout)> { db.callouts.all().to_list() }
