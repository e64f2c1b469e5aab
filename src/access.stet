// Who may see and do what. Queries and mutations ask these functions, and don't test the user
// themselves.
import calls
import ./roles { Role }

pub fn check_manager(rank: Int) {
  if rank < Role.manager.rank() { fail calls.forbidden("Only a manager can do that.") }
}
