// Who may see and do what. Queries and mutations don't test the user themselves. They ask here, or
// take `Staff`, which only lets the committee and the admins in.
import server/backend { User }
import ./roles { Role }

pub fn is_on_committee(user: User) -> Bool { user.role >= Role.committee.rank() }
