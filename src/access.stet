// Who may see and do what. Private rows can only be read here, so queries and mutations get theirs
// from these functions.
import server/backend { User }
import server/private_rows { Private }
import ./request { Request }
import ./state { State }

// Returns none if the row is someone else's.
pub fn read_own<T>(user: User, stored: Private<T>) -> read T? {
  from stored

  claim if result is not none { stored.owner == user.id }

  stored.read(private_rows.read_as(user.id))
}

// The user's requests with their ids, newest first.
pub fn own_requests(db: State, user: User) -> List<(Text, Request)> {
  rows = db.requests.all_with_key(it => it.requester, user.id).reversed().to_list()
  rows.filter_map(((id, stored)) => (copy id, copy (try read_own(user, stored))))
}
