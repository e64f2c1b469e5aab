// An invitation only works if its sender has been an enabled manager ever since they sent it.
import error
import server/backend { Staff, Tx }
import server/jobs { Queue }
import server/members
import ./state { database, State }

// For a manager who is being disabled or demoted. Each invitee keeps their name and their home.
pub fn end_those_from(staff: Staff, edit db: State, edit tx: Tx, sender_id: Text) {
  claim if succeeds { have_ended(old db, db, sender_id) }
  claim identical(db, State { ..old db, invitations: db.invitations })

  invitees = db.invitations.all_with_key(it => it.sender, sender_id).keys()
  for done, id in invitees {
    invariant every other: Text {
      db.invitations.row(other)
        == if invitees[..done].has(other) { some(:ended) } else { (old db).invitations.row(other) }
    }

    db.invitations.put(id, :ended)

    // Signing them out ends the links that they have, and a mail that's waiting would make another.
    members.end_sessions(edit tx, id, members.as_staff(staff), database)
    members.ResetMails {}.remove_for(edit tx, id)
  }
}

// This runs in the change that saves someone's password, so if it fails, they don't get one.
pub fn accept(edit db: State, user_id: Str) {
  claim succeeds == ((old db).invitations.row(user_id) != :ended)
  claim if succeeds { db.invitations.row(user_id) is none }

  if db.invitations.get(user_id) == :ended {
    fail error.forbidden("This invitation has ended. Ask to be invited again.")
  }

  db.invitations.remove(user_id)
}

// Each invitation that they were the last to send has ended, and no other has changed.
pub spec fn have_ended(before: State, after: State, sender_id: Text) -> Bool {
  every id: Text {
    was = before.invitations.row(id)
    after.invitations.row(id) == if was == :sent_by(sender_id) { some(:ended) } else { was }
  }
}
