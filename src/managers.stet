// Dismisses a manager as the server starts. package.stet keeps this out of the routes' reach.
import server/members
import server/rules
import ./access { Role }
import ./state { database }

// Removes their account, which ends their sessions. `members.add_admin_from_env` uses each name
// only once, so it won't add them back.
pub fn dismiss(name: Str) {
  was_manager = database.change(rules.no_caller(), (_, tx) => {
    member = tx.members.by_name(name) else return false
    if member.role != Role.manager.rank { return false }
    members.remove_account(edit tx, member.id, members.allowed_by_app(), database)
    true
  })

  if was_manager {
    Log.line("dismissed the manager {name}")
  } else {
    Log.line("warning: nobody was dismissed, since no manager is named {name}")
  }
}
