// The way back in for an instructor who has forgotten their password. Only this module may use the
// library's permission that covers every account, and only `main` may call it, before it serves.
import error
import settings
import system
import server/members
import server/rules
import server/saved_state { Tx }
import ./access { instructor_role }
import ./accounts
import ./state { database }

pub type Reset { name: system.Setting, password: settings.Secret }

// Returns none unless this start was asked to reset a password.
pub fn reset_from_env() -> Reset? {
  if settings.int("RESET_INSTRUCTOR_PASSWORD", 0, 1) != 1 { return none }
  name = settings.text("INSTRUCTOR_NAME")
    else fail settings.invalid("INSTRUCTOR_NAME", "is needed for a reset")
  password = settings.secret("INSTRUCTOR_PASSWORD")
    else fail settings.invalid("INSTRUCTOR_PASSWORD", "is needed for a reset")
  if password.expose().exact_bytes().utf8() is none {
    fail settings.invalid("INSTRUCTOR_PASSWORD", "isn't valid UTF-8")
  }

  Reset { name, password }
}

pub fn Reset.carry_out(self) {
  instructor = instructor_named(database.members(), @name)
  hash = {
    accounts.refuse_name_as_password(@password.expose(), instructor.name)
    members.hash_password(@password.expose(), database)
  } catch error.Error { status: 400, reason, .. } {
    fail settings.invalid("INSTRUCTOR_PASSWORD", reason)
  }

  database.change(rules.no_caller(), (_, tx) => set_instructor_password(edit tx, @name, hash))
  Log.line("the instructor's password was reset, so unset RESET_INSTRUCTOR_PASSWORD")
}

fn instructor_named(all: members.Members, name: Str) -> members.Member {
  if access.member_named(all, name) is some(member) and member.role >= instructor_role {
    return member
  }

  fail settings.invalid("INSTRUCTOR_NAME", "isn't an instructor's name")
}

fn set_instructor_password(edit tx: Tx, name: Str, hash: members.PasswordHash) {
  // It sets at most one password, which is that of the instructor with this name.
  claim members.set_password.calls.size <= 1
  claim before members.set_password(_, member_id, _, _, _) {
    access.member_named(old tx.members, name) is some(member)
      and member.id == member_id
      and member.role >= instructor_role
  }

  instructor = instructor_named(tx.members, name)
  members.set_password(edit tx, instructor.id, hash, members.allowed_by_app(), database)
}
