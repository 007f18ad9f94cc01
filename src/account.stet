// Starting a family, signing in, and a person's own account.
import calls
import settings { Given }
import server/account as accounts
import server/backend { Now, Password, Session, User }
import server/private_rows { Private }
import server/saved_state { Draft }
import ./access
import ./account_mail
import ./household { Family, Name, Person, Profile, ZoneName }
import ./people { Face }
import ./state { database, State }

pub data Me { face: Face, family: Text, is_parent: Bool }

export query me(user: User, db: State, now: Now) -> Me {
  viewer = access.viewer(db, user, now)
  Me {
    face: people.face(db, viewer, viewer.id),
    family: viewer.family.name,
    is_parent: viewer.is_parent(),
  }
}

// Whether new families can be started on this server.
pub type SignUp = open | closed

// `settings.choice` would take an empty value for none, and so leave sign-up open by mistake.
pub fn SignUp.from_settings() -> SignUp {
  word = Env.get("SIGN_UP") else return :open
  SignUp.from_name(word) else fail settings.invalid("SIGN_UP", "has to be open or closed")
}

export query may_start_family() -> Bool by anyone { is_sign_up_open() }

fn is_sign_up_open() -> Bool { Given<SignUp>.get() is :open }

// The page calls this twice: the first call mails a code, and the second brings it. A server that
// has no mail skips the code, so that a family can run its own with no settings.
//
// Nobody can join a family by themselves, since a child could then accept their own claims under a
// second name.
export mutation start_family(
  edit session: Session,
  zone: ZoneName,
  family_name: Name,
  name: Name,
  email: Text,
  password: Password,
  code: Text?,
) by anyone {
  safe to repeat

  if not is_sign_up_open() {
    fail calls.forbidden("This server isn't taking new families.")
  }

  (family, profile) = (Family { name: family_name, zone }, Profile { name, color: :violet })
  if account_mail.is_off() {
    if not accounts.is_email(email) {
      fail calls.invalid("That isn't a valid email address.", field: "email")
    }

    backend.sign_up(edit session, email, password, database, (Draft { state: db, tx }, _) => {
      found_family(edit db, tx.user_id, family, profile)
    })

    return
  }

  account_mail.check_can_send()
  backend.sign_up_with_code(
    edit session,
    email,
    password,
    code,
    database,
    (Draft { state: db, tx }, _) => { found_family(edit db, tx.user_id, family, profile) },
  )
}

fn found_family(edit db: State, id: Str, family: Family, profile: Profile) {
  if db.people.has(id) { panic("a new account isn't in a family") }
  db.families.insert(id, Private(id, family))
  db.people.insert(id, Private(id, Person { profile, role: :parent }))
}

// `login` is an email address or a username.
export mutation sign_in(edit session: Session, login: Text, password: Password) by anyone {
  safe to repeat

  backend.sign_in(edit session, login.trim(), password, database)
}

export mutation change_password(
  edit session: Session,
  user: User,
  old_password: Password,
  new_password: Password,
) {
  backend.change_password(edit session, user, old_password, new_password, database, (_, _) => {})
}
