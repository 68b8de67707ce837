// Admits a caller by their account's role. A handler's first parameter is one of these callers.
part of access

pub type Role = manager | warehouse | coordinator | admin
pub Role is Json
pub Role is Row

// A manager has a pantry. Everyone else is the food bank's staff, and has none.
pub data Account is Json, Row { id: Id<Accounts>, name: Text, role: Role, pantry_id: Int? }

fn account_with_role(edit tx: Tx, by: SignedIn<Credential>, allowed: [Role]) -> Account {
  claim if succeeds { allowed.has(result.role) }

  // The account is only read once its token is held, so the answer stands until the commit.
  claim before Tx.find { hold_token(account_id: by.id.account_id) returned _ }

  // The token may have ended since sign-in, while the request's body was arriving.
  hold_token(edit tx, by.id.account_id)
  with_token = Accounts.rows().where("token_hash is not distinct from {by.id.token_hash}")
  account =
    tx.find<Account>(with_token, by.id.account_id) else fail error.new(401, code: "token_revoked")
  if not allowed.has(account.role) { fail error.forbidden("Your role may not do that.") }
  account
}

// Anyone who has a token.
pub check User { pub account: Account }

pub User is verbs.Caller<Credential> {
  checks = ["account"]
  fn admit(take by: SignedIn<Credential>, _given: (), edit tx: Tx) -> User {
    User { account: account_with_role(edit tx, by, Role.all) }
  }
}

pub check Manager { pub user: User, pub pantry_id: Int }

pub Manager is verbs.Caller<Credential> {
  checks = ["manager"]
  fn admit(take by: SignedIn<Credential>, _given: (), edit tx: Tx) -> Manager {
    claim if succeeds {
      result.user.account.role == :manager and result.user.account.pantry_id == result.pantry_id
    }

    user = User { account: account_with_role(edit tx, by, [:manager]) }
    pantry_id = user.confined_to() else panic("a manager is confined to a pantry")
    Manager { user, pantry_id }
  }
}

// Anyone who works for the food bank, and not for a pantry.
pub check Staff { pub user: User }

pub Staff is verbs.Caller<Credential> {
  checks = ["staff"]
  fn admit(take by: SignedIn<Credential>, _given: (), edit tx: Tx) -> Staff {
    claim if succeeds { result.user.account.role != :manager }

    account = account_with_role(edit tx, by, [:warehouse, :coordinator, :admin])
    Staff { user: User { account } }
  }
}

pub check Warehouse { pub user: User }

pub Warehouse is verbs.Caller<Credential> {
  checks = ["warehouse"]
  fn admit(take by: SignedIn<Credential>, _given: (), edit tx: Tx) -> Warehouse {
    claim if succeeds { result.user.account.role == :warehouse }

    Warehouse { user: User { account: account_with_role(edit tx, by, [:warehouse]) } }
  }
}

pub fn Warehouse.as_staff(self) -> Staff { Staff { user: @user } }

pub check Coordinator { pub user: User }

pub Coordinator is verbs.Caller<Credential> {
  checks = ["coordinator"]
  fn admit(take by: SignedIn<Credential>, _given: (), edit tx: Tx) -> Coordinator {
    claim if succeeds { result.user.account.role == :coordinator }

    Coordinator { user: User { account: account_with_role(edit tx, by, [:coordinator]) } }
  }
}

// Whoever holds ADMIN_TOKEN.
pub check Admin {}

pub Admin is verbs.Caller<Credential> {
  checks = ["admin"]
  fn admit(take by: SignedIn<Credential>, _given: (), edit tx: Tx) -> Admin {
    claim if succeeds {
      any account_with_role returned account { account.role == :admin }
    }

    _ = account_with_role(edit tx, by, [:admin])
    Admin {}
  }
}

// Returns the one pantry whose rows this user may reach, or none if they may reach every pantry's.
fn User.confined_to(self) -> Int? {
  claim (result is none) == (@account.role != :manager)
  claim if result is not none { result == @account.pantry_id }

  if @account.role != :manager { return none }
  @account.pantry_id else panic("a constraint gives each manager a pantry")
}
