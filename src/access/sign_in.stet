// Finds the account that a request's token belongs to.
part of access

// What a request signed in with. The admin's token is a setting, so it has no stored hash.
pub type Credential { account_id: Int, token_hash: List<u8>? }
  // A revoked account has no hash either, so any other credential without one would match it.
  claim @token_hash is not none or @account_id == admin_id

// The library files idempotency keys under this, so a retry with a new token is still a retry.
fn Credential.owner(self) -> Text { "{@account_id}" }

// The first migration adds this account.
const admin_id = 1

// The roles are separate jobs and not ranks, so each caller's `admit` reads the account's role.
const no_rank = 0

data TokenOwner is Row { id: Int }

pub fn sign_in(request: http.SignInRequest, admin_token: keys.Key) -> auth.SignIn<Credential> {
  proof = auth.verify_key("ADMIN_TOKEN", request.bearer(), admin_token) catch e {
    return auth.key_unavailable(e)
  }

  if proof is not none {
    return auth.by_proof_lookup_with_id(
      proof,
      _ => :found(Credential { account_id: admin_id, token_hash: none }, no_rank),
      Credential.owner,
    )
  }

  auth.by_hash_with_id(request.bearer(), find_token, Credential.owner)
}

fn find_token(take hash: [u8; 32]) -> auth.LookupResult<Credential> {
  owner = Accounts.whole().find_by_token<TokenOwner>("token_hash", hash) else return :unknown
  :found(Credential { account_id: owner.id, token_hash: copy hash[..] }, no_rank)
}
