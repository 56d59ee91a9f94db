// Who is calling, and what they may do. Everyone who signs in may read the whole ledger.
import error
import settings
import server/auth
import server/config
import server/http { SignedIn }
import server/saved_state { Tx }
import ./signature { Role, Signature, account_id, person_key }

pub type People { colorists: config.Tokens, supervisors: config.Tokens }

// Nobody may hold both roles at once.
pub fn People.from_settings() -> People {
  colorists = config.tokens_from_env("COLORIST_TOKENS")
  supervisors = config.tokens_from_env("SUPERVISOR_TOKENS")
  if colorists.overlaps(supervisors) or name_keys(colorists).has_any(name_keys(supervisors)) {
    fail settings.invalid("SUPERVISOR_TOKENS", "shares a name or a token with COLORIST_TOKENS")
  }

  People { colorists, supervisors }
}

fn name_keys(tokens: config.Tokens) -> Set<Text> {
  Set.of(tokens.names().map(name => person_key(name)))
}

pub fn People.sign_in(self, request: http.SignInRequest) -> auth.SignIn<Text> {
  // Nobody is given a role unless their token was found in that role's list, under their name.
  claim if result is :known(caller) {
    any auth.verify_token(_, list) returned some(proof) {
      proof.id == caller.caller_id
        and ((caller.role == Role.supervisor.number and identical(list, @supervisors))
          or (caller.role == Role.colorist.number and identical(list, @colorists)))
    }
  }

  if auth.verify_token(request.bearer(), @supervisors) is some(proof) {
    return admit(proof, :supervisor)
  }

  admit(auth.verify_token(request.bearer(), @colorists), :colorist)
}

// The caller's `id` is their name as it's listed, and every spelling of it has the same account.
fn admit(proof: auth.Proof?, role: Role) -> auth.SignIn<Text> {
  auth.by_proof_lookup_with_id(
    proof,
    listed => :found(listed.id, role.number),
    name => account_id(name),
  )
}

// Returns the caller's signature for this change, or fails with 403 if they have another role.
pub fn sign_as(role: Role, caller: SignedIn<Text>, tx: Tx) -> Signature {
  if account_id(caller.id) != tx.user_id { panic("a change is made for its route's caller") }
  if tx.role != role.number {
    fail error.forbidden("only a {role} may do that", code: "wrong_role")
  }

  Signature { by: caller.id, at: tx.now }
}

// The same for a decline, which a supervisor may make of any top-up, and a colorist of their own.
pub fn sign_decline(proposed: Signature, caller: SignedIn<Text>, tx: Tx) -> Signature {
  if tx.role == Role.supervisor.number { return sign_as(:supervisor, caller, tx) }
  signature = sign_as(:colorist, caller, tx)
  if not proposed.is_by(signature.by) {
    fail error.forbidden("a colorist may decline only their own top-up", code: "not_yours")
  }

  signature
}
