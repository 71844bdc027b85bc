// Who is calling, and which rows they may reach. A statement takes each table from one of these
// functions, and the library adds the tour's condition, so a handler can't forget it.

import keys
import sql
import server/auth
import server/http { Staff }
import server/tables

// ## Signing in

// The admin runs the service, and is the library's only staff.
pub const admin_rank = 1
const admin_id: Str = "0"

pub fn sign_in(request: http.SignInRequest, admin_token: keys.Key) -> auth.SignIn<Text> {
  proof = auth.verify_key("ADMIN_TOKEN", request.bearer(), admin_token) catch e {
    return auth.key_unavailable(e)
  }

  auth.by_proof_lookup(proof, _ => :found(copy admin_id, admin_rank))
}

// ## Tours

pub type Tour {}
pub Tour is auth.TenantKind { name = "tour" }

pub type Tours {}

Tours is tables.OfTenant {
  Tenant = Tour
  name = "tour"
  tenant_column = "id"
}

pub fn all_tours(admin: Staff<Text>) -> sql.Writable<Tours, sql.Everyone> {
  Tours.whole().for_staff(admin)
}
