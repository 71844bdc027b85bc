// Who is calling, and which rows they may reach. A statement takes each table from one of these
// functions, and the library adds the tour's condition, so a handler can't forget it.

import error
import json { Json }
import keys
import sql { Row }
import server/auth
import server/db { Tx }
import server/http { SignedIn, Staff }
import server/owned
import server/tables
import server/verbs

// ## Signing in

// The admin runs the service, and is the library's only staff.
pub const admin_rank = 1

// Who sent a request, and the hash of the token that a party sent it with.
pub type Bearer { id: Int, token_hash: [u8; 32]? }

const the_admin = Bearer { id: 0, token_hash: none }  // Parties are numbered from 1.

fn account_id(bearer: Bearer) -> Text { "{bearer.id}" }

data TokenOwner is Row { id: Int }

// The admin's token is a setting. A party's is stored, as its hash.
pub fn sign_in(request: http.SignInRequest, admin_token: keys.Key) -> auth.SignIn<Bearer> {
  proof = auth.verify_key("ADMIN_TOKEN", request.bearer(), admin_token) catch e {
    return auth.key_unavailable(e)
  }

  if proof is not none {
    return auth.by_proof_lookup_with_id(proof, _ => :found(the_admin, admin_rank), account_id)
  }

  auth.by_hash_with_id(request.bearer(), hash => {
    owner = Parties.whole().find_by_token<TokenOwner>("token_hash", hash) else return :unknown
    :found(Bearer { id: owner.id, token_hash: hash }, 0)
  }, account_id)
}

// ## Callers

pub type Role = engineer | manager | venue | firm
pub Role is Json
pub Role is Row

// A party to the tour that the path names. Anyone else gets 404, as if there were no such tour.
pub check Member { tour: owned.TenantOf<Tour>, pub readonly id: Int, role: Role }

pub data InTour { tour: Int }
data Membership is Row { id: Int, role: Role, token_hash: [u8; 32]? }

pub Member is verbs.Caller<Bearer> {
  checks = ["party to the tour"]

  fn admit(take by: SignedIn<Bearer>, given: InTour, edit tx: Tx) -> Member {
    (tour, found) = Parties.admit_in(edit tx, by.owner(), "{given.tour}")

    // The token may have ended since the request signed in, and the party been given another.
    if by.id.token_hash != found.token_hash { fail error.new(401, "sign in to do this") }
    Member { tour, id: found.id, role: found.role }
  }
}

fn Member.must_be(self, allowed: [Role]) {
  if not allowed.has(@role) { fail error.forbidden() }
}

// The crew are the band's own people, who see all of their tour.
pub fn Member.must_be_crew(self) { @must_be([:engineer, :manager]) }
pub fn Member.must_be_engineer(self) { @must_be([:engineer]) }

// ## Tours

pub type Tour {}
pub Tour is auth.TenantKind { name = "tour" }

pub type Tours {}

Tours is tables.OfTenant {
  Tenant = Tour
  name = "tour"
  tenant_column = "id"
}

pub fn all_tours(admin: Staff<Bearer>) -> sql.Writable<Tours, sql.Everyone> {
  Tours.whole().for_staff(admin)
}

pub fn Member.editable_tour(self) -> sql.Writable<Tours> {
  @must_be_engineer()
  Tours.writable(@tour)
}

// ## Parties

pub type Parties {}

Parties is tables.OfTenant {
  Tenant = Tour
  name = "party"
  tenant_column = "tour_id"
  fixed = ["role"]
}

Parties is tables.Admits {
  Row = Membership
  member_column = "id"
  admits_if = "token_hash is not null"
}

pub fn all_parties(admin: Staff<Bearer>) -> sql.Writable<Parties, sql.Everyone> {
  Parties.whole().for_staff(admin)
}

pub fn Member.parties(self) -> sql.Rows<Parties> {
  @must_be_crew()
  Parties.readable(@tour)
}

pub fn Member.editable_parties(self) -> sql.Writable<Parties> {
  @must_be_engineer()
  Parties.writable(@tour)
}

// ## The equipment list

pub type Needs {}

Needs is tables.OfTenant {
  Tenant = Tour
  name = "need"
  tenant_column = "tour_id"
}

// Venues read the list to reply to it, and firms to price it.
pub fn Member.needs(self) -> sql.Rows<Needs> { Needs.readable(@tour) }

pub fn Member.editable_needs(self) -> sql.Writable<Needs> {
  @must_be_engineer()
  Needs.writable(@tour)
}

// ## Shows

pub type Shows {}

Shows is tables.OfTenant {
  Tenant = Tour
  name = "show"
  tenant_column = "tour_id"
}

// A venue sees only its own shows. A firm sees them all, since it has to deliver to them.
fn Member.reached_shows(self) -> sql.Writable<Shows> {
  shows = Shows.writable(@tour)
  if @role is :venue { shows.where("venue_id = {@id}") } else { shows }
}

pub fn Member.shows(self) -> sql.Rows<Shows> { @reached_shows().read_only() }

pub fn Member.editable_shows(self) -> sql.Writable<Shows> {
  @must_be_engineer()
  Shows.writable(@tour)
}

pub data PartyName is Row { id: Int, name: Text }

// These are for joining to the shows that the member sees.
pub fn Member.venue_names(self) -> sql.Rows<PartyName> {
  "select id, name from {Parties.readable(@tour)} where role = 'venue'"
}

// ## Venues' offers

pub type Offers {}

Offers is tables.OfParent {
  Parent = Shows
  name = "offer"
  parent_column = "show_id"
}

pub fn Member.offers(self) -> sql.Rows<Offers> {
  @must_be([:engineer, :manager, :venue])
  Offers.under(@reached_shows().as_parents()).readable()
}

// An offer closes gaps, so not even the engineer can make one for a venue.
pub fn Member.own_offers(self) -> sql.Writable<Offers, sql.Children> {
  @must_be([:venue])
  Offers.under(@reached_shows().as_parents()).writable()
}

// These are for a show that leaves its venue. A claim in src/main.stet says who may use them.
pub fn Member.offers_to_drop(self) -> sql.Writable<Offers, sql.Children> {
  Offers.under(@editable_shows().as_parents()).writable()
}

// ## Rental firms' rates

pub type Rates {}

Rates is tables.OfTenant {
  Tenant = Tour
  name = "rate"
  tenant_column = "tour_id"
}

// A firm sees only its own.
pub fn Member.rates(self) -> sql.Rows<Rates> {
  if @role is :firm { return @own_rates().read_only() }
  @must_be_crew()
  Rates.readable(@tour)
}

pub fn Member.own_rates(self) -> sql.Writable<Rates> {
  @must_be([:firm])
  Rates.writable(@tour).restrict_to("firm_id = {@id}")
}

// Only rows that could be written can be locked. A claim in src/main.stet says who may use these.
pub fn Member.rates_to_lock(self) -> sql.Writable<Rates> {
  @must_be_engineer()
  Rates.writable(@tour)
}

// ## Rental orders

pub type Orders {}

Orders is tables.OfTenant {
  Tenant = Tour
  name = "rental_order"
  tenant_column = "tour_id"
  fixed = ["firm_id"]
}

pub type Lines {}

Lines is tables.OfParent {
  Parent = Orders
  name = "rental_line"
  parent_column = "order_id"
  fixed = ["model_key", "model", "first_day", "last_day", "unit_cents", "day_cents"]
}

// A firm sees only the orders that it was sent.
fn Member.reached_orders(self) -> sql.Writable<Orders> {
  orders = Orders.writable(@tour)
  if @role is :firm { return orders.where("firm_id = {@id}") }
  @must_be_crew()
  orders
}

fn Member.reached_lines(self) -> sql.Writable<Lines, sql.Children> {
  Lines.under(@reached_orders().as_parents()).writable()
}

pub fn Member.orders(self) -> sql.Rows<Orders> { @reached_orders().read_only() }
pub fn Member.lines(self) -> sql.Rows<Lines> { @reached_lines().read_only() }

pub fn Member.editable_orders(self) -> sql.Writable<Orders> {
  @must_be_engineer()
  @reached_orders()
}

pub fn Member.editable_lines(self) -> sql.Writable<Lines, sql.Children> {
  @must_be_engineer()
  @reached_lines()
}

// An answer closes gaps, so not even the engineer can give one for a firm.
pub fn Member.lines_to_answer(self) -> sql.Writable<Lines, sql.Children> {
  @must_be([:firm])
  @reached_lines()
}
