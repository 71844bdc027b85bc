// What the band needs at some shows, and what venues and firms have said about it. It's read in one
// go, so that the work on it can be done without holding a database connection.
import server/db { Tx }
import server/http
import ./access { Member }
import ./catalog { Catalog }
import ./lines { Models }
import ./needs { Need }
import ./offers
import ./shows { Show }
import ./stock { Night, Rental }

// For routes that work on every show. The largest tour's plan takes up to 8 seconds.
pub const whole_tour_write = http.Options { cpu: 24s }
pub const whole_tour_read = http.Options { ..whole_tour_write, slow: :cut }

pub type Supplies {
  pub readonly list: List<Need>,
  pub readonly catalog: Catalog,
  pub readonly shows: List<Show>,
  pub readonly nights: List<Night>,  // for each show
  pub readonly rentals: List<Rental>,
}
  claim @catalog.is_for(@list)
  claim @nights.size == @shows.size and every at, show in @shows { @nights[at].date == show.date }

pub fn read_supplies(
  member: Member,
  edit tx: Tx,
  take wanted: List<Show>,
  models: Models = :listed,
) -> Supplies {
  claim if succeeds { result.shows == old wanted }

  list = needs.read_list(member, edit tx)
  catalog = Catalog(list)
  nights = offers.read_nights(member, edit tx, catalog, wanted)
  rentals = lines.read_rentals(member, edit tx, catalog, models)
  Supplies { list, catalog, shows: wanted, nights, rentals }
}

pub fn Supplies.confirmed(self, show: Size) -> List<Size> {
  stock.confirmed(@catalog.names.size, @nights[show], @rentals)
}

pub fn Supplies.expected(self, show: Size) -> List<Size> {
  stock.expected(@catalog.names.size, @nights[show], @rentals)
}
