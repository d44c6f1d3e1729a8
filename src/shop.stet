// What anyone may see, even before they sign in.
import server/backend { User }
import ./access
import ./cake { Cake, Look, Money }
import ./state { State }

// A cake as a customer sees it.
pub data Offer {
  key id: Text,
  name: Text,
  description: Text,
  look: Look,
  price: Money,
  currency: Text,
  days_ahead: Int,
}

pub fn Offer.new(id: Str, cake: Cake, currency: Str) -> Offer {
  Cake { name, description, look, price, days_ahead, .. } = cake
  Offer { id, name, description, look, price, currency, days_ahead }
}

export query bakery_name(_user: User?, db: State) -> Text by anyone { db.bakery.name }

export query cakes(_user: User?, db: State) -> List<Offer> by anyone {
  access.offered_cakes(db).map(((id, cake)) => Offer(id, cake, db.bakery.currency))
}
