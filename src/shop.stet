// What anyone may see, even before they sign in.
import time { Date }
import server/backend { Now, User }
import ./access
import ./booking { OpenDays }
import ./cake { Cake, Look, Money }
import ./days { date_of }
import ./state { State }

// A cake as a customer sees it.
pub data Offer {
  key id: Text,
  name: Text,
  description: Text,
  look: Look,
  price: Money,
  currency: Text,
  days_ahead: Int,
}

pub fn Offer.new(id: Str, cake: Cake, currency: Str) -> Offer {
  Cake { name, description, look, price, days_ahead, .. } = cake
  Offer { id, name, description, look, price, currency, days_ahead }
}

export query bakery_name(_user: User?, db: State) -> Text by anyone { db.bakery.name }

pub data ShopCake { offer: Offer, earliest_pickup: Date? }

export query cakes(user: User?, db: State, now: Now) -> List<ShopCake> by anyone {
  open_days = OpenDays(db, now, access.notice_days(db, user?.role))
  openings = open_days.openings(db)
  access.offered_cakes(db).map(((id, cake)) => ShopCake {
    offer: Offer(id, cake, db.bakery.currency),
    earliest_pickup: open_days.possible_pickups(db, cake, openings)
      .first()
      .map(day => date_of(day)),
  })
}

pub data Pickups { today: Date, last_open: Date, possible: List<Date> }
pub data CakePage { offer: Offer, pickups: Pickups }

export query one(user: User?, db: State, now: Now, id: Text) -> CakePage by anyone {
  cake = access.offered_cake(db, id)
  open_days = OpenDays(db, now, access.notice_days(db, user?.role))
  pickups = Pickups {
    today: date_of(db.today(now)),
    last_open: date_of(open_days.last),
    possible: open_days.possible_pickups(db, cake, open_days.openings(db)).map(date_of),
  }

  CakePage { offer: Offer(id, cake, db.bakery.currency), pickups }
}
