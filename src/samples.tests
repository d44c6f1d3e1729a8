// What the tests share. A scene starts on Monday, March 1, 2027, just after 09:00 UTC.
import ./cake { Cake }

pub const lemon = Cake { name: "Lemon", look: :lemon, price: 30, work: 3, days_ahead: 2 }
pub const cream = Cake { name: "Cream", price: 24.50, work: 1.5, days_ahead: 0 }
