// What the server saves, and the rules that it follows. Rows are held in memory, and each change is
// synced to a log on disk before the reply is sent.
import time
import tzdata
import server/members
import server/saved_state
import server/store
import ./bakery_details { Bakery }
import ./cake { Cake, Work }
import ./days { Day, DayHours, Week }
import ./roles { Role }

// A form shows the message that follows each `where`.
pub type UserName = Text
  where not it.is_blank() and it.char_count() <= 100, "Enter a name of up to 100 characters."

// A cake that isn't offered is hidden from customers, as when it's out of season.
pub data MenuEntry { cake: Cake, is_offered: Bool = true }

pub type State {
  // By user id. Show these to others, and not email addresses.
  pub names: store.Table<Text, UserName> = store.Table(),
  pub bakery: Bakery = Bakery {},
  pub menu: store.Table<Text, MenuEntry> = store.Table(),  // by cake id
  pub usual_week: Week = Week {},
  pub own_hours: store.Table<Day, DayHours> = store.Table(),  // These replace the usual week's.
  pub booked: store.Table<Day, DayHours> = store.Table(),  // The work that each day has been given.
}

pub State is store.Tables

pub const database = saved_state.Database<State>.new()

// Users sign in with an email address that they've shown is theirs. Their session is in a cookie.
pub const store_options: saved_state.Options = saved_state.Options {
  members: members.Options {
    token_transport: :cookie,
    names: :confirmed_emails,
    // So that an admin who leaves can be removed by another. Any admin can then demote or disable
    // the rest, so say that in your README.
    top_role: Role.admin.rank(),
  },
}

pub State is saved_state.Stored {
  keeps_members = true
  keeps_jobs = true
  staff_role = Role.baker.rank()  // The lowest rank for an export that takes `Staff`.

  // This runs after every change, whichever mutation, job or sign-up made it. If a rule is broken,
  // nothing is saved. A `proved require` has `stet prove` show that no change can break its rule.
  fn rules(before: State, after: State, edit tx: saved_state.Tx) {
    // A new table won't compile until it's listed here. Give it a rule, or write `name: _`.
    State { names, bakery, menu, usual_week, own_hours, booked: _ } = after
    is_baker = roles.is_baker(tx.role)

    only_own_name = names.all_changes(before.names, (member_id, _, _) => member_id == tx.user_id)
    tx.guard_rule("only a baker can set someone else's name", only_own_name or is_baker)

    kept_bakery =
      tx.keeps_rule("only a baker changes the settings", is_baker or bakery == before.bakery)
    proved require kept_bakery

    has_same_menu = menu.all_changes(before.menu, (_, _, _) => false)
    kept_menu = tx.keeps_rule("only a baker changes the menu", is_baker or has_same_menu)
    proved require kept_menu

    has_same_hours = usual_week == before.usual_week
      and own_hours.all_changes(before.own_hours, (_, _, _) => false)
    kept_hours = tx.keeps_rule("only a baker changes the hours", is_baker or has_same_hours)
    proved require kept_hours
  }
}

// Returns the date at the bakery. If a later release were to drop its time zone, that's UTC's.
pub fn State.today(self, now: Moment) -> Day { day_in(@bakery.time_zone, now) }

fn day_in(time_zone: Str, now: Moment) -> Day {
  (tzdata.load(time_zone)?.to_local(now).date else time.date(now)).day_number()
}

pub fn State.hours_on(self, day: Day) -> DayHours {
  // The rules and the code both call this, so only this claim would notice a mistake in it.
  claim if @own_hours.get(day) is some(own) {
    result == own
  } else {
    result == @usual_week.hours_on(day)
  }

  @own_hours.get(day) else @usual_week.hours_on(day)
}

pub fn State.booked_on(self, day: Day) -> DayHours { @booked.get(day) else 0 }

pub fn State.has_room(self, day: Day, work: Work) -> Bool {
  @booked_on(day) + work <= @hours_on(day)
}
