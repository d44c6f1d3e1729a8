// Plays some weeks at the bakery on the real server, and on a plain model of NOTES.md's rules, and
// compares the two after each step. The model shares no logic with the server, and keeps no totals.
import calls { Edit, Seen }
import random
import time { Date }
import extra/data_table { Query }
import server/scenarios { Checkpoint, TestClient, anonymous, checkpoint, wait }
import ../share/hours { Hours }
import ./account { joined, signed_in }
import ./bakery
import ./bakery_details { Bakery }
import ./book
import ./cake { Cake }
import ./calendar { Preview }
import ./days { DayHours, Week, day_text }
import ./kitchen
import ./main { play }
import ./order { Status }
import ./orders
import ./samples {
  cream, lemon, march, offer_of, open_bakery, ordering, seen_by, shown, usual_week,
}
import ./shop

// ## The model
// Its days count from Monday, March 1.

data Job {
  id: Text,
  is_anns: Bool,
  name: Text,
  cake: Cake,
  pickup: Int,
  day: Int,
  status: Status = :booked,
  is_kept: Bool = false,
  has_made_room: Bool = false,
  marked_ready_on: Int? = none,
  reworded_on: Int? = none,
}

fn Job.has_given_hours_back(self) -> Bool {
  @status is :canceled or (@marked_ready_on is some(marked) and marked < @day)
}

data Model {
  today: Int = 0,
  settings: Bakery = Bakery {},
  week: Week = usual_week,
  own_hours: Map<Int, DayHours> = Map(),
  jobs: List<Job> = [],  // The earliest order is first.
}

fn Model.hours(self, day: Int) -> Hours {
  Week { monday, tuesday, wednesday, thursday, friday, saturday, sunday } = @week
  @own_hours.get(day) else [monday, tuesday, wednesday, thursday, friday, saturday, sunday][day % 7]
}

fn work_on(jobs: [Job], day: Int) -> Hours {
  jobs
    .filter(job => job.day == day and not job.has_given_hours_back())
    .sum(job => Hours(job.cake.work))
}

fn Model.has_room(self, beside: [Job], cake: Cake, day: Int) -> Bool {
  work_on(beside, day) + cake.work <= @hours(day)
}

fn Model.latest_day(self, beside: [Job], cake: Cake, pickup: Int, notice: Int) -> Int? {
  var latest: Int? = none
  for day in @today + notice..=pickup {
    if day + cake.days_ahead >= pickup and @has_room(beside, cake, day) { latest = day }
  }

  latest
}

fn Model.is_too_soon_for_move(self, day: Int) -> Bool {
  day <= @today + 1 or day < @today + @settings.notice_days
}

// Returns the job as it would be after making room, or none if it may not.
fn Model.moved_aside(self, job: Job) -> Job? {
  if job.status is not :booked or job.is_kept or job.has_made_room { return none }
  fresh_days = List.filled_by(job.cake.days_ahead + 1, early => job.pickup - early)
  day = try fresh_days
    .filter(it => it != job.day and it >= 0 and @has_room(@jobs, job.cake, it))
    .max()
  if @is_too_soon_for_move(job.day) or @is_too_soon_for_move(day) { return none }
  Job { ..job, day, has_made_room: true }
}

// Returns a new order's day and what becomes of the other jobs, or none if it's refused.
fn Model.plan_for_order(self, cake: Cake, pickup: Int, is_customer: Bool) -> (Int, List<Job>)? {
  if pickup > @today + @settings.open_days { return none }
  notice = if is_customer { @settings.notice_days } else { 0 }
  if @latest_day(@jobs, cake, pickup, notice) is some(day) { return (day, @jobs) }
  if not @settings.moves_cakes { return none }

  for day in reverse max(@today + notice, pickup - cake.days_ahead)..=pickup {
    for job in reverse @jobs.filter(it => it.day == day).sorted_by(it => it.cake.days_ahead) {
      moved = @moved_aside(job) else continue
      jobs = @jobs.map(it => if it.id == job.id { copy moved } else { copy it })
      if @has_room(jobs, cake, day) { return (day, jobs) }
    }
  }

  none
}

// Returns the ids of the jobs that have to be shown before this order is placed.
fn Model.to_ask_about(self, cake: Cake, pickup: Int, is_anns: Bool, name: Str) -> List<Text> {
  @jobs
    .filter(job => job.cake == cake and job.pickup == pickup and job.status is not :canceled)
    .filter(job => job.is_anns == is_anns and (is_anns or job.name == name))
    .map(job => job.id)
}

// Baked cakes get a day's hours first, and then kept ones.
fn Job.rank(self) -> Int {
  if @status is not :booked { 0 } else if @is_kept { 1 } else { 2 }
}

type Stuck { job: Job }

// Moves the cakes that no longer fit, or fails if one can't be moved.
fn Model.rebooked(self) -> List<Job> {
  var placed = List<Job>(), displaced = List<Job>()
  for job in @jobs.sorted_by(it => (it.day, it.rank(), it.cake.days_ahead)) {
    stays = job.day < @today or job.has_given_hours_back() or @has_room(placed, job.cake, job.day)
    if stays { placed.push(job) } else { displaced.push(job) }
  }

  for job in displaced {
    if job.status is not :booked or job.is_kept { fail Stuck { job } }
    day = @latest_day(placed, job.cake, job.pickup, notice: 0) else fail Stuck { job }
    placed.push(Job { ..job, day })
  }

  @jobs.filter_map(job => copy placed.first_where(it => it.id == job.id))
}

type Button = cancel_as_ann | cancel | ready | picked_up | undo

// Returns none if the press is refused.
fn Model.status_after(self, job: Job, button: Button) -> Status? {
  match (button, job.status) {
    (:cancel_as_ann, :booked) if job.is_anns and @today < job.day => :canceled
    (:cancel, :booked | :ready) => :canceled
    (:ready, :booked) if @today + job.cake.days_ahead >= job.pickup => :ready
    (:picked_up, :ready) => :picked_up
    (:undo, :picked_up) => :ready
    (:undo, :ready) => :booked
    else => none
  }
}

// Returns the subject and the opening lines of the mail that any change to a job calls for.
fn Model.news(self, was: Job?, job: Job) -> (Text, Text)? {
  cake: Text = "Your {job.cake.name} for {day_name(job.pickup)}"
  if was is some(earlier) and earlier.day != job.day {
    advice = if @today < job.day {
      "You can change the wording or cancel until that day begins."
    } else {
      "Its baking day has come, so ask the baker if you need a change."
    }

    opening: Text = "{cake} will now be baked on {day_name(job.day)}.\n{advice}"
    return ("Your cake has a new baking day", opening)
  }

  state = match (was?.status, job.status) {
    (none, _) => "is booked"
    (some(:booked), :ready) => "is ready"
    (some(:ready), :booked) => "isn't ready yet"
    (some(:booked | :ready), :canceled) => "is canceled"
    else => return none
  }

  ("Your cake {state}", "{cake} {state}.")
}

fn day_name(day: Int) -> Text { day_text(date(day).day_number()) }

// ## Taking each step on both

const cakes = [lemon, cream, Cake { name: "Fruit", price: 40, work: 1.25, days_ahead: 5 }]

const directions = "12 Elm Street"

fn date(day: Int) -> Date { march(1).plus_days(day) else never }

type Trial { baker: TestClient, ann: TestClient, model: Model = Model {} }

fn Trial.order(edit self, cake: Cake, pickup: Int, edit dice: random.Rng) {
  (is_anns, name) = (dice.below(2) == 0, ["Ann", "ann"][dice.below(2)])
  buyer = if is_anns { copy @ann } else { copy @baker }
  offer = offer_of(buyer, cake)
  possible = List
    .filled_by(150, day => day)
    .filter(day => @model.plan_for_order(cake, day, is_anns) is not none)
  expect buyer.send(Server.shop.one(offer.id)).pickups.possible == possible.map(date)
  listed = buyer.send(Server.shop.cakes()).filter(it => it.offer == offer)
  expect listed.map(it => it.earliest_pickup) == [possible.first().map(day => date(day))]
  if is_anns {
    expect anonymous().send(Server.shop.one(offer.id)).pickups.possible == possible.map(date)
  }

  // Nothing is placed while any one of these hasn't been shown.
  earlier = @model.to_ask_about(cake, pickup, is_anns, name)
  expect buyer.send(Server.orders.repeated(offer.id, date(pickup), name)).map(it => it.id)
    == earlier
  if not earlier.is_empty() {
    unseen = earlier[dice.below(earlier.size)]
    hasty = ordering(offer, date(pickup), name, shown_ids: earlier.filter(id => id != unseen))
    expect buyer.send(hasty) fails e and e.code == "already_ordered"
  }

  call = ordering(offer, date(pickup), name, shown_ids: earlier)
  if @model.plan_for_order(cake, pickup, is_anns) is some((day, others)) {
    id = buyer.send(call)
    @model.jobs = others + [Job { id, is_anns, name, cake, pickup, day }]
  } else {
    expect buyer.send(call) fails e and e.kind is :invalid and e.code != "already_ordered"
  }
}

fn Trial.press(edit self, at: Int, button: Button) {
  job = copy @model.jobs[at]
  seen = seen_by(@baker, job.id)
  reply = match button {
    :cancel_as_ann => @ann.post_call(Server.orders.cancel(seen))
    :cancel => @baker.post_call(Server.orders.cancel(seen))
    :ready => @baker.post_call(Server.kitchen.mark_ready(seen))
    :picked_up => @baker.post_call(Server.kitchen.mark_picked_up(seen))
    :undo => @baker.post_call(Server.kitchen.undo(seen))
  }

  status = @model.status_after(job, button) else {
    expect reply.status() == if button is :cancel_as_ann and not job.is_anns { 404 } else { 403 }
    return
  }

  needs_hours = status is :booked and job.has_given_hours_back() and job.day >= @model.today
  if needs_hours and not @model.has_room(@model.jobs, job.cake, job.day) {
    expect reply.status() == 400
    return
  }

  expect reply.status() == 200
  @model.jobs[at].status = status
  if button is :ready { @model.jobs[at].marked_ready_on = @model.today }
  if status is :booked { @model.jobs[at].marked_ready_on = none }
}

fn Trial.set_kept(edit self, at: Int, is_kept: Bool) {
  job = copy @model.jobs[at]
  seen = seen_by(@baker, job.id)
  call = if is_kept { Server.kitchen.keep(seen) } else { Server.kitchen.let_move(seen) }
  is_allowed = job.status is :booked and job.is_kept != is_kept
  expect @baker.post_call(call).status() == if is_allowed { 200 } else { 403 }
  if is_allowed { @model.jobs[at].is_kept = is_kept }
}

type Part = inscription | name | phone | note | nothing

fn Trial.reword(edit self, at: Int, part: Part, as_ann: Bool) {
  job = copy @model.jobs[at]
  was = shown(@baker, job.id).wording
  var wording = copy was
  match part {
    :inscription => wording.inscription = "{was.inscription}!"
    :name => wording.name = if was.name == "Ann" { "ann" } else { "Ann" }
    :phone => wording.phone = "{was.phone}5"
    :note => wording.note = if was.note == "" { "No nuts" } else { "" }
    :nothing => {}
  }

  is_allowed = if as_ann {
    job.is_anns and job.status is :booked and @model.today < job.day
  } else {
    job.status is :booked or (job.status is :ready and part is not :inscription)
  }

  editor = if as_ann { copy @ann } else { copy @baker }
  status = editor.post_call(Server.orders.reword(job.id, Edit.of(was, wording))).status()
  expect status == if is_allowed { 200 } else if as_ann and not job.is_anns { 404 } else { 403 }
  if not is_allowed { return }
  @model.jobs[at].name = wording.name
  if as_ann and part is :inscription | :note { @model.jobs[at].reworded_on = @model.today }
  @compare_marks_of(@model.jobs[at])
}

fn Trial.set_week(edit self, week: Week) {
  preview = @baker.send(Server.calendar.preview_usual_week(week))
  reply =
    @baker.post_call(Server.calendar.set_usual_week(Seen.of(preview), Edit.of(@model.week, week)))
  @follow_new_hours(Model { ..@model, week }, preview, reply.status())
}

fn Trial.set_hours(edit self, day: Int, hours: DayHours?) {
  preview = @baker.send(Server.calendar.preview_own_hours(date(day), hours))
  change = Edit.of(@model.own_hours.get(day), hours)
  reply = @baker.post_call(Server.calendar.set_own_hours(Seen.of(preview), date(day), change))

  var wanted = copy @model
  if hours is some(own) {
    wanted.own_hours[day] = own
  } else {
    _ = wanted.own_hours.swap_remove(day)
  }

  @follow_new_hours(wanted, preview, reply.status())
}

fn Trial.follow_new_hours(edit self, wanted: Model, preview: Preview, status: Int) {
  jobs = wanted.rebooked() catch stuck {
    expect status == 400 and match stuck.job.rank() {
      0 => preview is :stuck(:baked(order)) and order.id == stuck.job.id
      1 => preview is :stuck(:kept(id, _)) and id == stuck.job.id
      else => preview is :stuck(:no_room(order)) and order.id == stuck.job.id
    }

    return
  }

  moved = jobs.filter(job => not @model.jobs.has(job)).map(job => (job.id, date(job.day)))
  expect status == 200
  expect preview is :moves(moves)
    and moves.map(move => (move.order.id, move.to)).sorted() == moved.sorted()
  @model = Model { ..wanted, jobs }
}

fn Trial.set_settings(edit self, settings: Bakery) {
  @model.settings = @baker.send(Server.bakery.update(Edit.of(@model.settings, settings)))
  expect @model.settings == settings
}

fn Trial.next_day(edit self) {
  wait(24h)
  @model.today += 1
  (@baker, @ann) = (signed_in("admin"), signed_in("ann"))  // A long run would outlast a session.
}

fn Trial.compare_orders(self) {
  all_jobs = @model.jobs.sorted_by(job => job.pickup)
  whole_book = @baker.send(Server.book.search(Query { sort: "pickup", page_size: 100 }))
  for (listed, jobs) in [
    (whole_book.rows.map(row => row.order), copy all_jobs),
    (@ann.send(Server.orders.mine()), all_jobs.filter(job => job.is_anns)),
  ] {
    expect listed.map(it => (it.id, it.pickup, it.baking_day, it.status))
      == jobs.map(job => (job.id, date(job.pickup), date(job.day), job.status))
  }
}

fn Trial.compare_hours(self) {
  for first in [@model.today - 7, @model.today] {
    week = @baker.send(Server.kitchen.daily_list(date(first))).week
    expect week.map(load => load.booked) == List.filled_by(7, i => work_on(@model.jobs, first + i))
    if first == @model.today { expect week.all(load => load.booked <= load.hours) }
  }
}

// Looks at just the jobs that have changed, since each takes a call.
fn Trial.compare_marks(self, earlier_jobs: [Job]) {
  for job in @model.jobs {
    if not earlier_jobs.has(job) { @compare_marks_of(job) }
  }
}

fn Trial.compare_marks_of(self, job: Job) {
  marks = @baker.send(Server.orders.one(job.id)).listed.marks
  expect marks.has(:kept) == (job.status is :booked and job.is_kept)
  expect marks.has(:made_room) == (job.status is :booked and job.has_made_room)
  expect marks.has(:baked_early) == (job.status is not :canceled and job.has_given_hours_back())
  rewordings = marks.filter(mark => mark is :reworded(_))
  if job.status is :booked | :ready and job.reworded_on is some(day) {
    expect rewordings == [:reworded(date(day))]
  } else {
    expect rewordings.is_empty()
  }

  if job.is_anns {
    expect @ann.send(Server.orders.one(job.id)).listed.marks.is_empty()
  }
}

// Only Ann is mailed, since the other orders were taken by phone.
fn Trial.compare_mail(self, earlier_jobs: [Job], since: Checkpoint) {
  wait(5s)
  due = @model.jobs.filter(job => job.is_anns).filter_map(job => {
    @model.news(copy earlier_jobs.first_where(it => it.id == job.id), job)
  })

  sent = since.outgoing_calls("MAIL ann@example.com")
    .map(mail => { (mail.header("subject"), Text(mail.body.cut_text("\n\n").0)) })

  expect sent.sorted() == due.sorted() and since.outgoing_calls("MAIL").size == due.size
  for mail in since.outgoing_calls("MAIL") {
    expect mail.body.contains(directions) == (mail.header("subject") != "Your cake is canceled")
  }
}

fn some_hours(edit dice: random.Rng) -> DayHours {
  Hours.units([0, 275, 300, 425, 600, 600][dice.below(6)])
}

fn Trial.take_any_step(edit self, edit dice: random.Rng) {
  (today, job_count) = (@model.today, @model.jobs.size)
  match dice.below(25) {
    0 => @next_day()
    1 => @set_settings(Bakery {
      directions,
      notice_days: dice.below(4),
      open_days: 30 + dice.below(2),
      moves_cakes: dice.below(2) == 0,
    })
    2 => @set_hours(today + dice.below(6), none)
    3..=4 => @set_hours(today + dice.below(6), some_hours(edit dice))
    5..=6 => @set_week(Week {
      monday: some_hours(edit dice),
      tuesday: some_hours(edit dice),
      wednesday: some_hours(edit dice),
      thursday: some_hours(edit dice),
      friday: some_hours(edit dice),
      saturday: some_hours(edit dice),
      sunday: some_hours(edit dice),
    })
    7..=11 if job_count > 0 => @press(dice.below(job_count), Button.all[dice.below(5)])
    12 => @order(cakes[dice.below(3)], today + 30 + dice.below(3), edit dice)
    20..=21 if job_count > 0 => @set_kept(dice.below(job_count), dice.below(3) > 0)
    22..=24 if job_count > 0 =>
      @reword(dice.below(job_count), Part.all[dice.below(5)], dice.below(3) > 0)
    else => @order(cakes[dice.below(3)], today - 1 + dice.below(7), edit dice)
  }
}

// Starts with these settings, and compares the server with the model after each step.
fn run_trial(seed: u64, settings: Bakery, take_step: fn(edit Trial, edit random.Rng)) {
  play(() => {
    var trial = Trial { baker: open_bakery(cakes: cakes), ann: joined("ann") }
    trial.set_settings(settings)
    var dice = random.new(seed)
    for _ in 0..100 {
      (earlier_jobs, since) = (copy trial.model.jobs, checkpoint())
      take_step(edit trial, edit dice)
      trial.compare_orders()
      trial.compare_hours()
      trial.compare_marks(earlier_jobs)
      trial.compare_mail(earlier_jobs, since)
    }
  })
}

// The steps come from a seed, since a generated list is seldom long enough to fill a week.
test "the server agrees with a plain model of the order book" (seed: u64) with scenarios {
  set_time_limit(5m)
  run_trial(seed, Bakery { directions }, (trial, dice) => trial.take_any_step(edit dice))
}

// Cakes seldom have to make room in that test, so here half of the steps are orders for a weekend.
test "the server agrees with the model on which cake makes room" (seed: u64) with scenarios {
  set_time_limit(5m)
  run_trial(seed, Bakery { directions, moves_cakes: true }, (trial, dice) => {
    if dice.below(2) == 0 { return trial.take_any_step(edit dice) }
    saturday = 5 + 7 * dice.below(3)
    trial.order(cakes[dice.below(3)], saturday - [1, 0, 0, -1][dice.below(4)], edit dice)
  })
}

// Nor are a cake's hours often given back and then wanted again, so here most steps are about the
// next few days' cakes.
test "the server agrees with the model on cakes that are baked early" (seed: u64) with scenarios {
  set_time_limit(5m)
  run_trial(seed, Bakery { directions, moves_cakes: true }, (trial, dice) => {
    (today, job_count) = (trial.model.today, trial.model.jobs.size)
    match dice.below(12) {
      0 => trial.next_day()
      1..=2 => trial.set_hours(today + dice.below(3), some_hours(edit dice))
      3..=5 => trial.order(cakes[dice.below(3)], today + 1 + dice.below(3), edit dice)
      6..=10 if job_count > 0 => {
        button = [Button.ready, :ready, :undo, :undo, :picked_up][dice.below(5)]
        trial.press(job_count - 1 - dice.below(min(job_count, 4)), button)
      }
      else => trial.take_any_step(edit dice)
    }
  })
}

// Nor does a day often pass while it lacks those hours, so here each ready cake's day is soon cut.
test "the server agrees with the model on undoing ready after the baking day" (seed: u64)
    with scenarios {
  set_time_limit(5m)
  run_trial(seed, Bakery { directions }, (trial, dice) => {
    today = trial.model.today
    ready = List
      .filled_by(trial.model.jobs.size, at => at)
      .filter(at => trial.model.jobs[at].status is :ready)
    match dice.below(12) {
      0..=1 => trial.next_day()
      2..=4 => trial.order(cakes[dice.below(3)], today + 1 + dice.below(3), edit dice)
      5..=7 if not trial.model.jobs.is_empty() => trial.press(trial.model.jobs.size - 1, :ready)
      8..=9 if ready.last() is some(at) => trial.set_hours(max(today, trial.model.jobs[at].day), 0)
      10 if not ready.is_empty() => trial.press(ready[dice.below(ready.size)], :undo)
      else => trial.take_any_step(edit dice)
    }
  })
}
