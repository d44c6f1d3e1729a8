// The baker's daily list: what to bake, and who is coming for a cake.
import icons { Icon }
import locale
import time { Date }
import ../../share/hours { hours_text }
import ../../src/kitchen { DailyList }
import ../../src/shown_order { ListedOrder }
import ./day_load { LoadBar, load_text }
import ./first_steps { FirstSteps }
import ./layout { Shell }
import ./order_parts { MarkBadges, OrderTicket, StatusBadge }
import ./step_buttons { StepButtons }
import ./words { long_date }
import ../../src/bakery

view KitchenScreen(day: Date? = none) at "/kitchen" in Shell {
  live list = await Server.kitchen.daily_list(day)
  live setup = await Server.bakery.setup()
  live date = @list.load.date

  <title>"Daily list"</title>
  <main class="flow">
    <header>
      <hgroup><h1>{long_date(@date)}</h1><p>{summary(@list)}</p></hgroup>
      if @date != @list.today { <a class="button" href="/kitchen">"Back to today"</a> }
      <button class="ghost wide-only" on.click={Window.print()}>
        <Icon name={icons.printer}/>"Print"
      </button>
    </header>
    <FirstSteps setup={@setup}/>
    <WeekStrip list={@list}/>
    if not @list.left_over.is_empty() {
      <Tickets id="left-over" title="Left from earlier days" date={@date} orders={@list.left_over}/>
    }
    <Tickets
      id="to-bake"
      title="To bake"
      date={@date}
      orders={@list.to_bake}
      empty="No cakes are booked on this day."
    />
    <Tickets
      id="pickups"
      title="Pickups"
      date={@date}
      orders={@list.pickups}
      empty="Nobody is coming for a cake."
    />
  </main>
}

fn summary(list: DailyList) -> Text {
  left = (list.left_over + list.to_bake).filter(listed => listed.order.status is :booked)
  if left.is_empty() {
    return if list.to_bake.is_empty() { "Nothing to bake" } else { "Everything is baked" }
  }

  "{left.size.with_noun("cake", "cakes")} still to bake, {hours_text(left.sum(listed => listed.order.work))} of work"
}

view WeekStrip(list: DailyList) {
  <div class="week">
    <a
      class="button ghost icon"
      aria-label="A week earlier"
      href="/kitchen?day={list.load.date.plus_days(-7) else list.today}"
    >
      <Icon name={icons.chevron_left}/>
    </a>
    for load in list.week {
      <a
        class="day"
        href="/kitchen?day={load.date}"
        aria-label="{long_date(load.date)}: {load_text(load)}"
        aria-current={if load.date == list.load.date { "date" }}
      >
        <small>
          if load.date == list.today { "Today" } else { {locale.date(load.date, :short_weekday)} }
        </small>
        <strong>{load.date.day}</strong>
        <LoadBar load={load}/>
      </a>
    }
    <a
      class="button ghost icon"
      aria-label="A week later"
      href="/kitchen?day={list.load.date.plus_days(7) else list.today}"
    >
      <Icon name={icons.chevron_right}/>
    </a>
  </div>
}

view Tickets(title: Str, date: Date, orders: [ListedOrder], empty: Str = "", ...div) {
  <div class="stack" ...>
    <h2>{title}</h2>
    if orders.is_empty() { <p class="muted">{empty}</p> }
    <ul class="tickets">
      for listed in orders key listed.order.id { <KitchenTicket listed={listed} date={date}/> }
    </ul>
  </div>
}

view KitchenTicket(listed: ListedOrder, date: Date) {
  live order = listed.order

  <OrderTicket order={@order}>
    view details() {
      <p class="muted">
        <bdi>{@order.wording.name}</bdi>
        if not @order.wording.phone.is_blank() { ", "<bdi>{@order.wording.phone}</bdi> }
        " · Pickup "<time>{long_date(@order.pickup)}</time>" · {hours_text(@order.work)}"
      </p>
      if not listed.marks.is_empty() {
        <p class="muted marks">
          // On another day's list, "Kept on this day" would seem to mean that one.
          if @order.baking_day != date { "Baking day "<time>{long_date(@order.baking_day)}</time> }
          <MarkBadges marks={listed.marks}/>
        </p>
      }
      if not @order.wording.note.is_blank() { <p class="note" dir="auto">{@order.wording.note}</p> }
    }
    view buttons() {
      if @order.status is not :booked or not listed.actions.has(:mark_ready) {
        <StatusBadge status={@order.status}/>
      }
      <StepButtons listed={listed}/>
    }
  </OrderTicket>
}
