// An owner's own screen, where they hand in nights and see what became of them.
import icons { Icon }
import time { Date }
import widgets/toasts
import ../../share/rebate { Terms }
import ../../src/harbor { Harbor }
import ../../src/trips { Trip }
import ./away_calendar { AwayCalendar }
import ./formats
import ./layout { Field, Shell }
import ./statement_screens { CreditStats }
import ./trip_list { TripList }
import ../../src/credits
import ../../src/notices

view MyNightsScreen() at "/nights" in Shell {
  live about = await Server.harbor.about()
  live berth = await Server.notices.my_berth()
  live my_trips = await Server.notices.mine()
  live statement = await Server.credits.mine(none)

  <title>"My nights"</title>
  if @berth is some(berth) {
    <header>
      <hgroup>
        <h1>{berth.boat}</h1>
        <p><span class="plate">{berth.name}</span> " Your berth at {@about.name}"</p>
      </hgroup>
      <a class="button" href="/credit">"See the nights that earned"</a>
    </header>
    <CreditStats statement={@statement} currency={@about.currency}/>
    <Planner trips={@my_trips} harbor={@about}/>
  } else {
    <div class="empty">
      <Icon name={icons.anchor}/>
      <h1>"You don't have a berth here"</h1>
      <p>
        "Once the harbormaster has given you one, you can hand in the nights that you'll be away."
      </p>
    </div>
  }
  if @berth is not none or not @my_trips.is_empty() {
    <TripList trips={@my_trips} harbor={@about}/>
  }
}

// The calendar and the form are two ways to choose the same nights.
view Planner(trips: List<Trip>, harbor: Harbor) {
  var first: Date? = none
  var last: Date? = none
  var is_picking_last = false
  live count = if @first is some(from) and @last is some(to) {
    time.days_between(from, to) + 1
  } else {
    0
  }

  fn pick(date: Date) {
    @is_picking_last = not (@is_picking_last and @first is some(from) and from <= date)
    if @is_picking_last { @first = date }
    @last = date
  }

  <div class="with-aside">
    <AwayCalendar trips={trips} harbor={harbor} first={@first} last={@last} on.pick={pick(value)}/>
    <form
      class="card"
      on.submit={
        _ = await Server.notices.hand_in(form)
        form.reset()
        (@first, @last, @is_picking_last) = (none, none, false)
        toasts.show("Your notice is with the harbormaster.", kind: :success)
      }
    >
      <hgroup>
        <h2>"Going away?"</h2>
        <p>"Pick your first night on the calendar, and then your last."</p>
      </hgroup>
      <div class="pair">
        <Field label="First night" name="first" type="date" value={edit @first} required/>
        <Field label="Last night" name="last" type="date" value={edit @last} required/>
      </div>
      <Field label="Note for the harbormaster (optional)" name="remark" autocomplete="off"/>
      <button class="primary">
        if @count > 0 { "Hand in {formats.night_count(@count)}" } else { "Hand in" }
      </button>
      if harbor.terms is some(terms) { <HowItPays terms={terms} harbor={harbor}/> }
    </form>
  </div>
}

view HowItPays(terms: Terms, harbor: Harbor) {
  <small class="muted">
    "The guest dock takes {terms.capacity.with_noun("boat", "boats")}. "
    "Each further visitor who gets a vacated berth adds "
    {formats.money(terms.rebate_per_boat(), harbor.currency)}
    " to a rebate that's shared by everyone who is away that night."
  </small>
}
