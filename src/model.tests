// Compares the library with a slow model, which measures the whole track of the voyage before and
// after each departure. The distance tables are arbitrary, so they have shortcuts and one-way legs.
import ./charges { Departure, Outcome }
import ./money { Money }
import ./problems { Problem, Refusal }
import ./samples { call, delay, detour, early_call, job, refusal_of, skip }
import ./trips { Trip }
import ./voyage { Entry, Job, Program, Reason, Stop, Voyage }
import ../resettle { Settlement, settle }

pub type Place = port | a | b | c | d
pub type Member = tide | wave | wind
pub type Work = List<(Member, u16)>

// An asker of none stands for the weather, and a u8 picks one of the stops ahead.
pub type Step =
  | call(Work)
  | detour(Place, asker: Member?, Work)
  | early_call(u8, asker: Member?, Work)
  | skip(u8, asker: Member?)
  | delay(asker: Member?, miles: u8, cents: u16)

pub data Plan {
  cents_per_mile: u16,
  shares: [u8; 3],
  stops: List<(Place, Work)>,
  miles: [[u8; 5]; 5],
} where shares.any(share => share > 0)

// Amounts are in cents.
pub data Model {
  plan: Plan,
  behind: List<Place> = [:port],
  ahead: List<Place>,
  delay_miles: Int = 0,
  delay_costs: Int = 0,
  weather: Int = 0,
  savings: Int = 0,
  requested: [Int; 3] = [0; 3],
  requested_delays: [Int; 3] = [0; 3],
  work: [Int; 3] = [0; 3],
  jobs: List<(Member, Place, Int)> = [],
  skipped: List<Place> = [],
  log: List<Entry> = [],
  askers: List<Member?> = [],  // one for each log entry
  departures: List<Departure> = [],
  diversion: List<Size> = [],  // the departures of the one that's under way, which aren't settled
  diverted_by: Member? = none,
}

fn Model.miles(self) -> Int {
  track = @behind + @ahead
  var miles = @delay_miles
  for at in 1..track.size {
    if track[at - 1] != track[at] { miles += @plan.miles[Int(track[at - 1])][Int(track[at])] }
  }

  miles
}

// What the whole voyage will have cost, apart from work, if nothing else changes.
pub fn Model.forecast(self) -> Int { @miles() * @plan.cents_per_mile + @delay_costs }

fn Model.arrive(edit self, place: Place, work: Work) {
  @behind.push(place)
  for (member, cents) in work {
    @work[Int(member)] += cents
    @jobs.push((member, place, cents))
  }
}

fn Model.pull_out(edit self, choice: u8) -> Place {
  place = @ahead[Int(choice) % @ahead.size]
  @ahead.remove(@ahead.find(place) else panic("it came from this list"))
}

fn Model.apply(edit self, step: Step) {
  if @ahead.is_empty() and step is :call(_) | :early_call(_, _, _) | :skip(_, _) { return }
  before = @forecast()
  miles_before = @miles()
  asker: Member? = match step {
    :call(work) => {
      place = @pull_out(0)
      @arrive(place, work)
      @log.push(call(place.name, jobs(work)))
      none
    }
    :detour(place, by, work) => {
      @arrive(place, work)
      @log.push(detour(place.name, reason(by), jobs(work)))
      by
    }
    :early_call(choice, by, work) => {
      place = @pull_out(choice)
      @arrive(place, work)
      @log.push(early_call(place.name, reason(by), jobs(work)))
      by
    }
    :skip(choice, by) => {
      place = @pull_out(choice)
      @skipped.push(place)
      @log.push(skip(place.name, reason(by)))
      by
    }
    :delay(by, miles, cents) => {
      @delay_miles += miles
      @delay_costs += cents
      if by is some(member) { @requested_delays[Int(member)] += @forecast() - before }
      @log.push(delay(reason(by), miles, Money.units(cents)))
      by
    }
  }

  @askers.push(asker)
  is_diverting = step is :detour(_, _, _) | :early_call(_, _, _)
  if step is :call(_) or (is_diverting and asker != @diverted_by) { @end_diversion() }
  if step is :call(_) { return }

  line = @departures.size
  @departures.push(Departure {
    entry: @log.size,
    miles: @miles() - miles_before,
    amount: Money.units(@forecast() - before),
    outcome: :saving,  // until it's settled
  })

  if is_diverting {
    @diversion.push(line)
    @diverted_by = asker
  } else {
    @settle_together([line], asker)
  }
}

fn Model.end_diversion(edit self) { @settle_together(replace(edit @diversion, []), @diverted_by) }

fn Model.settle_together(edit self, lines: [Size], asker: Member?) {
  extra = lines.sum(line => @departures[line].amount.units)
  outcome: Outcome = if extra < 0 {
    @savings -= extra
    :saving
  } else if asker is some(member) {
    @requested[Int(member)] += extra
    :charged(member.name)
  } else {
    @weather += extra
    :weather_loss
  }

  for line in lines { @departures[line].outcome = outcome }
}

fn model_in_port(plan: Plan) -> Model { Model { plan, ahead: plan.stops.map(stop => stop.0) } }

// Takes the steps, and then skips or makes all of the stops that are left.
pub fn model_of(plan: Plan, steps: [Step], turns_back: Bool) -> Model {
  var model = model_in_port(plan)
  for step in steps { model.apply(step) }
  while not model.ahead.is_empty() {
    model.apply(if turns_back { :skip(0, none) } else { :call([]) })
  }

  model.end_diversion()
  model
}

// Hands out the spare cents one at a time, each to whoever is then owed the most.
pub fn apportion(cents: Int, weights: [Int]) -> List<Int> {
  if cents == 0 { return [0, 0, 0] }
  whole = weights.sum()
  var parts = weights.map(weight => cents * weight / whole)
  while parts.sum() < cents {
    owed = List.filled_by(3, at => cents * weights[at] - parts[at] * whole)
    parts[owed.find_where(one => owed.all(other => one >= other)) else panic("one is largest")] += 1
  }

  parts
}

fn jobs(work: Work) -> List<Job> {
  work.map(((member, cents)) => Job { program: member.name, cost: Money.units(cents) })
}

fn reason(asker: Member?) -> Reason {
  if asker is some(member) { :request(member.name) } else { :weather }
}

pub fn Model.voyage(self) -> Voyage {
  Voyage {
    cost_per_mile: Money.units(@plan.cents_per_mile),
    programs: Member.all.map(member => Program {
      name: member.name,
      share: @plan.shares[Int(member)],
    }),
    start: "port",
    stops: @plan.stops.map(((place, work)) => Stop { place: place.name, work: jobs(work) }),
    distances: Map.of(
      Place.all,
      from => (
        Text(from.name),
        Map.of(Place.all, to => (Text(to.name), @plan.miles[Int(from)][Int(to)])),
      ),
    ),
    log: @log,
  }
}

pub fn Model.shared_and_refunds(self) -> (List<Int>, List<Int>) {
  left = @forecast() - @requested.sum()
  shared = apportion(max(left, 0), @plan.shares.map(share => Int(share)))
  refunds =
    apportion(max(-left, 0), List.filled_by(3, at => @requested[at] - @requested_delays[at]))
  (shared, refunds)
}

fn Model.expect_bills(self, settled: Settlement, planned: Int) {
  shares = @plan.shares.map(share => Int(share))
  (shared, refunds) = @shared_and_refunds()
  planned_work = @plan.stops.flat_map(stop => stop.1)

  for at, bill in settled.bills {
    own_work = planned_work.filter(job => Int(job.0) == at).sum(job => Int(job.1))
    agreed = apportion(planned, shares)[at] + own_work
    total = shared[at] + @requested[at] - refunds[at] + @work[at]
    expect (bill.shared.units, bill.refund.units) == (shared[at], refunds[at])
    expect (bill.requested.units, bill.work.units) == (@requested[at], @work[at])
    expect (bill.total.units, bill.agreed.units, bill.paid.units) == (total, agreed, agreed)
    expect (bill.due.units, bill.credit.units) == (max(total - agreed, 0), max(agreed - total, 0))
  }
}

test "any voyage is settled as the model settles it" (trip: Trip) {
  planned = model_in_port(trip.plan).forecast()
  model = trip.model()
  settled = settle(model.voyage())
  expect settled.cost.units == model.forecast() + model.work.sum()
  expect settled.planned.units == planned
  expect (settled.weather.units, settled.savings.units) == (model.weather, model.savings)
  expect settled.departures == model.departures
  expect settled.departures.sum(departure => departure.amount.units) == model.forecast() - planned
  expect settled.bills.map(bill => bill.program) == ["tide", "wave", "wind"]
  model.expect_bills(settled, planned)
}

// Entries that can't come next, each with what's wrong with it.
fn Model.wrong_entries(self) -> List<(Entry, Problem)> {
  here = @behind[@behind.size - 1].name
  var wrong: List<(Entry, Problem)> = [
    (detour("uncharted", :weather), :no_distance(here, "uncharted")),
    (detour(here, :weather, job("kelp", 1)), :unknown_program("kelp")),
    (delay(:request("kelp"), 0, 0), :unknown_program("kelp")),
  ]
  for place in Place.all {
    name = place.name
    if not @ahead.has(place) {
      for entry in [call(name), early_call(name, :weather), skip(name)] {
        wrong.push((entry, :not_ahead(name)))
      }
    } else if place != @ahead[0] {
      wrong.push((call(name), :not_next(name, @ahead[0].name)))
    }
  }

  wrong
}

test "a log that goes wrong or ends early is refused, with where and why" (trip: Trip) {
  var model = model_in_port(trip.plan)
  for step in trip.steps { model.apply(step) }
  voyage = model.voyage()

  for (entry, problem) in model.wrong_entries() {
    expect refusal_of(Voyage { ..voyage, log: voyage.log + [entry] })
      == Refusal { problem, entry: voyage.log.size + 1 }
  }

  if model.ahead.first() is some(next) {
    expect refusal_of(voyage) == Refusal { problem: :unfinished(next.name) }
  }
}
