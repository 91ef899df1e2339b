// A whole game. It depends only on its seed and the player's moves, so those are all that's saved.
import json { Json }
import random { Rng }
import ./crane { Crane }
import ./escort { Escort }
import ./family
import ./journey { Date, Journey, accounts_for, first_autumn }
import ./land { Food, Land, PlaceId, coast, nest }
import ./migration
import ./plan { Plan, called_to, goes_back_to, has_no_home_midway, is_old_stop, old_stops, plan }
import ./school { School }
import ./storm { Storm, foretell, is_storm_year }
import ./survey
import ./way_round { heed, heeds, runs_between_homes }
import ./weather { Shift }

// Raise this with any change that makes the same moves play out differently, so that games which
// were saved before it aren't given a new history.
pub const edition = 3

pub const last_autumn = Date { year: 10, season: :autumn }

pub type Move = fly_to(PlaceId) | restore(PlaceId) | call(PlaceId) | migrate
pub Move is Json

// What the player can do for a wild flock once a season, and take back until it flies.
pub type Help = restoration | call

table Move.help(self) -> Help? {
  :restore(_)            => :restoration
  :call(_)               => :call
  :fly_to(_) or :migrate => none
}

// Two tabs can each save the same kind of help at once. Only the first is played, so both have to
// go.
pub fn take_back(edit moves: List<Move>, help: Help) {
  // None of that kind is left since the last flight.
  claim every i, move in moves {
    if (help, move) is (:restoration, :restore(_)) | (:call, :call(_)) {
      any later in moves[i..] { later is :fly_to(_) | :migrate }
    }
  }

  // A flight is never taken back, and nor is anything that came before one.
  claim every i, move in old moves {
    if move is :fly_to(_) | :migrate { i < moves.size and moves[..i + 1] == (old moves)[..i + 1] }
  }

  // Nothing is added, and taking back one kind of help leaves the other.
  claim moves.size <= old moves.size
  claim moves.filter(move => move.help() != help) == (old moves).filter(move => move.help() != help)
  claim every move in old moves {
    moves.has(move)
      or (help == :call and move is :call(_))
      or (help == :restoration and move is :restore(_))
  }

  season = (moves.find_last_where(move => move.help() is none) else -1) + 1
  moves = moves[..season] + moves[season..].filter(move => move.help() != help)
}

pub type Stage = practice(School) | leading(Escort) | wild(Plan) | over

// What has happened since the last journey ended.
pub data News { hatched: List<Crane> = [], died_old: List<Crane> = [], shifts: List<Shift> = [] }

pub type Game {
  pub readonly seed: Int,
  pub readonly land: Land,
  pub readonly flock: List<Crane>,
  pub readonly date: Date = first_autumn,
  pub readonly stage: Stage = :practice(School {}),
  pub readonly journeys: List<Journey> = [],
  pub readonly restorations: Map<Date, PlaceId> = Map(),
  pub readonly news: News = News {},
  // This year's storm, from its foretelling in spring until the end of the autumn journey.
  pub readonly storm: Storm? = none,
  pub readonly ever_hatched: Size = family.founder_count,
}
  claim if @stage is :leading(escort) {
    escort.here() != coast and accounts_for(escort.trips, @flock)
  }
  // An id names just one bird, and a tie in experience goes to the eldest.
  claim family.is_eldest_first(@flock) and family.is_banded_by(@flock, @ever_hatched, @date.year)
  claim if @journeys.last() is some(latest) { carries_on_from(latest, @flock, @news) }
  claim if @stage is :practice(_) | :leading(_) { @journeys.is_empty() and @date == first_autumn }
  // Each spring and autumn has exactly one journey.
  claim every i, flown in @journeys { flown.date.ordinal() == i }
  claim @stage is :over or @date.ordinal() == @journeys.size
  // It ends with the tenth autumn's journey or the last bird, and no sooner.
  claim @journeys.size <= 19 and (@stage is :over) == (@journeys.size == 19 or @flock.is_empty())
  // No season's restoration is spent ahead of time.
  claim every date, _ in @restorations { date.ordinal() <= @date.ordinal() }
  // Nothing dries out until the first journey is over, so the chicks' memories are all still true.
  claim if @stage is :practice(_) {
    every crane in @flock { crane.recalls_truly(@land) }
  }
  claim if @stage is :leading(escort) {
    every trip in escort.trips { trip.crane.recalls_truly(@land) }
  }
  // The plan that will be flown rests on the birds that are alive now.
  claim if @stage is :wild(next) {
    next.path.size >= 2
      and (every place in next.path {
        any crane in @flock { crane.memory.has(place) }
      })
  }
  // It runs from this season's home to the other, behind the most experienced of all those birds.
  claim if @stage is :wild(next) {
    next.follows_leader_of(@flock, @date.season.from, @date.season.to)
      and has_no_home_midway(next.path)
      and next.path[0] == @date.season.from
      and next.path[next.path.size - 1] == @date.season.to
  }
  // A storm is known all through years 5, 7 and 9, and blows only in their autumns.
  claim (@storm is not none) == (@stage is :wild(_) and @date.year is 5 | 7 | 9)
  claim if @stage is :wild(next) {
    identical(next.storm(), if @date.season == :autumn { @storm } else { none })
  }
  // They plan no stop in it, and never plan to fly through it if they know a way round.
  claim if @stage is :wild(next) and next.storm() is some(blowing) {
    heeds(next.path, next.usual(), blowing, @flock, @land)
  }

// Whether a flock is the very birds that arrived, just as they arrived, less those that the news
// says died of old age, and then the chicks that it says hatched.
spec fn carries_on_from(latest: Journey, flock: [Crane], news: News) -> Bool {
  arrived = latest.trips.filter(trip => trip.fate == :arrived).map(trip => trip.crane)
  year = latest.date.year
  if latest.date.season == :autumn and latest.date != last_autumn {
    identical(flock, arrived.filter(crane => not family.is_too_old(crane, year)))
      and identical(news.died_old, arrived.filter(crane => family.is_too_old(crane, year)))
      and news.hatched.is_empty()
  } else {
    identical(flock, arrived + news.hatched)
      and news.died_old.is_empty()
      and (every chick in news.hatched { chick.is_untaught() })
  }
}

pub fn Game.new(seed: Int) -> Game {
  claim result.flock.size == 8 and (every chick in result.flock { chick.is_untaught() })

  var rng = random.stream(seed, 0)
  Game { seed, land: survey.generate(seed), flock: family.founders(edit rng) }
}

// Any of the moves that can't be played is passed over.
pub fn Game.after(self, moves: [Move]) -> Game {
  var game = self
  for move in moves { _ = game.play(move) }
  game
}

// The flock as it is this moment. While it's being led, `flock` has the birds as they set out.
pub fn Game.birds(self) -> List<Crane> {
  if @stage is :leading(escort) { escort.trips.map(trip => trip.crane) } else { @flock }
}

pub fn Game.whereabouts(self) -> PlaceId {
  if @stage is :leading(escort) { return escort.here() }
  @journeys.last()?.date.season.to else nest
}

// The stops that the player can call the flock back to now.
pub fn Game.calls(self) -> List<PlaceId> {
  :wild(next) = @stage else return []
  if next.change is :call(_, _) { [] } else { old_stops(@journeys[0].course, @flock) }
}

// Returns false, and changes nothing, if the move isn't open to the player now.
pub fn Game.play(edit self, move: Move) -> Bool {
  claim result or identical(self, old self)

  // A journey that this move ends has a trip for every bird of the flock that set out.
  claim identical(@journeys, old @journeys)
    or (@journeys.size == old @journeys.size + 1
      and accounts_for(@journeys[@journeys.size - 1].trips, old @flock))

  // Otherwise only a practice flight changes the flock, and it adds one stop to each chick.
  claim if result and old @stage is :practice(_) {
    move is :fly_to(place)
      and @flock.size == old @flock.size
      and (every i, chick in @flock { chick.has_stopped_at(place, (old @flock)[i], @land) })
  } else {
    @journeys.size > old @journeys.size or identical(@flock, old @flock)
  }

  // A bird that has left the flock never comes back, and no chick is given its id.
  claim @ever_hatched >= old @ever_hatched
  claim every crane in @flock {
    crane.band.id >= old @ever_hatched or (any earlier in old @flock { earlier.band == crane.band })
  }

  // Each bird's memories of a journey, and its fate, fit the land as that really was.
  claim if @journeys.get(old @journeys.size) is some(flown) {
    every trip in flown.trips {
      trip.crane.recalls_truly(old @land) and trip.ends_plausibly(old @land)
    }
  }

  // The flock flies whenever it has a plan, and it flies as much of that very plan as it remembers.
  claim if move is :migrate { result == (old @stage is :wild(_)) }
  claim if move is :migrate and old @stage is :wild(next) {
    @journeys.get(old @journeys.size) is some(flown)
      and identical(flown.plan, next)
      and migration.carries_out(flown.course, next, old @land)
      and migration.keeps_together(flown, next, old @land)
      and migration.goes_by_memory(flown, next)
  }

  // A storm never moves. No crane lands in it, and it kills only birds whose leg touches it.
  claim if @stage is :wild(_) and @date.year == old @date.year { identical(@storm, old @storm) }
  claim if move is :migrate and old @stage is :wild(next) {
    @journeys.get(old @journeys.size) is some(flown)
      and (every trip in flown.trips {
        migration.is_downed_fairly(trip, flown.way, next, old @land)
          and (if next.storm() is some(blowing) { blowing.spares(trip.crane.route, old @land) })
      })
  }

  // One marsh can be restored each season, and no more.
  claim if move is :restore(place) {
    result
        == (old @stage is :wild(_)
          and (old @land).is_marsh(place)
          and not (old @restorations).has(old @date))
      and @date == old @date
      and (not result or @restorations.get(@date) == place)
  }

  claim every date, place in old @restorations { @restorations.get(date) == place }
  claim if @journeys.size > old @journeys.size and @stage is :wild(_) {
    not @restorations.has(@date)
  }

  // There's one call a season at most, to a stop of the player's that they've cut but remember.
  claim if move is :call(stop) {
    result
      == (old @stage is :wild(next)
        and next.change is not :call(_, _)
        and (old @journeys).first() is some(led)
        and is_old_stop(stop, led.course, old @flock))
  }

  claim if result and move is :call(stop) { @stage is :wild(next) and next.change.called() == stop }

  // A call never uses up or takes back the restoration, and a restoration leaves the plan alone.
  claim if move is :call(_) {
    identical(@restorations, old @restorations)
      and identical(@land, old @land)
      and identical(@journeys, old @journeys)
  }

  claim if move is :restore(_) { identical(@stage, old @stage) }

  // A call lasts for one journey, and nothing else makes one.
  claim if result and move is :fly_to(_) | :migrate and @stage is :wild(next) {
    @journeys.size > old @journeys.size and next.change is not :call(_, _)
  }

  // Until a journey ends, time stands still, and only a restoration changes the land.
  claim if @journeys.size == old @journeys.size {
    @date == old @date
      and @land.places.size == old @land.places.size
      and (every id in 0..@land.places.size {
        @land.food(id)
          == if result and move == :restore(id) { Food.rich } else { (old @land).food(id) }
      })
  }

  match move {
    :fly_to(place) => @practice(place) or @lead(place)
    :restore(place) => @restore(place)
    :call(stop) => @call(stop)
    :migrate => @migrate()
  }
}

// Each step has its own dice, so taking back a restoration doesn't roll them again.
fn dice(seed: Int, journeys_flown: Size, step: Int) -> Rng {
  random.stream(seed, 1 + 100 * journeys_flown + step)
}

fn Game.practice(edit self, place: PlaceId) -> Bool {
  :practice(so_far) = @stage else return false
  if not so_far.choices(@land).has(place) { return false }

  var school = so_far
  school.practice(place, edit @flock, @land)
  @stage = if school.is_over() {
    :leading(Escort(@flock, school.training, @land))
  } else {
    :practice(school)
  }

  true
}

fn Game.lead(edit self, place: PlaceId) -> Bool {
  :leading(so_far) = @stage else return false
  if not so_far.choices(@land).has(place) { return false }

  var escort = so_far, rng = dice(@seed, @journeys.size, so_far.course.size)
  escort.fly_to(place, @land, edit rng)
  if place == coast { @finish(escort.journey()) } else { @stage = :leading(escort) }
  true
}

fn Game.restore(edit self, place: PlaceId) -> Bool {
  claim @land.places.size == old @land.places.size
  claim every id in 0..@land.places.size {
    @land.food(id) == if result and id == place { Food.rich } else { (old @land).food(id) }
  }

  if @stage is not :wild(_) or not @land.is_marsh(place) or @restorations.has(@date) {
    return false
  }

  @land.places[place].food = :rich
  @restorations[@date] = place
  true
}

fn Game.call(edit self, stop: PlaceId) -> Bool {
  claim result or identical(self, old self)
  claim identical(@land, old @land) and identical(@restorations, old @restorations)
  claim identical(@flock, old @flock) and @ever_hatched == old @ever_hatched
  claim identical(@journeys, old @journeys) and @date == old @date and identical(@storm, old @storm)

  // The new plan is the leader's last route, with that stop put in where it adds the least.
  claim if result {
    @stage is :wild(next)
      and goes_back_to(stop, next.usual(), @flock, @land, @date.season.from, @date.season.to)
  }

  if not @calls().has(stop) { return false }

  usual = called_to(stop, @flock, @land, @date.season.from, @date.season.to)
  @stage = :wild(for_the_weather(usual, @date, @storm, @flock, @land))
  true
}

fn Game.migrate(edit self) -> Bool {
  :wild(next) = @stage else return false
  var rng = dice(@seed, @journeys.size, 1)
  @finish(migration.migrate(@flock, next, @land, @date, edit rng))
  true
}

// Records a journey, and lets the months pass until it's time for the next. A storm is gone
// with the game's end, even one that was foretold and never blew.
fn Game.finish(edit self, take journey: Journey) {
  proved require accounts_for(journey.trips, @flock) and journey.date == @date
  proved require @stage is not :over
  proved require every trip in journey.trips {
    trip.crane.route[0] == @date.season.from and trip.goal == @date.season.to
  }

  claim identical(@journeys, old @journeys + [journey])
  claim if @stage is :wild(_) and @date.year == old @date.year { identical(@storm, old @storm) }
  claim identical(@restorations, old @restorations) and @ever_hatched >= old @ever_hatched
  claim if @stage is :wild(next) { next.change is not :call(_, _) }

  // Between journeys, the count changes only by the hatchings and deaths that are in the news.
  claim @flock.size == journey.tally().arrived + @news.hatched.size - @news.died_old.size
  claim every crane in @flock {
    crane.band.id >= old @ever_hatched or (any earlier in old @flock { earlier.band == crane.band })
  }

  var rng = dice(@seed, @journeys.size + 1, 0)
  @news = carry_on(edit @flock, journey, @ever_hatched, edit rng)
  @ever_hatched += @news.hatched.size
  is_last = @date == last_autumn or journey.tally().arrived == 0
  @journeys.push(journey)
  if is_last {
    (@stage, @storm) = (:over, none)
    return
  }

  @news.shifts = weather.pass_season(edit @land, edit rng)
  @date = @date.next()

  // On their first journey alone, they repeat what they were shown.
  may_change = @journeys.size > 1
  (@stage, @storm) = season_ahead(@date, @storm, @flock, @land, may_change)
}

// The stage that a season opens at, and its storm. It's over if no bird has lived through the
// winter.
fn season_ahead(
  date: Date,
  foretold: Storm?,
  flock: [Crane],
  land: Land,
  may_change: Bool,
) -> (Stage, Storm?) {
  usual = plan(flock, land, date.season.from, date.season.to, may_change) else return (:over, none)
  storm: Storm? = match date.season {
    :spring if is_storm_year(date.year) => foretell(usual.path, land)
    :spring => none
    :autumn => foretold
  }

  (:wild(for_the_weather(usual, date, storm, flock, land)), storm)
}

// The plan that they'll fly in place of their usual one. The year's storm blows only in autumn.
fn for_the_weather(
  take usual: Plan,
  date: Date,
  storm: Storm?,
  flock: [Crane],
  land: Land,
) -> Plan {
  proved require usual.storm() is none and runs_between_homes(usual.path)
  claim if result.storm() is some(blowing) {
    heeds(result.path, result.usual(), blowing, flock, land)
  }

  if date.season == :autumn and storm is some(blowing) {
    heed(blowing, usual, flock, land)
  } else {
    usual
  }
}

// Turns the flock that set out on a journey into the one that will make the next.
fn carry_on(edit flock: List<Crane>, journey: Journey, next_id: Size, edit rng: Rng) -> News {
  proved require accounts_for(journey.trips, flock) and family.is_eldest_first(flock)
  proved require family.is_banded_by(flock, next_id, journey.date.year)
  claim carries_on_from(journey, flock, result) and family.is_eldest_first(flock)
  claim family.is_banded_by(flock, next_id + result.hatched.size, journey.date.year)
  claim flock.size == journey.tally().arrived + result.hatched.size - result.died_old.size
  claim every crane in flock {
    crane.band.id >= next_id or (any earlier in old flock { earlier.band == crane.band })
  }

  // Chicks are never left without an elder to show them the way.
  claim flock.is_empty()
    or (any trip in journey.trips { trip.fate == :arrived and identical(trip.crane, flock[0]) })

  prove family.is_eldest_first(journey.trips.map(trip => trip.crane))
  flock = journey.arrivals()
  prove family.is_eldest_first(flock)
  if journey.date == last_autumn { return News {} }
  if journey.date.season == :autumn {
    return News { died_old: family.pass_winter(edit flock, journey.date.year) }
  }

  hatched = family.brood(flock, journey.date.year, next_id, edit rng)
  flock.extend(hatched)
  News { hatched }
}
