// One cart during one morning. Its fields are read-only outside this module, so it can only move by
// walking, and bags can only leave it by a trip to the transfer point.
import ./bags { Bag, weight }
import ./clock { minute, Seconds, shift_end, shift_start }
import ./streets { Place, Streets }

pub const capacity = 40_000  // grams
pub const unloading_time = 5 * minute

// The seconds that it takes to push a cart 100 metres.
pub type Pace = Int where 1 <= it <= 1_000

// A walk to the transfer point, the unloading there, and the walk to wherever the cart goes on
// from.
pub data Trip { from: Place, to: Place, began: Seconds, ended: Seconds, metres: Int, grams: Int }

pub type Pushcart {
  pub readonly streets: read Streets,
  pub readonly pace: Pace,
  pub readonly place: Place,
  pub readonly time: Seconds = shift_start,
  pub readonly metres_walked: Int = 0,
  pub readonly load: List<Bag> = [],
  pub readonly unloaded: List<Bag> = [],
  pub readonly trips: List<Trip> = [],
}
  // A cart never carries more than it holds, and has never arrived with more.
  claim @load.sum(bag => bag.wet + bag.dry) <= capacity
  claim every trip in @trips { trip.grams <= capacity }
  // Whatever has been unloaded went by a trip, and each trip took its full time out of the morning.
  claim @unloaded.sum(bag => bag.wet + bag.dry) == @trips.sum(trip => trip.grams)
  claim every trip in @trips { takes_full_time(trip, @streets, @pace) }
  claim @time >= shift_start + @trips.sum(trip => trip.ended - trip.began)
  // The cart does nothing else until a trip has ended.
  claim every trip in @trips { trip.ended <= @time }
  claim one_at_a_time(@trips)

pub spec fn one_at_a_time(trips: [Trip]) -> Bool {
  every i in 1..trips.size { trips[i - 1].ended <= trips[i].began }
}

pub spec fn takes_full_time(trip: Trip, streets: Streets, pace: Int) -> Bool {
  there = streets.distance(trip.from, streets.transfer_point())
  back = streets.distance(streets.transfer_point(), trip.to)
  trip.metres == there + back and (trip.ended - trip.began - 300) * 100 >= (there + back) * pace
}

pub fn Pushcart.new(streets: read Streets, pace: Pace) -> Pushcart {
  Pushcart { streets, pace, place: streets.transfer_point() }
}

pub fn Pushcart.is_shift_over(self) -> Bool { @time >= shift_end }

fn walking_time(metres: Int, pace: Pace) -> Seconds { (metres * pace).ceil_div(100) }

pub fn Pushcart.walk_to(edit self, destination: Place) {
  claim @place == destination
  claim (@time - old @time) * 100 >= @streets.distance(old @place, destination) * @pace

  metres = @streets.distance(@place, destination)
  @metres_walked += metres
  @time += walking_time(metres, @pace)
  @place = destination
}

pub fn Pushcart.stand(edit self, seconds: Size) { @time += seconds }

// Loads a doorstep's bags, oldest first. Whenever the next one won't fit, the cart goes to unload
// and comes back, unless the shift is over. In that case the rest stay where they are.
pub fn Pushcart.collect(edit self, edit doorstep: List<Bag>) {
  claim @unloaded + @load + doorstep == old @unloaded + old @load + old doorstep
  claim doorstep.size <= (old doorstep).size
    and doorstep == (old doorstep)[(old doorstep).size - doorstep.size..]
  claim doorstep.is_empty() or @time >= shift_end

  // Each trip that this takes starts from the door, and comes all the way back to it.
  claim @place == old @place
  claim every trip in @trips {
    (old @trips).has(trip) or (trip.from == @place and trip.to == @place)
  }

  claim @time >= old @time
  claim every trip in @trips { (old @trips).has(trip) or trip.began >= old @time }

  while doorstep.first() is some(bag) {
    invariant @unloaded + @load + doorstep == old @unloaded + old @load + old doorstep
    invariant doorstep.size <= (old doorstep).size
      and doorstep == (old doorstep)[(old doorstep).size - doorstep.size..]

    if weight(@load) + bag.grams() > capacity {
      if @is_shift_over() { return }
      @unload_and_go_to(@place)
    }

    @load.push(doorstep.remove(0))
  }
}

// Ends the morning at the transfer point, with an empty cart.
pub fn Pushcart.finish(edit self) {
  claim @load.is_empty() and @unloaded == old @unloaded + old @load
  claim @place == @streets.transfer_point()
  claim every trip in @trips { (old @trips).has(trip) or trip.from == old @place }
  claim every trip in @trips { (old @trips).has(trip) or trip.began >= old @time }

  home = @streets.transfer_point()
  if @load.is_empty() { @walk_to(home) } else { @unload_and_go_to(home) }
}

fn Pushcart.unload_and_go_to(edit self, destination: Place) {
  transfer_point = @streets.transfer_point()
  metres =
    @streets.distance(@place, transfer_point) + @streets.distance(transfer_point, destination)
  ended = @time + walking_time(metres, @pace) + unloading_time
  @trips.push(Trip {
    from: @place,
    to: destination,
    began: @time,
    ended,
    metres,
    grams: weight(@load),
  })

  @unloaded.append(replace(edit @load, []))
  @metres_walked += metres
  @time = ended
  @place = destination
}
