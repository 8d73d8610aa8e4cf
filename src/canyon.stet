// Where everyone stands, and the moves that change it. Only this module can move anyone.
import ./changes { delivered, sent_home, stepped, tied, untied }
import ./rules
import ./soundness { all_have_their_handlers, is_sound }
import ./trail { Lane, Ledge, Spot, Trail, Way }
import ./walker { Id, Lineup, Walker, carrier }

pub type Canyon { pub readonly trail: Frozen<Trail>, pub readonly walkers: List<Walker> }
  claim is_sound(@trail.value, @walkers)
  claim all_have_their_handlers(@walkers)

pub proof fn no_ledge_is_overfull(canyon: Canyon, ledge: Ledge) {
  claim canyon.walkers.count(walker => rules.is_on_ledge(walker, ledge))
    <= ledge.last - ledge.first + 1

  // Nor can anyone spill over the end of a ledge.
  claim every walker in canyon.walkers {
    walker.is_gone
      or walker.spot.lane is :main
      or any under in canyon.trail.ledges { rules.is_on_ledge(walker, under) }
  }

  // Or stand beyond the rim or the river.
  claim every walker in canyon.walkers {
    walker.is_gone or 0 <= walker.spot.column < canyon.trail.length
  }

  parked = canyon.walkers.filter(walker => rules.is_on_ledge(walker, ledge))
  pigeonhole_in_range(parked, walker => Int(walker.spot.column), ledge.first, ledge.last + 1)
}

pub proof fn strings_are_roped(canyon: Canyon, way: Way) {
  claim rules.ropes_make_the_strings(canyon.trail.value, canyon.walkers, way)
}

// A string has no gaps, so it has a walker in each place from its handler to any of its mules.
pub proof fn string_reaches(canyon: Canyon, handler: Id, way: Way, mule: Id) {
  spec walkers = canyon.walkers

  require canyon.has_handler(handler), mule < walkers.size, walkers[mule].is_in(handler)

  spec places = rules.places_beyond(walkers[mule], way, walkers[handler])

  require places >= 0

  claim places < walkers.count(
    walker => walker.is_in(handler) and rules.places_beyond(walker, way, walkers[handler]) <= places
  )

  decreases places

  if places > 0 and walkers[mule].rope(way.opposite()) is some(nearer) {
    string_reaches(canyon, handler, way, nearer)
  }
}

pub fn Canyon.new(take trail: Trail, lineup: Lineup) -> Canyon {
  walkers = lineup.walkers(trail.length)
  if not is_sound(trail, walkers) { panic("the lineup fits on the trail") }
  if not all_have_their_handlers(walkers) { panic("the lineup gives each mule a handler") }
  Canyon { trail: Frozen.of(trail), walkers }
}

// What a handler is told to do. Each is one key, so any list of moves can be played by hand.
pub type Command =
  // Lead or back the string one step. If a loose mule is in the way, tie it on instead.
  | walk(Way)
  // Turn onto a ledge in this lane, with whichever end of the string is at its ramp.
  | turn(Lane)
  // Untie a rope, where the one in the handler's hand is number 1.
  | untie(rope: u8)

pub data Move { handler: Id, command: Command }

// What a move comes to. It happens just beyond `end`, who is the farthest that way of those who are
// in the handler's string both before and after it.
pub type Action =
  | step(end: Id, way: Way, to: Spot)
  | tie(end: Id, way: Way, mule: Id)
  | untie(end: Id, way: Way, mule: Id)

pub table Refusal | message: Str {
  no_handler      | "Mules don't move without a handler."
  no_ground       | "There's no more ground that way."
  no_ramp         | "Turn onto a ledge from the foot of its ramp. To leave one, walk with ← or →."
  blocked         | "Someone is in the way, and there's no room to pass."
  hands_full      | "A handler leads one string. Back its tail up to that mule to tie it on."
  mid_string      | "Loose mules can only be tied on by the end of their string."
  doubles_back    | "A string can't double back on itself. Come at that from the other direction."
  no_rope         | "This string has no rope with that number."
}

pub fn Canyon.walker_at(self, spot: Spot) -> Id? {
  Id(try @walkers.find_where(walker => walker.stands_on(spot)))
}

pub fn Canyon.has_handler(self, id: Id) -> Bool {
  @walkers.get(id) is some(walker) and walker.role is :handler and not walker.is_gone
}

// Returns the handlers who are still on the trail.
pub fn Canyon.handlers(self) -> List<Id> {
  claim every id: Id { result.has(id) == @has_handler(id) }

  List.filled_by(@walkers.size, index => Id(index)).filter(id => @has_handler(id))
}

// Returns the walker who is farthest this way in a handler's string.
fn Canyon.end_of(self, handler: Id, way: Way) -> Id {
  proved require @has_handler(handler)
  claim changes.is_end(@walkers, handler, way, result)
  claim every id: Id {
    if changes.is_end(@walkers, handler, way, id) { id == result }
  }

  var end = handler
  while @walkers[end].rope(way) is some(next) {
    decreases 128 - way.offset * @walkers[end].spot.column

    end = next
  }

  end
}

// Returns the side of a handler that their mules are on.
fn Canyon.rear_of(self, handler: Id) -> Way {
  if @walkers[handler].uphill_rope is none { :downhill } else { :uphill }
}

// Returns the mules that a handler leads, from the first to the last.
pub fn Canyon.mules_of(self, handler: Id) -> List<Id> {
  rear = @rear_of(handler)
  var mules = List<Id>(), last = handler
  while @walkers[last].rope(rear) is some(next) {
    mules.push(next)
    last = next
  }

  mules
}

spec fn Canyon.allows(self, handler: Id, action: Action) -> Bool {
  @has_handler(handler) and match action {
    :step(end, way, to) =>
      changes.can_step(@trail.value, @walkers, end, way, to) and @walkers[end].head == handler
    :tie(end, way, mule) =>
      changes.can_tie(@trail.value, @walkers, end, way, mule) and @walkers[end].head == handler
    :untie(end, way, mule) =>
      changes.can_untie(@walkers, end, way, mule) and @walkers[end].head == handler
  }
}

// Works out what a move would do, without making it.
pub fn Canyon.action_for(self, move: Move) -> Action {
  claim if succeeds { @allows(move.handler, result) }
  claim if succeeds { rules.is_fair(@trail.value, @walkers, move, result) }
  claim if fails refusal { rules.is_true_reason(@trail.value, @walkers, move, refusal) }
  claim every action: Action {
    if rules.ledges_are_apart(@trail.ledges)
        and rules.is_fair(@trail.value, @walkers, move, action) {
      succeeds and result == action
    }
  }

  if not @has_handler(move.handler) { fail Refusal.no_handler }
  match move.command {
    :walk(way) => {
      end = @end_of(move.handler, way)
      to = @trail.straight_on(@walkers[end].spot, way) else fail Refusal.no_ground
      @advance(end, way, to)
    }
    :turn(lane) => {
      for way in Way.all {
        end = @end_of(move.handler, way)
        if @trail.up_ramp(@walkers[end].spot, way, lane) is some(to) {
          return @advance(end, way, to)
        }
      }

      fail @why_no_turn(move.handler, lane)
    }
    :untie(rope) => @find_knot(move.handler, rope) else fail Refusal.no_rope
  }
}

// Explains why neither end of a string has a ramp ahead of it to turn onto.
fn Canyon.why_no_turn(self, handler: Id, lane: Lane) -> Refusal {
  proved require @has_handler(handler)
  claim if every way: Way {
    @trail.up_ramp(@walkers[@end_of(handler, way)].spot, way, lane) is none
  } {
    rules.is_true_reason(@trail.value, @walkers, Move { handler, command: :turn(lane) }, result)
  }

  (upper, lower) = (@end_of(handler, :uphill), @end_of(handler, :downhill))
  has_ramp_behind = @trail.up_ramp(@walkers[upper].spot, :downhill, lane) is not none
    or @trail.up_ramp(@walkers[lower].spot, :uphill, lane) is not none
  if has_ramp_behind { :doubles_back } else { :no_ramp }
}

fn Canyon.advance(self, end: Id, way: Way, to: Spot) -> Action {
  other = @walker_at(to) else return :step(end, way, to)
  if @has_handler(@walkers[other].head) { fail Refusal.blocked }
  if @has_handler(end) and @walkers[end].rope(way.opposite()) is not none {
    fail Refusal.hands_full
  }

  // By a ramp, a string can come up against the side of another, or its far end.
  if @walkers[other].rope(way.opposite()) is not none {
    fail if @walkers[other].rope(way) is none { Refusal.doubles_back } else { Refusal.mid_string }
  }

  :tie(end, way, other)
}

fn Canyon.find_knot(self, handler: Id, rope: u8) -> Action? {
  proved require @has_handler(handler)
  claim if result is some(action) { @allows(handler, action) }
  claim every action: Action {
    (result == some(action))
      == rules.is_fair(@trail.value, @walkers, Move { handler, command: :untie(rope) }, action)
  }

  if rope == 0 { return none }
  rear = @rear_of(handler)
  var end = handler
  for number in 1..rope {
    invariant end < @walkers.size and @walkers[end].is_in(handler)
    invariant @walkers[end].spot.column
      == @walkers[handler].spot.column + (number - 1) * rear.offset

    end = try @walkers[end].rope(rear)
  }

  Action.untie(end, rear, try @walkers[end].rope(rear))
}

pub fn Canyon.play(edit self, move: Move) -> Action {
  claim never panics
  claim terminates
  claim if fails { self == old self }
  claim if fails refusal {
    rules.is_true_reason(@trail.value, old @walkers, move, refusal)
  }

  // It makes fair moves, all of them and no others.
  claim if succeeds { rules.is_fair(@trail.value, old @walkers, move, result) }
  claim every action: Action {
    if rules.ledges_are_apart(@trail.ledges)
        and rules.is_fair(@trail.value, old @walkers, move, action) {
      succeeds and result == action
    }
  }

  claim @trail == old @trail
  claim rules.nobody_is_replaced(old @walkers, @walkers)
  claim rules.nobody_passes(old @walkers, @walkers)
  claim rules.only_the_led_move(@trail.value, old @walkers, @walkers, move.handler)
  claim rules.other_strings_are_left_alone(old @walkers, @walkers, move.handler)
  claim if succeeds {
    rules.is_what_happened(@trail.value, old @walkers, @walkers, move.handler, result)
  }

  claim rules.only_the_last_is_delivered(@trail.value, old @walkers, @walkers)
  claim rules.others_leave_by_their_end(@trail.value, old @walkers, @walkers)
  claim if succeeds {
    rules.mail_comes_off_just_when_due(@trail.value, old @walkers, @walkers)
  }

  claim if succeeds {
    rules.string_leaves_just_when_through(@trail.value, old @walkers, @walkers, move.handler)
  }

  // Nobody has to wait for another move in order to leave.
  claim if succeeds and rules.stops_are_apart(@trail.stops) {
    rules.no_mail_is_due(@trail.value, @walkers)
  }

  claim if rules.no_mail_is_due(@trail.value, old @walkers)
      and rules.nobody_is_through(@trail.value, old @walkers) {
    rules.nobody_is_through(@trail.value, @walkers)
  }

  action = @action_for(move)
  @carry_out(move.handler, action)
  @settle(move.handler)
  proof only_the_mover_comes_through(@trail.value, old @walkers, @walkers, move.handler)
  action
}

fn Canyon.carry_out(edit self, handler: Id, action: Action) {
  proved require @allows(handler, action)
  claim @trail == old @trail
  claim changes.nobody_leaves(old @walkers, @walkers)
  claim rules.only_the_led_move(@trail.value, old @walkers, @walkers, handler)
  claim rules.other_strings_are_left_alone(old @walkers, @walkers, handler)
  claim rules.is_what_happened(@trail.value, old @walkers, @walkers, handler, action)
  claim rules.nobody_passes(old @walkers, @walkers)

  @walkers = match action {
    :step(end, way, to) => stepped(@trail.value, @walkers, end, way, to)
    :tie(end, way, mule) => tied(@trail.value, @walkers, end, way, mule)
    :untie(end, way, mule) => untied(@trail.value, @walkers, end, way, mule)
  }
}

// Takes off the trail whoever a move has brought to where they were going.
fn Canyon.settle(edit self, handler: Id) {
  proved require @has_handler(handler)
  claim @trail == old @trail
  claim changes.nobody_moves(old @walkers, @walkers)
  claim rules.only_the_last_is_delivered(@trail.value, old @walkers, @walkers)
  claim rules.others_leave_by_their_end(@trail.value, old @walkers, @walkers)
  claim rules.mail_comes_off_just_when_due(@trail.value, old @walkers, @walkers)
  claim rules.string_leaves_just_when_through(@trail.value, old @walkers, @walkers, handler)
  claim if rules.stops_are_apart(@trail.stops) { rules.no_mail_is_due(@trail.value, @walkers) }

  if @mule_to_deliver() is some(mule) { @walkers = delivered(@trail.value, @walkers, mule) }
  if @is_home(handler) { @walkers = sent_home(@trail.value, @walkers, handler) }
}

// Only the handler who moved can have come through, so it's enough to look at that one.
proof fn only_the_mover_comes_through(
  trail: Trail,
  before: [Walker],
  after: [Walker],
  handler: Id,
) {
  require all_have_their_handlers(before), all_have_their_handlers(after)
  require before.size > 0, before[carrier].role is :handler, before[carrier].head == carrier
  require rules.nobody_is_replaced(before, after),
    rules.other_strings_are_left_alone(before, after, handler)
  require rules.mail_comes_off_just_when_due(trail, before, after)
  require rules.string_leaves_just_when_through(trail, before, after, handler)
  claim if rules.no_mail_is_due(trail, before) and rules.nobody_is_through(trail, before) {
    rules.nobody_is_through(trail, after)
  }
}

// Returns whether a handler leads all of their own mules that are left, and nobody else's.
pub fn Canyon.is_whole(self, handler: Id) -> Bool {
  @walkers.all(walker => walker.is_gone or (walker.owner == handler) == (walker.head == handler))
}

// Returns whether a stop is still waiting for its mail.
pub fn Canyon.is_waiting(self, stop: u8) -> Bool {
  @walkers.any(walker => walker.role == :mail(stop) and not walker.is_gone)
}

// Returns the highest stop that's still waiting.
pub fn Canyon.next_stop(self) -> u8? {
  @walkers
    .filter_map(walker => if not walker.is_gone and walker.role is :mail(stop) {
      some(stop)
    } else {
      none
    })
    .min()
}

// Returns whether this is a mail mule that stands at its own stop.
pub fn Canyon.is_at_stop(self, mule: Walker) -> Bool {
  mule.role is :mail(stop)
    and @trail.stops.get(stop) is some(column)
    and mule.stands_on(Spot { lane: :main, column })
}

pub type Holdup = earlier_stop | not_whole | not_last

// Returns why a mule's mail couldn't come off now, even at its stop.
pub fn Canyon.holdup(self, mule: Walker, stop: u8) -> Holdup? {
  if @walkers.any(other => not other.is_gone and other.role is :mail(earlier) and earlier < stop) {
    return :earlier_stop
  }

  if mule.head != carrier or not @is_whole(carrier) { return :not_whole }
  if mule.rope(@rear_of(carrier)) is not none { return :not_last }
  none
}

fn Canyon.mule_to_deliver(self) -> Id? {
  claim if result is some(mule) { changes.can_leave(@walkers, mule) }
  claim if result is some(mule) {
    @is_at_stop(@walkers[mule]) and rules.is_last(@walkers, @walkers, @walkers[mule])
  }

  Id(try @walkers.find_where(mule => {
    @is_at_stop(mule) and mule.role is :mail(stop) and @holdup(mule, stop) is none
  }))
}

// Returns where a handler leaves the trail: the river for the carrier, and the rim for a climber.
pub fn Canyon.home_of(self, handler: Id) -> Spot {
  Spot { lane: :main, column: if handler == carrier { @trail.length - 1 } else { 0 } }
}

fn Canyon.is_home(self, handler: Id) -> Bool {
  @walkers[handler].stands_on(@home_of(handler))
    and @is_whole(handler)
    and not @walkers.any(walker => walker.is_in(handler) and walker.role is :mail(_))
}

// The puzzle is solved when the mail is delivered and every string has gone home.
pub fn Canyon.is_clear(self) -> Bool { @walkers.all(walker => walker.is_gone) }
