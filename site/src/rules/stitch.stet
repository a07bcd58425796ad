// Stitches. The two pairs at a pin lie in four places, and all bobbin lace is made of two moves.
// A twist lifts the right thread of each pair over the left, and a cross lifts place 1 over
// place 2.

pub type Place = Int where 0 <= it < 4

// What the pairs do once they've been twisted: stay apart, cross once, or weave through each other
// by a cross, a twist and a cross.
pub type Meeting = apart | cross | weave

// `spread` is how far the stitch reaches from its pin, and `girth` is the thread's radius there,
// both in hundredths of a pitch. Twisting draws a thread tight and thin, which is what makes some
// stitches look open and others dense.
pub table Stitch | twists: u8 | meeting: Meeting | spread: u8 | girth: u8 {
  cloth          | 0          | :weave           | 86         | 22
  cord           | 0          | :weave           | 52         | 18
  half           | 1          | :cross           | 52         | 14
  tulle          | 2          | :cross           | 26         | 7
  torchon        | 1          | :weave           | 24         | 8
  eyelet         | 2          | :apart           | 22         | 8
}

// How one thread goes through a stitch. It starts at `start`, is twisted round its mate `twists`
// times, enters the meeting at `entry`, and there passes `crossings` other threads. An empty place
// has a Route too, so that it can be followed in the same way.
pub data Route { start: Place, has_thread: Bool, twists: u8 = 0, entry: Place, crossings: u8 = 0 }

// The routes of the threads that are now in each place. No thread is ever dropped or doubled.
pub type Hand { pub readonly routes: [Route; 4] }
  claim every a in 0..4 {
    every b in 0..a { @routes[a].start != @routes[b].start }
  }

// Works this stitch with whichever of the four threads are there.
pub fn Stitch.work(self, has_thread: [Bool; 4]) -> Hand {
  claim every route in result.routes { route.has_thread == has_thread[route.start] }
  claim result.threads_in(0) + result.threads_in(1) == has_thread.count(has_one => has_one)

  // Wherever pairs meet, neither leaves empty while the other has a thread to spare.
  claim @meeting == :apart or (result.threads_in(0) - result.threads_in(1)).abs() <= 1

  var hand = Hand(has_thread)
  for _ in 0..@twists { hand.twist() }
  if @meeting != :apart { hand.close_ranks() }
  hand.enter_meeting()
  if @meeting != :apart { hand.cross() }
  if @meeting == :weave {
    hand.twist()
    hand.cross()
  }

  hand
}

spec fn Hand.threads_in(self, pair: Int) -> Int {
  @routes[2 * pair..2 * pair + 2].count(route => route.has_thread)
}

fn Hand.new(has_thread: [Bool; 4]) -> Hand {
  Hand {
    routes: [
      unmoved(0, has_thread),
      unmoved(1, has_thread),
      unmoved(2, has_thread),
      unmoved(3, has_thread),
    ],
  }
}

fn unmoved(place: Place, has_thread: [Bool; 4]) -> Route {
  Route { start: place, has_thread: has_thread[place], entry: place }
}

fn Hand.twist(edit self) {
  @lift_over(1, 0)
  @lift_over(3, 2)
}

fn Hand.cross(edit self) { @lift_over(1, 2) }

// A thread that has nothing to cross stays where it is.
fn Hand.lift_over(edit self, over: Place, under: Place) {
  if @is_empty(over) or @is_empty(under) { return }
  @routes.swap(over, under)
  @routes[over].crossings += 1
  @routes[under].crossings += 1
}

// The crossings so far were the twists on the way to the pin.
fn Hand.enter_meeting(edit self) {
  for place in 0..4 {
    route = @routes[place]
    @routes[place] = Route { ..route, twists: route.crossings, entry: place, crossings: 0 }
  }
}

// Threads move in toward the middle, and one steps across if the other pair is gone altogether.
fn Hand.close_ranks(edit self) {
  @move_inward()
  if @is_empty(1) != @is_empty(2) { @routes.swap(1, 2) }
  @move_inward()
}

fn Hand.move_inward(edit self) {
  if @is_empty(1) { @routes.swap(0, 1) }
  if @is_empty(2) { @routes.swap(2, 3) }
}

fn Hand.is_empty(self, place: Place) -> Bool { not @routes[place].has_thread }
