// Requests that overlap at the worst moment. Other files have races in orders that are simulated.
import tasks
import server/scenarios { wait }
import ./driver { Driver, saved_rows }
import ./model { Book, Model, Step }
import ./overlap { Pause }
import ./scene { central, emma, expiry_lag, make_copy, make_patron, north, south, with_library }

with scenarios

// ## Placing holds

test "a check-in never sees a later hold while an earlier one is still being saved" {
  with_library(dee => {
    make_copy("E1", emma, central)
    (early, late) = (make_patron("ann"), make_patron("bo"))

    // Ann's hold has its id, and isn't committed, while Bo asks and a copy comes in.
    (first, (second, slip)) = overlap.run(
      :after_its_first_write,
      () => early.place(emma, north),
      () => tasks.all(
        () => late.place(emma, north),
        () => {
          wait(1s)
          dee.check_in("E1", central)
        },
      ),
    )
    expect first < second and slip == "reshelve at Central"
    expect dee.check_in("E1", central) == "send to North for hold {first}"
  })
}

// ## Steps that meet at one hold

// The model's numbers for patrons, copies and the second title.
const ann = 0
const bo = 1
const wanted = 0
const spare = 1
const dune_copy = 2
const dune = 2

// How far Ann's hold on Emma has got when the race begins.
type Start =
  | waiting
  | in_transit
  | ready_for_four_days
  | ready_at_closed_branch
  | canceled_when_ready

// Ann's card has room for one copy, and she also wants Dune. Bo is behind her for Emma.
fn steps_to(start: Start) -> List<Step> {
  line: List<Step> = [:place(ann, emma, north), :place(bo, emma, south), :place(ann, dune, north)]
  more: List<Step> = match start {
    :waiting => []
    :in_transit => [:check_in(wanted, central)]
    :ready_for_four_days => [:check_in(wanted, north), :pass_four_days]
    :ready_at_closed_branch => [
      :check_in(wanted, north),
      :change_pulling(north, false),
      :pass_four_days,
    ]
    :canceled_when_ready => [:check_in(wanted, north), :cancel(ann, emma)]
  }

  line + more
}

// Overlaps two steps, and expects the answers and the rows of one after the other, in either order.
fn race(start: Start, pause: Pause, first: Step, second: Step) {
  library = Model {
    caps: [1, 1],
    books: [emma, emma, dune].map(title => Book {
      title,
      home: central,
      is_local: false,
      at: central,
    }),
  }

  // A step that changes nothing has no write to pause at. It's still raced as the second.
  var trial = copy library
  for step in steps_to(start) { _ = trial.apply(step) }
  unchanged = (trial.rows(), copy trial.caps)
  _ = trial.apply(first)
  if (trial.rows(), trial.caps) == unchanged { return }

  with_library(dee => {
    var driver = Driver(library, dee)
    for step in steps_to(start) { driver.take_step(step) }
    (a, b) = overlap.run(pause, () => driver.send(first), () => driver.send(second))
    wait(expiry_lag)  // An expiry that lost the race is tried again.

    var in_order = copy driver.model, reversed = copy driver.model
    (a1, b1) = (in_order.apply(first), in_order.apply(second))
    (b2, a2) = (reversed.apply(second), reversed.apply(first))
    expect [(a1, b1, in_order.rows()), (a2, b2, reversed.rows())].has((a, b, saved_rows()))
  })
}

// Each way to change that hold, its copy or its card. Four more days expire one that's ready.
const rivals: List<Step> = [
  :check_in(wanted, north),
  :check_in(wanted, south),
  :check_in(spare, north),
  :check_in(dune_copy, north),
  :check_out(wanted, north, ann),
  :check_out(wanted, north, bo),
  :lose(wanted),
  :cancel(ann, emma),
  :freeze(ann, emma),
  :move_pickup(ann, emma, south),
  :change_cap(ann, 0),
  :pass_four_days,
]

test "any two steps on a waiting hold act as if they took turns" {
  set_time_limit(5m)
  race(:waiting, :before_its_first_write, each(rivals), each(rivals))
}

test "any two steps on a hold in transit act as if they took turns" {
  set_time_limit(5m)
  race(:in_transit, :before_its_first_write, each(rivals), each(rivals))
}

test "any two steps on a ready hold act as if they took turns" {
  set_time_limit(5m)
  race(:ready_for_four_days, :before_its_first_write, each(rivals), each(rivals))
}

// Bo may borrow the spare copy only while Ann's hold earmarks the other.
const shelf_steps: List<Step> = [
  :check_out(spare, central, bo),
  :skip(wanted),
  :change_pulling(central, false),
]

test "a step that moves or relies on an earmark, and any other, act as if they took turns" {
  set_time_limit(5m)
  (step, rival) = (each(shelf_steps), each(rivals + shelf_steps))
  (first, second) = each((step, rival), (rival, step))
  race(:waiting, :before_its_first_write, first, second)
}

// Ann, who no longer has a hold, may borrow the spare copy only while Bo's earmarks the one she
// left.
test "a loan that relies on a set-aside copy, and any other step, act as if they took turns" {
  set_time_limit(5m)
  loan = Step.check_out(spare, central, ann)
  rival = each(rivals + [Step.change_pulling(north, false), :move_pickup(bo, emma, central)])
  (first, second) = each((loan, rival), (rival, loan))
  race(:canceled_when_ready, :before_its_first_write, first, second)
}

// The loan collects her hold if that's waiting, and cancels it once it has the other copy.
test "a loan of another copy to the patron, and any other step, act as if they took turns" {
  set_time_limit(5m)
  (loan, rival) = (Step.check_out(spare, central, ann), each(rivals))
  (first, second) = each((loan, rival), (rival, loan))
  race(each(Start.waiting, :in_transit, :ready_for_four_days), each(Pause.all), first, second)
}

test "closing or reopening a branch, and any step on a hold there, act as if they took turns" {
  set_time_limit(5m)
  start = each(Start.in_transit, :ready_for_four_days, :ready_at_closed_branch)
  (step, rival) = (Step.change_pulling(north, start == :ready_at_closed_branch), each(rivals))
  (first, second) = each((step, rival), (rival, step))
  race(start, each(Pause.all), first, second)
}

// Here the first has locked a row, so the second may have to wait for it.
test "a check-in and any other step act as if they took turns, if one is half saved" {
  set_time_limit(5m)
  (check_in, rival) = (Step.check_in(wanted, north), each(rivals))
  (first, second) = each((check_in, rival), (rival, check_in))
  race(each(Start.all), :after_its_first_write, first, second)
}

test "a check-in and a loss of the same copy don't deadlock" {
  race(:in_transit, :after_its_first_write, :check_in(wanted, north), :lose(wanted))
}

// The copy has been saved and its hold hasn't, or the other step is that far.
test "a change of pickup in transit and any other step act as if they took turns, if one is half saved" {
  set_time_limit(5m)
  (move, rival) = (Step.move_pickup(ann, emma, central), each(rivals))
  (first, second) = each((move, rival), (rival, move))
  race(:in_transit, :after_its_first_write, first, second)
}
