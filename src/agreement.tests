// The server has to agree with the model, and to do no harm even where the two agree.
import server/scenarios
import ./driver { Driver, saved_rows }
import ./model { Book, BranchId, Model, Step, TitleId, WhichCopy, Who }
import ./scene { with_library }

with scenarios

// ## Lines and check-ins

// Each round also places a hold and checks a copy in, so that there are lines to get wrong.
data Round { who: Who, title: TitleId, pickup: BranchId, step: Step, book: WhichCopy, at: BranchId }
type Rounds = List<Round> where it.size <= 16

test "the server agrees with a plain model of the library" (rounds: Rounds) {
  set_time_limit(5m)
  with_library(dee => {
    start = Model {
      caps: [1, 1, 2, 2],
      books: [(1, 1, false), (1, 2, true), (1, 3, false), (2, 1, true), (2, 2, false)].map(
        ((title, home, is_local)) => Book { title, home, is_local, at: home }
      ),
    }

    var driver = Driver(start, dee)
    for round in rounds {
      driver.take_step(:place(round.who, round.title, round.pickup))
      driver.take_step(round.step)
      driver.compare_lists(round.at)
      driver.take_step(:check_in(round.book, round.at))
    }

    for branch in 1..=3 { driver.compare_lists(branch) }
  })
}

// Generated steps seldom change the pickup of a hold whose copy is on its way.
test "the server agrees with the model on each change of pickup in transit" {
  set_time_limit(5m)
  (is_local, pickup, next_scan) = (each(false, true), each(1..=3), each(1..=3))
  with_library(dee => {
    start = Model { caps: [1, 1], books: [Book { title: 1, home: 1, is_local, at: 1 }] }
    var driver = Driver(start, dee)
    sending: List<Step> = [:place(0, 1, 1), :place(1, 1, 1), :check_in(0, 2), :pass_four_days]
    for step in sending { driver.take_step(step) }
    for step in [Step.move_pickup(0, 1, pickup), :check_in(0, next_scan), :move_pickup(0, 1, 1)] {
      driver.take_step(step)
      for branch in 1..=3 { driver.compare_lists(branch) }
    }
  })
}

// ## Earmarks and loans

// Takes a loan, and looks for the harm that it mustn't do, whatever the rule for lending says.
fn Driver.take_loan(edit self, book: WhichCopy, who: Who) {
  before = copy @model
  @take_step(:check_out(book, @model.books[book].at, who))
  if @model.books[book].status == before.books[book].status {
    expect saved_rows() == before.rows()
    return
  }

  // The borrower ties up no other copy of the title, now or later.
  for status in ["waiting", "in_transit", "ready"] {
    query = "title_id={@model.books[book].title}&status={status}"
    expect @patrons[who].client.get("/holds?{query}").int_at("items.size") == 0
  }

  if before.holder(book) is not none { return }
  for at, request in before.requests {
    if not before.could_have(request, book) { continue }
    if request.who == who { break }
    expect before.books[book].status == "shelved" and @model.earmarks().values().has(at)
  }
}

data Visit { who: Who, title: TitleId, pickup: BranchId, step: Step, loan: (WhichCopy, Who)? }
type Visits = List<Visit> where it.size <= 12

// Looks for a wasted trip, whatever the rule for earmarks says. No shelved copy need be fetched
// from another branch for a hold, if the set-aside ones that it could have are enough for everyone.
fn Driver.check_trips(self) {
  waiting = @model.requests.count(request => request.status == "waiting")
  for at, request in @model.requests {
    would_do = List.filled_by(@model.books.size, number => number).count(number => {
      book = @model.books[number]
      book.status == "set_aside"
        and @model.holder(number) is none
        and @model.is_pulling[book.at - 1]
        and @model.could_have(request, number)
    })

    if would_do < waiting { continue }
    for number, book in @model.books {
      if book.at == request.pickup { continue }
      expect not @dee.pull_list(book.at).has("{number} for hold {at + 1}")
    }
  }
}

fn Driver.take_visit(edit self, visit: Visit) {
  @take_step(:place(visit.who, visit.title, visit.pickup))
  @check_trips()
  @take_step(visit.step)
  if visit.loan is some((book, who)) { @take_loan(book, who) }
  expect saved_rows() == @model.rows()
  for branch in 1..=3 { expect @dee.pull_list(branch) == @model.pull_list(branch) }
}

fn mostly_one_title() -> Model {
  Model {
    caps: [1, 1, 2, 2],
    books: [(1, 1, false), (1, 2, false), (1, 2, true), (1, 3, false), (2, 3, false)].map(
      ((title, home, is_local)) => Book { title, home, is_local, at: home }
    ),
  }
}

// The rounds above check copies in, which soon leaves none on the shelves to earmark.
test "the server agrees with the model while copies are on the shelves" (visits: Visits) {
  set_time_limit(5m)
  with_library(dee => {
    var driver = Driver(mostly_one_title(), dee)
    for visit in visits { driver.take_visit(visit) }
  })
}

data Leftover { book: WhichCopy, at: BranchId }
type Leftovers = List<Leftover> where 1 <= it.size <= 3
type FewVisits = List<Visit> where it.size <= 6

// The visits above seldom leave a copy set aside for a hold that has ended.
test "the server agrees with the model while copies are left set aside" (
  leftovers: Leftovers,
  visits: FewVisits,
) {
  set_time_limit(5m)
  with_library(dee => {
    var driver = Driver(mostly_one_title(), dee)
    for Leftover { book, at } in leftovers {
      title = driver.model.books[book].title
      for step in [Step.place(0, title, at), :check_in(book, at), :cancel(0, title)] {
        driver.take_step(step)
      }
    }

    for visit in visits { driver.take_visit(visit) }
  })
}
