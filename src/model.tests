// Compares the server with a plain model of the library, which shares no code with it.
import json
import server/scenarios { day }
import server/test_db
import ./scene {
  Person, branch_names, make_copy, make_patron, make_title, pass, refusal, set_cap, set_pulling,
  set_terms, with_library,
}

with scenarios

// The world is small, so that steps often meet.
type BranchId = Int where 1 <= it <= 3
type TitleId = Int where 1 <= it <= 2
type Who = Int where 0 <= it < 4
type WhichCopy = Int where 0 <= it < 5
type Cap = Int where 0 <= it <= 2

pub type Step =
  | place(Who, TitleId, BranchId)
  | freeze(Who, TitleId)
  | unfreeze(Who, TitleId)
  | move_pickup(Who, TitleId, BranchId)
  | cancel(Who, TitleId)
  | change_cap(Who, Cap)
  | change_hold_limit(Who, Cap)
  | check_in(WhichCopy, BranchId)
  | check_out(WhichCopy, BranchId, Who)
  | lose(WhichCopy)
  | skip(WhichCopy)
  | change_pulling(BranchId, Bool)
  | pass_four_days

// The answer to a step that isn't sent, such as canceling a hold that was never placed.
const skipped: Str = "skipped"

// ## The model

pub data Book {
  title: Int,
  home: Int,
  is_local: Bool,
  at: Int,
  status: Text = "shelved",
  days_since_scan: Int = 0,
  trip: Text = "",  // Where it was last scanned, and the branch that the answer named.
  is_skipped: Bool = false,
}

pub data Request {
  who: Int,
  title: Int,
  pickup: Int,
  status: Text = "waiting",
  is_frozen: Bool = false,
  book: Int? = none,          // Only while it's assigned.
  days_ready: Int = 0,        // Only those on which its branch was open.
  days_to_deadline: Int = 0,  // What its `collect_by` shows.
}

// Requests are in the order that they were made, and a hold's id is its position plus one.
pub data Model {
  books: List<Book>,
  caps: List<Int>,
  hold_limits: Map<Int, Int> = Map(),
  is_pulling: List<Bool> = [true, true, true],
  requests: List<Request> = [],
}

fn Request.end(edit self, status: Str) {
  self = Request { who: @who, title: @title, pickup: @pickup, status }
}

fn Model.open_request(self, who: Int, title: Int) -> Int? {
  @requests.find_where(request => {
    request.who == who
      and request.title == title
      and (request.status == "waiting" or request.book is not none)
  })
}

fn Model.last_request(self, who: Int, title: Int) -> Int? {
  @requests.find_last_where(request => request.who == who and request.title == title)
}

fn Model.holder(self, book: Int) -> Int? { @requests.find_where(request => request.book == book) }

fn Model.room(self, who: Int) -> Int {
  @caps[who] - @requests.count(request => request.who == who and request.book is not none)
}

fn Model.could_have(self, request: Request, book: Int) -> Bool {
  if request.title != @books[book].title or request.status != "waiting" { return false }
  if request.is_frozen { return false }
  if @books[book].is_local and request.pickup != @books[book].home { return false }
  @room(request.who) > 0
}

fn Model.entitled(self, book: Int) -> Int? {
  @holder(book) else @requests.find_where(request => @could_have(request, book))
}

// The request that each earmarked book is for.
fn Model.earmarks(self, scanned: Int? = none) -> Map<Int, Int> {
  var marks = Map<Int, Int>()
  for at, request in @requests {
    var choices = List<(Bool, Bool, Bool, Int)>()
    for number, book in @books {
      is_left_over = book.status == "set_aside" and @holder(number) is none
      is_on_shelf = book.status == "shelved" and not book.is_skipped
      is_available = (is_left_over or is_on_shelf) and @is_pulling[book.at - 1]
      if (is_available or scanned == number)
          and not marks.has(number)
          and @could_have(request, number) {
        choices.push((book.at != request.pickup, not book.is_local, not is_left_over, number))
      }
    }

    if choices.min() is some(best) { marks[best.3] = at }
  }

  marks
}

fn Model.pull_list(self, branch: Int) -> List<Text> {
  marks = @earmarks()
  var pulls = List<Text>()
  for number, book in @books {
    if book.at != branch { continue }
    if book.status == "set_aside" and @holder(number) is none {
      pulls.push("{number}")
      continue
    }

    at = marks.get(number) else continue
    who = @requests[at].who
    ahead = marks.values().count(other => other < at and @requests[other].who == who)
    if ahead < @room(who) { pulls.push("{number} for hold {at + 1}") }
  }

  pulls
}

fn Model.check_in(edit self, book: Int, here: Int) -> Text {
  found = @entitled(book)
  to = if found is some(at) { @requests[at].pickup } else { @books[book].home }
  (name, is_here) = (branch_names[to - 1], to == here)
  @books[book].at = to
  @books[book].days_since_scan = 0
  @books[book].trip = "from {here} to {to}"
  @books[book].is_skipped = false
  @books[book].status = "in_transit"
  at = found else {
    if is_here { @books[book].status = "shelved" }
    return if is_here { "reshelve at {name}" } else { "send to {name}" }
  }

  edit request = @requests[at]
  request.book = book
  if not is_here {
    request.status = "in_transit"
    request.days_ready = 0
    request.days_to_deadline = 0
    return "send to {name} for hold {at + 1}"
  }

  if request.status != "ready" { request.days_to_deadline = 7 }
  request.status = "ready"
  @books[book].status = "set_aside"
  "set_aside at {name} for hold {at + 1}"
}

fn Model.check_out(edit self, book: Int, here: Int, who: Int) -> Text {
  if @books[book].status == "on_loan" { return "409" }
  if @books[book].is_local and here != @books[book].home { return "409" }
  var due = @entitled(book)
  if due is some(first) and @requests[first].who != who and @books[book].status == "shelved" {
    if @earmarks(scanned: book).get(book) is some(at) and @requests[at].who != who { return "409" }
    due = @requests.find_where(request => request.who == who and @could_have(request, book))
  }

  var answer = "200"
  if due is some(at) {
    if @requests[at].who != who { return "409" }
    @requests[at].end("collected")
    answer.add(", hold {at + 1} collected")
  }

  if @open_request(who, @books[book].title) is some(at) {
    @requests[at].end("canceled")
    answer.add(", canceled_hold {at + 1} canceled")
  }

  @books[book].status = "on_loan"
  @books[book].at = here
  @books[book].is_skipped = false
  answer
}

// Takes the step, and returns what the server should answer.
pub fn Model.apply(edit self, step: Step) -> Text {
  match step {
    :place(who, title, pickup) => {
      if @open_request(who, title) is not none { return skipped }
      open = @requests.count(
        other => other.who == who and (other.status == "waiting" or other.book is not none)
      )
      if open >= (@hold_limits.get(who) else 50) { return "409 too_many_holds" }
      @requests.push(Request { who, title, pickup })
      return "hold {@requests.size}"
    }
    :freeze(who, title) | :unfreeze(who, title) => {
      edit request = @requests[@last_request(who, title) else return skipped]
      if request.status != "waiting" { return "409" }
      request.is_frozen = step is :freeze(_, _)
    }
    :move_pickup(who, title, pickup) => {
      edit request = @requests[@last_request(who, title) else return skipped]
      if request.status is not "waiting" | "in_transit" { return "409" }
      if request.book is some(book) {
        if @books[book].is_local and pickup != @books[book].home { return "409" }
        @books[book].at = pickup
      }

      request.pickup = pickup
    }
    :cancel(who, title) => {
      edit request = @requests[@last_request(who, title) else return skipped]
      if request.status is "collected" | "expired" { return "409" }
      request.end("canceled")
      return "204"
    }
    :change_cap(who, cap) => @caps[who] = cap
    :change_hold_limit(who, limit) => @hold_limits[who] = limit
    :change_pulling(branch, is_pulling) => {
      @is_pulling[branch - 1] = is_pulling
      for edit request in @requests {
        if is_pulling and request.status == "ready" and request.pickup == branch {
          request.days_to_deadline = 7 - request.days_ready
        }
      }
    }
    :check_in(book, here) => return @check_in(book, here)
    :check_out(book, here, who) => return @check_out(book, here, who)
    :lose(book) => {
      @books[book].status = "lost"
      @books[book].is_skipped = false
      if @holder(book) is some(at) { @requests[at].end("waiting") }
      return "204"
    }
    :skip(book) => {
      if @books[book].status != "shelved" { return "409" }
      @books[book].is_skipped = true
      return "204"
    }
    :pass_four_days => {
      for edit book in @books {
        book.days_since_scan += 4
        book.is_skipped = false
      }

      for edit request in @requests {
        if request.status != "ready" { continue }
        request.days_to_deadline -= 4
        if @is_pulling[request.pickup - 1] { request.days_ready += 4 }
        if request.days_ready >= 7 { request.end("expired") }
      }
    }
  }

  "200"
}

// ## Driving the server

pub data People { dee: Person, patrons: List<Person> }

// Takes the step on the server, and returns its answer. The model only says which hold is meant.
pub fn Model.send(self, step: Step, people: People) -> Text {
  (dee, patrons) = (people.dee, people.patrons)
  reply = match step {
    :place(who, title, pickup) => {
      if @open_request(who, title) is not none { return skipped }
      placed = patrons[who].try_place(title, pickup)
      return if placed.status() == 201 { "hold {placed.int_at("id")}" } else { refusal(placed) }
    }
    :freeze(who, title) | :unfreeze(who, title) => {
      at = @last_request(who, title) else return skipped
      body = json.object().put("is_frozen", step is :freeze(_, _)).finish()
      patrons[who].client.patch("/holds/{at + 1}", body)
    }
    :move_pickup(who, title, pickup) => {
      at = @last_request(who, title) else return skipped
      patrons[who].move_pickup(at + 1, pickup)
    }
    :cancel(who, title) => {
      at = @last_request(who, title) else return skipped
      patrons[who].client.delete("/holds/{at + 1}")
    }
    :change_cap(who, cap) => {
      set_cap(patrons[who], cap)
      return "200"
    }
    :change_hold_limit(who, limit) => {
      set_terms(patrons[who], @caps[who], limit)
      return "200"
    }
    :check_in(book, here) => return dee.check_in("{book}", here)
    :check_out(book, here, who) => {
      loan = dee.check_out("{book}", here, patrons[who].id)
      var answer = "{loan.status()}"
      for field in ["hold", "canceled_hold"] {
        if not loan.contains("\"{field}\":") { continue }
        answer.add(", {field} {loan.int_at("{field}.id")} {loan.text_at("{field}.status")}")
      }

      return answer
    }
    :lose(book) => dee.report_loss("{book}")
    :skip(book) => dee.skip("{book}")
    :change_pulling(branch, is_pulling) => set_pulling(branch, is_pulling)
    :pass_four_days => {
      pass(day * 4)
      return "200"
    }
  }

  "{reply.status()}"
}

// Takes the step in both, and compares their answers.
pub fn Model.take_step(edit self, step: Step, people: People) {
  answer = @send(step, people)
  expect answer == @apply(step)
}

// Adds the model's copies and patrons to the server.
pub fn Model.set_up(self, dee: Person) -> People {
  _ = make_title("Dune")
  for number, book in @books { make_copy("{number}", book.title, book.home, book.is_local) }
  People {
    dee,
    patrons: List.filled_by(@caps.size, who => make_patron("patron {who}", @caps[who])),
  }
}

// A line for each hold, copy and branch, as `saved_rows` should find them.
pub fn Model.rows(self) -> List<Text> {
  holds = @requests.map(request => {
    "{request.status} at {request.pickup}, frozen {request.is_frozen}, copy {request.book else -1}"
      + ", due in {request.days_to_deadline}"
  })

  books = @books.map(book => "{book.status} at {book.at}, skipped {book.is_skipped}")
  holds + books + @is_pulling.map(is_pulling => "pulling {is_pulling}")
}

pub fn saved_rows() -> List<Text> {
  holds = test_db.rows("""
    select format('%s at %s, frozen %s, copy %s, due in %s', status, pickup_branch_id,
      is_frozen::text, case when status in ('in_transit', 'ready') then copy_id - 1 else -1 end,
      coalesce(round(extract(epoch from collect_by - now()) / 86400), 0))
    from hold order by id
    """)
  copies = test_db.rows("""
    select format('%s at %s, skipped %s', status, branch_id,
      ((status = 'shelved' and skipped_until > now()) is true)::text)
    from copy order by id
    """)
  branches = test_db.rows("select format('pulling %s', is_pulling::text) from branch order by id")
  (holds + copies + branches).map(row => row[0] else panic("format never gives a null"))
}

fn Model.compare_lists(self, dee: Person, branch: Int) {
  expect saved_rows() == @rows()
  holds = dee.client.get("/holds")
  for at, request in @requests { expect holds.text_at("items.{at}.status") == request.status }

  expect dee.pull_list(branch) == @pull_list(branch)

  for days in [0, 3] {
    var late = List<Text>()
    for number, book in @books {
      is_coming = book.status == "in_transit" and book.at == branch
      if is_coming and book.days_since_scan >= days { late.push("{number} {book.trip}") }
    }

    page = dee.late_page(branch, "days={days}")
    rows = List.filled_by(page.int_at("items.size"), i => {
      (from, to) = ("items.{i}.sent_from_branch_id", "items.{i}.sent_to_branch_id")
      "{page.text_at("items.{i}.barcode")} from {page.int_at(from)} to {page.int_at(to)}"
    })

    expect rows.sorted() == late
  }

  // Each is a title, its waiting holds and its copies.
  var demand = List<(Int, Int, Int)>()
  for title in [2, 1] {
    waiting = @requests.count(request => {
      request.title == title
        and request.pickup == branch
        and request.status == "waiting"
        and not request.is_frozen
    })

    copies = @books.count(book => {
      book.title == title and book.status != "lost" and (book.home == branch or not book.is_local)
    })

    if waiting > 0 { demand.push((title, waiting, copies)) }
  }

  demand.sort_with((a, b) => (a.1 * b.2, a.1) > (b.1 * a.2, b.1))
  page = dee.client.get("/branches/{branch}/demand")
  expect demand == List.filled_by(
    page.int_at("items.size"),
    i => (
      page.int_at("items.{i}.title_id"),
      page.int_at("items.{i}.waiting_holds"),
      page.int_at("items.{i}.copies"),
    ),
  )
}

// Each round also places a hold and checks a copy in, so that there are lines to get wrong.
data Round { who: Who, title: TitleId, pickup: BranchId, step: Step, book: WhichCopy, at: BranchId }
type Rounds = List<Round> where it.size <= 16

test "the server agrees with a plain model of the library" (rounds: Rounds) {
  set_time_limit(5m)
  with_library(dee => {
    var model = Model {
      caps: [1, 1, 2, 2],
      books: [(1, 1, false), (1, 2, true), (1, 3, false), (2, 1, true), (2, 2, false)].map(
        ((title, home, is_local)) => Book { title, home, is_local, at: home }
      ),
    }

    people = model.set_up(dee)
    for round in rounds {
      model.take_step(:place(round.who, round.title, round.pickup), people)
      model.take_step(round.step, people)
      model.compare_lists(dee, round.at)
      model.take_step(:check_in(round.book, round.at), people)
    }

    for branch in 1..=3 { model.compare_lists(dee, branch) }
  })
}

// Generated steps seldom change the pickup of a hold whose copy is on its way.
test "the server agrees with the model on each change of pickup in transit" {
  set_time_limit(5m)
  (is_local, pickup, next_scan) = (each(false, true), each(1..=3), each(1..=3))
  with_library(dee => {
    var model = Model { caps: [1, 1], books: [Book { title: 1, home: 1, is_local, at: 1 }] }
    people = model.set_up(dee)
    sending: List<Step> = [:place(0, 1, 1), :place(1, 1, 1), :check_in(0, 2), :pass_four_days]
    for step in sending { model.take_step(step, people) }
    for step in [Step.move_pickup(0, 1, pickup), :check_in(0, next_scan), :move_pickup(0, 1, 1)] {
      model.take_step(step, people)
      for branch in 1..=3 { model.compare_lists(dee, branch) }
    }
  })
}

// Takes a loan, and looks for the harm that it mustn't do, whatever the rule for lending says.
fn Model.take_loan(edit self, book: WhichCopy, who: Who, people: People) {
  before = copy self
  @take_step(:check_out(book, @books[book].at, who), people)
  if @books[book].status == before.books[book].status {
    expect saved_rows() == before.rows()
    return
  }

  // The borrower ties up no other copy of the title, now or later.
  for status in ["waiting", "in_transit", "ready"] {
    query = "title_id={@books[book].title}&status={status}"
    expect people.patrons[who].client.get("/holds?{query}").int_at("items.size") == 0
  }

  if before.holder(book) is not none { return }
  for at, request in before.requests {
    if not before.could_have(request, book) { continue }
    if request.who == who { break }
    expect before.books[book].status == "shelved" and @earmarks().values().has(at)
  }
}

data Visit { who: Who, title: TitleId, pickup: BranchId, step: Step, loan: (WhichCopy, Who)? }
type Visits = List<Visit> where it.size <= 12

// Looks for a wasted trip, whatever the rule for earmarks says. No shelved copy need be fetched
// from another branch for a hold, if the set-aside ones that it could have are enough for everyone.
fn Model.check_trips(self, dee: Person) {
  waiting = @requests.count(request => request.status == "waiting")
  for at, request in @requests {
    would_do = List.filled_by(@books.size, number => number).count(number => {
      book = @books[number]
      book.status == "set_aside"
        and @holder(number) is none
        and @is_pulling[book.at - 1]
        and @could_have(request, number)
    })

    if would_do < waiting { continue }
    for number, book in @books {
      if book.at == request.pickup { continue }
      expect not dee.pull_list(book.at).has("{number} for hold {at + 1}")
    }
  }
}

fn Model.take_visit(edit self, visit: Visit, people: People) {
  @take_step(:place(visit.who, visit.title, visit.pickup), people)
  @check_trips(people.dee)
  @take_step(visit.step, people)
  if visit.loan is some((book, who)) { @take_loan(book, who, people) }
  expect saved_rows() == @rows()
  for branch in 1..=3 { expect people.dee.pull_list(branch) == @pull_list(branch) }
}

fn mostly_one_title() -> Model {
  Model {
    caps: [1, 1, 2, 2],
    books: [(1, 1, false), (1, 2, false), (1, 2, true), (1, 3, false), (2, 3, false)].map(
      ((title, home, is_local)) => Book { title, home, is_local, at: home }
    ),
  }
}

// The rounds above check copies in, which soon leaves none on the shelves to earmark.
test "the server agrees with the model while copies are on the shelves" (visits: Visits) {
  set_time_limit(5m)
  with_library(dee => {
    var model = mostly_one_title()
    people = model.set_up(dee)
    for visit in visits { model.take_visit(visit, people) }
  })
}

data Leftover { book: WhichCopy, at: BranchId }
type Leftovers = List<Leftover> where 1 <= it.size <= 3
type FewVisits = List<Visit> where it.size <= 6

// The visits above seldom leave a copy set aside for a hold that has ended.
test "the server agrees with the model while copies are left set aside" (
  leftovers: Leftovers,
  visits: FewVisits,
) {
  set_time_limit(5m)
  with_library(dee => {
    var model = mostly_one_title()
    people = model.set_up(dee)
    for Leftover { book, at } in leftovers {
      title = model.books[book].title
      for step in [Step.place(0, title, at), :check_in(book, at), :cancel(0, title)] {
        model.take_step(step, people)
      }
    }

    for visit in visits { model.take_visit(visit, people) }
  })
}
