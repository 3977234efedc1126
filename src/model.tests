// A plain model of the library, which shares no code with the server. driver.tests takes its steps
// on the server too, and agreement.tests and races.tests compare the two.
import ./scene { branch_names }

// The world is small, so that steps often meet.
pub type BranchId = Int where 1 <= it <= 3
pub type TitleId = Int where 1 <= it <= 2
pub type Who = Int where 0 <= it < 4
pub type WhichCopy = Int where 0 <= it < 5
pub type Cap = Int where 0 <= it <= 2

pub type Step =
  | place(Who, TitleId, BranchId)
  | freeze(Who, TitleId)
  | unfreeze(Who, TitleId)
  | move_pickup(Who, TitleId, BranchId)
  | cancel(Who, TitleId)
  | change_cap(Who, Cap)
  | change_hold_limit(Who, Cap)
  | check_in(WhichCopy, BranchId)
  | check_out(WhichCopy, BranchId, Who)
  | lose(WhichCopy)
  | skip(WhichCopy)
  | change_pulling(BranchId, Bool)
  | pass_four_days

// The answer to a step that isn't sent, such as canceling a hold that was never placed.
pub const skipped: Str = "skipped"

pub data Book {
  title: Int,
  home: Int,
  is_local: Bool,
  at: Int,
  status: Text = "shelved",
  days_since_scan: Int = 0,
  trip: Text = "",  // Where it was last scanned, and the branch that the answer named.
  is_skipped: Bool = false,
}

pub data Request {
  who: Int,
  title: Int,
  pickup: Int,
  status: Text = "waiting",
  is_frozen: Bool = false,
  book: Int? = none,          // Only while it's assigned.
  days_ready: Int = 0,        // Only those on which its branch was open.
  days_to_deadline: Int = 0,  // What its `collect_by` shows.
}

// Requests are in the order that they were made, and a hold's id is its position plus one.
pub data Model {
  books: List<Book>,
  caps: List<Int>,
  hold_limits: Map<Int, Int> = Map(),
  is_pulling: List<Bool> = [true, true, true],
  requests: List<Request> = [],
}

fn Request.end(edit self, status: Str) {
  self = Request { who: @who, title: @title, pickup: @pickup, status }
}

pub fn Model.open_request(self, who: Int, title: Int) -> Int? {
  @requests.find_where(request => {
    request.who == who
      and request.title == title
      and (request.status == "waiting" or request.book is not none)
  })
}

pub fn Model.last_request(self, who: Int, title: Int) -> Int? {
  @requests.find_last_where(request => request.who == who and request.title == title)
}

pub fn Model.holder(self, book: Int) -> Int? {
  @requests.find_where(request => request.book == book)
}

fn Model.room(self, who: Int) -> Int {
  @caps[who] - @requests.count(request => request.who == who and request.book is not none)
}

pub fn Model.could_have(self, request: Request, book: Int) -> Bool {
  if request.title != @books[book].title or request.status != "waiting" { return false }
  if request.is_frozen { return false }
  if @books[book].is_local and request.pickup != @books[book].home { return false }
  @room(request.who) > 0
}

fn Model.entitled(self, book: Int) -> Int? {
  @holder(book) else @requests.find_where(request => @could_have(request, book))
}

// The request that each earmarked book is for.
pub fn Model.earmarks(self, scanned: Int? = none) -> Map<Int, Int> {
  var marks = Map<Int, Int>()
  for at, request in @requests {
    var choices = List<(Bool, Bool, Bool, Int)>()
    for number, book in @books {
      is_left_over = book.status == "set_aside" and @holder(number) is none
      is_on_shelf = book.status == "shelved" and not book.is_skipped
      is_available = (is_left_over or is_on_shelf) and @is_pulling[book.at - 1]
      if (is_available or scanned == number)
          and not marks.has(number)
          and @could_have(request, number) {
        choices.push((book.at != request.pickup, not book.is_local, not is_left_over, number))
      }
    }

    if choices.min() is some(best) { marks[best.3] = at }
  }

  marks
}

pub fn Model.pull_list(self, branch: Int) -> List<Text> {
  marks = @earmarks()
  var pulls = List<Text>()
  for number, book in @books {
    if book.at != branch { continue }
    if book.status == "set_aside" and @holder(number) is none {
      pulls.push("{number}")
      continue
    }

    at = marks.get(number) else continue
    who = @requests[at].who
    ahead = marks.values().count(other => other < at and @requests[other].who == who)
    if ahead < @room(who) { pulls.push("{number} for hold {at + 1}") }
  }

  pulls
}

// The copies that have been on their way to the branch for that long, each with its trip.
pub fn Model.late_list(self, branch: Int, days: Int) -> List<Text> {
  var late = List<Text>()
  for number, book in @books {
    is_coming = book.status == "in_transit" and book.at == branch
    if is_coming and book.days_since_scan >= days { late.push("{number} {book.trip}") }
  }

  late
}

// Each is a title, its waiting holds and its copies.
pub fn Model.demand(self, branch: Int) -> List<(Int, Int, Int)> {
  var demand = List<(Int, Int, Int)>()
  for title in [2, 1] {
    waiting = @requests.count(request => {
      request.title == title
        and request.pickup == branch
        and request.status == "waiting"
        and not request.is_frozen
    })

    copies = @books.count(book => {
      book.title == title and book.status != "lost" and (book.home == branch or not book.is_local)
    })

    if waiting > 0 { demand.push((title, waiting, copies)) }
  }

  demand.sort_with((a, b) => (a.1 * b.2, a.1) > (b.1 * a.2, b.1))
  demand
}

fn Model.check_in(edit self, book: Int, here: Int) -> Text {
  found = @entitled(book)
  to = if found is some(at) { @requests[at].pickup } else { @books[book].home }
  (name, is_here) = (branch_names[to - 1], to == here)
  @books[book].at = to
  @books[book].days_since_scan = 0
  @books[book].trip = "from {here} to {to}"
  @books[book].is_skipped = false
  @books[book].status = "in_transit"
  at = found else {
    if is_here { @books[book].status = "shelved" }
    return if is_here { "reshelve at {name}" } else { "send to {name}" }
  }

  edit request = @requests[at]
  request.book = book
  if not is_here {
    request.status = "in_transit"
    request.days_ready = 0
    request.days_to_deadline = 0
    return "send to {name} for hold {at + 1}"
  }

  if request.status != "ready" { request.days_to_deadline = 7 }
  request.status = "ready"
  @books[book].status = "set_aside"
  "set_aside at {name} for hold {at + 1}"
}

fn Model.check_out(edit self, book: Int, here: Int, who: Int) -> Text {
  if @books[book].status == "on_loan" { return "409" }
  if @books[book].is_local and here != @books[book].home { return "409" }
  var due = @entitled(book)
  if due is some(first) and @requests[first].who != who and @books[book].status == "shelved" {
    if @earmarks(scanned: book).get(book) is some(at) and @requests[at].who != who { return "409" }
    due = @requests.find_where(request => request.who == who and @could_have(request, book))
  }

  var answer = "200"
  if due is some(at) {
    if @requests[at].who != who { return "409" }
    @requests[at].end("collected")
    answer.add(", hold {at + 1} collected")
  }

  if @open_request(who, @books[book].title) is some(at) {
    @requests[at].end("canceled")
    answer.add(", canceled_hold {at + 1} canceled")
  }

  @books[book].status = "on_loan"
  @books[book].at = here
  @books[book].is_skipped = false
  answer
}

// Takes the step, and returns what the server should answer.
pub fn Model.apply(edit self, step: Step) -> Text {
  match step {
    :place(who, title, pickup) => {
      if @open_request(who, title) is not none { return skipped }
      open = @requests.count(
        other => other.who == who and (other.status == "waiting" or other.book is not none)
      )
      if open >= (@hold_limits.get(who) else 50) { return "409 too_many_holds" }
      @requests.push(Request { who, title, pickup })
      return "hold {@requests.size}"
    }
    :freeze(who, title) | :unfreeze(who, title) => {
      edit request = @requests[@last_request(who, title) else return skipped]
      if request.status != "waiting" { return "409" }
      request.is_frozen = step is :freeze(_, _)
    }
    :move_pickup(who, title, pickup) => {
      edit request = @requests[@last_request(who, title) else return skipped]
      if request.status is not "waiting" | "in_transit" { return "409" }
      if request.book is some(book) {
        if @books[book].is_local and pickup != @books[book].home { return "409" }
        @books[book].at = pickup
      }

      request.pickup = pickup
    }
    :cancel(who, title) => {
      edit request = @requests[@last_request(who, title) else return skipped]
      if request.status is "collected" | "expired" { return "409" }
      request.end("canceled")
      return "204"
    }
    :change_cap(who, cap) => @caps[who] = cap
    :change_hold_limit(who, limit) => @hold_limits[who] = limit
    :change_pulling(branch, is_pulling) => {
      @is_pulling[branch - 1] = is_pulling
      for edit request in @requests {
        if is_pulling and request.status == "ready" and request.pickup == branch {
          request.days_to_deadline = 7 - request.days_ready
        }
      }
    }
    :check_in(book, here) => return @check_in(book, here)
    :check_out(book, here, who) => return @check_out(book, here, who)
    :lose(book) => {
      @books[book].status = "lost"
      @books[book].is_skipped = false
      if @holder(book) is some(at) { @requests[at].end("waiting") }
      return "204"
    }
    :skip(book) => {
      if @books[book].status != "shelved" { return "409" }
      @books[book].is_skipped = true
      return "204"
    }
    :pass_four_days => {
      for edit book in @books {
        book.days_since_scan += 4
        book.is_skipped = false
      }

      for edit request in @requests {
        if request.status != "ready" { continue }
        request.days_to_deadline -= 4
        if @is_pulling[request.pickup - 1] { request.days_ready += 4 }
        if request.days_ready >= 7 { request.end("expired") }
      }
    }
  }

  "200"
}

// A line for each hold, copy and branch, as `driver.saved_rows` should find them.
pub fn Model.rows(self) -> List<Text> {
  holds = @requests.map(request => {
    "{request.status} at {request.pickup}, frozen {request.is_frozen}, copy {request.book else -1}"
      + ", due in {request.days_to_deadline}"
  })

  books = @books.map(book => "{book.status} at {book.at}, skipped {book.is_skipped}")
  holds + books + @is_pulling.map(is_pulling => "pulling {is_pulling}")
}
