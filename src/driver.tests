// Takes the model's steps on the real server, and reads back what that shows.
import json
import server/scenarios { day }
import server/test_db
import ./model { Model, Step, skipped }
import ./scene {
  Person, make_copy, make_patron, make_title, pass, refusal, set_cap, set_pulling, set_terms,
}

// A model, and the people who do to the server what's done to it.
pub data Driver { model: Model, dee: Person, patrons: List<Person> }

// Adds the model's copies and patrons to the library that `with_library` made.
pub fn Driver.new(take start: Model, take dee: Person) -> Driver {
  _ = make_title("Dune")
  for number, book in start.books { make_copy("{number}", book.title, book.home, book.is_local) }
  patrons = List.filled_by(start.caps.size, who => make_patron("patron {who}", start.caps[who]))
  Driver { model: start, dee, patrons }
}

// Takes the step on the server, and returns its answer. The model only says which hold is meant.
pub fn Driver.send(self, step: Step) -> Text {
  reply = match step {
    :place(who, title, pickup) => {
      if @model.open_request(who, title) is not none { return skipped }
      placed = @patrons[who].try_place(title, pickup)
      return if placed.status() == 201 { "hold {placed.int_at("id")}" } else { refusal(placed) }
    }
    :freeze(who, title) | :unfreeze(who, title) => {
      at = @model.last_request(who, title) else return skipped
      body = json.object().put("is_frozen", step is :freeze(_, _)).finish()
      @patrons[who].client.patch("/holds/{at + 1}", body)
    }
    :move_pickup(who, title, pickup) => {
      at = @model.last_request(who, title) else return skipped
      @patrons[who].move_pickup(at + 1, pickup)
    }
    :cancel(who, title) => {
      at = @model.last_request(who, title) else return skipped
      @patrons[who].client.delete("/holds/{at + 1}")
    }
    :change_cap(who, cap) => {
      set_cap(@patrons[who], cap)
      return "200"
    }
    :change_hold_limit(who, limit) => {
      set_terms(@patrons[who], @model.caps[who], limit)
      return "200"
    }
    :check_in(book, here) => return @dee.check_in("{book}", here)
    :check_out(book, here, who) => {
      loan = @dee.check_out("{book}", here, @patrons[who].id)
      var answer = "{loan.status()}"
      for field in ["hold", "canceled_hold"] {
        if not loan.contains("\"{field}\":") { continue }
        answer.add(", {field} {loan.int_at("{field}.id")} {loan.text_at("{field}.status")}")
      }

      return answer
    }
    :lose(book) => @dee.report_loss("{book}")
    :skip(book) => @dee.skip("{book}")
    :change_pulling(branch, is_pulling) => set_pulling(branch, is_pulling)
    :pass_four_days => {
      pass(day * 4)
      return "200"
    }
  }

  "{reply.status()}"
}

// Takes the step in both, and compares their answers.
pub fn Driver.take_step(edit self, step: Step) {
  answer = @send(step)
  expect answer == @model.apply(step)
}

pub fn saved_rows() -> List<Text> {
  holds = test_db.rows("""
    select format('%s at %s, frozen %s, copy %s, due in %s', status, pickup_branch_id,
      is_frozen::text, case when status in ('in_transit', 'ready') then copy_id - 1 else -1 end,
      coalesce(round(extract(epoch from collect_by - now()) / 86400), 0))
    from hold order by id
    """)
  copies = test_db.rows("""
    select format('%s at %s, skipped %s', status, branch_id,
      ((status = 'shelved' and skipped_until > now()) is true)::text)
    from copy order by id
    """)
  branches = test_db.rows("select format('pulling %s', is_pulling::text) from branch order by id")
  (holds + copies + branches).map(row => row[0] else panic("format never gives a null"))
}

// Compares the rows, the list of holds, and the branch's three lists.
pub fn Driver.compare_lists(self, branch: Int) {
  expect saved_rows() == @model.rows()
  holds = @dee.client.get("/holds")
  for at, request in @model.requests { expect holds.text_at("items.{at}.status") == request.status }

  expect @dee.pull_list(branch) == @model.pull_list(branch)

  for days in [0, 3] {
    page = @dee.late_page(branch, "days={days}")
    rows = List.filled_by(page.int_at("items.size"), i => {
      (from, to) = ("items.{i}.sent_from_branch_id", "items.{i}.sent_to_branch_id")
      "{page.text_at("items.{i}.barcode")} from {page.int_at(from)} to {page.int_at(to)}"
    })

    expect rows.sorted() == @model.late_list(branch, days)
  }

  page = @dee.client.get("/branches/{branch}/demand")
  expect @model.demand(branch) == List.filled_by(
    page.int_at("items.size"),
    i => (
      page.int_at("items.{i}.title_id"),
      page.int_at("items.{i}.waiting_holds"),
      page.int_at("items.{i}.copies"),
    ),
  )
}
