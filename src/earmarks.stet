// Which available copy is meant for which waiting hold. These functions only decide, and touch no
// table.
import sql { Row }
import server/row_ids { Id }
import ./access { Branches, Copies }
import ./queue { Candidate }

// A copy that a hold may earmark, as `shelves.available_copies` finds them. A local-only one's
// branch is its home.
pub data AvailableCopy is Row { id: Id<Copies>, branch_id: Id<Branches>, is_local_only: Bool }

// ## Earmarking a title's copies

spec fn is_eligible(hold: Candidate, item: AvailableCopy) -> Bool {
  not hold.is_frozen
    and hold.assigned < hold.cap
    and (not item.is_local_only or item.branch_id == hold.pickup_branch_id)
}

// A hold prefers the copy with the lower rank.
spec fn rank(hold: Candidate, item: AvailableCopy) -> Int {
  if item.branch_id != hold.pickup_branch_id { 3 } else if item.is_local_only { 1 } else { 2 }
}

spec fn is_as_good(hold: Candidate, copies: [AvailableCopy], at: Int, other: Int) -> Bool {
  copies.get(at) is some(a)
    and copies.get(other) is some(b)
    and (rank(hold, a) < rank(hold, b) or (rank(hold, a) == rank(hold, b) and at <= other))
}

// Whether no hold before `place` has earmarked the copy.
spec fn is_unmarked(chosen: [Size?], place: Int, at: Int) -> Bool {
  every earlier in 0..chosen.size {
    if earlier < place and chosen[earlier] is some(taken) { taken != at }
  }
}

// Takes a title's waiting holds in order of id, and its available copies in the order that settles
// ties. For each hold, returns the position of the copy that it earmarks, if any.
pub fn choose(line: [Candidate], copies: [AvailableCopy]) -> List<Size?> {
  claim result.size == line.size

  // A hold only earmarks a copy that it's eligible for, and no copy is earmarked twice.
  claim every place in 0..line.size {
    if result[place] is some(at) {
      at < copies.size and is_eligible(line[place], copies[at]) and is_unmarked(result, place, at)
    }
  }

  // If a hold could have a copy that no earlier hold has earmarked, it has that one or a better.
  claim every place in 0..line.size {
    every other in 0..copies.size {
      if is_eligible(line[place], copies[other]) and is_unmarked(result, place, other) {
        result[place] is some(at) and is_as_good(line[place], copies, at, other)
      }
    }
  }

  var chosen = List<Size?>(), shelf = Shelf.new(copies)
  for next, hold in line {
    invariant every at in 0..copies.size { shelf.is_taken[at] == not is_unmarked(chosen, next, at) }
    invariant every place in 0..next {
      every other in 0..copies.size {
        if is_eligible(line[place], copies[other]) and is_unmarked(chosen, place, other) {
          chosen[place] is some(at) and is_as_good(line[place], copies, at, other)
        }
      }
    }

    chosen.push(shelf.take_best(hold))
  }

  chosen
}

type Wish = local_only_at(Id<Branches>) | any_at(Id<Branches>) | able_to_travel

fn AvailableCopy.meets(self, wish: Wish) -> Bool {
  match wish {
    :local_only_at(branch_id) => @branch_id == branch_id and @is_local_only
    :any_at(branch_id) => @branch_id == branch_id
    :able_to_travel => not @is_local_only
  }
}

// `searched` is how far each wish has been looked for, so that a title's cost doesn't multiply its
// copies by its holds.
type Shelf { copies: [AvailableCopy], is_taken: List<Bool>, searched: Map<Wish, Size> }
  claim @is_taken.size == @copies.size

  // A search that goes on from there misses no copy.
  claim every wish, end in @searched {
    every at in 0..@copies.size {
      if at < end and @copies[at].meets(wish) { @is_taken[at] }
    }
  }

fn Shelf.new(copies: [AvailableCopy]) -> Shelf {
  Shelf { copies, is_taken: List.filled(copies.size, false), searched: Map() }
}

fn Shelf.take_best(edit self, hold: Candidate) -> Size? {
  claim @copies == old @copies
  claim every at in 0..@copies.size { @is_taken[at] == ((old @is_taken)[at] or result == some(at)) }
  claim if result is some(at) {
    at < @copies.size and is_eligible(hold, @copies[at]) and not (old @is_taken)[at]
  }

  claim every other in 0..@copies.size {
    if is_eligible(hold, @copies[other]) and not (old @is_taken)[other] {
      result is some(at) and is_as_good(hold, @copies, at, other)
    }
  }

  if hold.is_frozen or hold.assigned >= hold.cap { return none }
  @take_first(:local_only_at(hold.pickup_branch_id))
    else @take_first(:any_at(hold.pickup_branch_id))
    else @take_first(:able_to_travel)
}

fn Shelf.take_first(edit self, wish: Wish) -> Size? {
  claim @copies == old @copies
  claim every at in 0..@copies.size { @is_taken[at] == ((old @is_taken)[at] or result == some(at)) }
  claim if result is some(at) {
    at < @copies.size and @copies[at].meets(wish) and not (old @is_taken)[at]
  }

  claim every other in 0..@copies.size {
    if @copies[other].meets(wish) and not (old @is_taken)[other] {
      result is some(at) and at <= other
    }
  }

  start = @searched.get(wish) else 0
  for at in start..@copies.size {
    if not @is_taken[at] and @copies[at].meets(wish) {
      @is_taken[at] = true
      @searched[wish] = at
      return at
    }
  }

  @searched[wish] = @copies.size
  none
}
