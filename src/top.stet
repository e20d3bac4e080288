// Reads the store for the TOP command.
//
// The store is in order of hour and then of prefix, and there may be no memory for a table of all
// the groups. So this merges the hours: a cursor in each one moves through its groups in address
// order, and a group is complete, and can be ranked, once every cursor has passed it. That reads
// each total at most once, whatever is counted in the meantime.
import tasks
import ./hour { Hour }
import ./ledger { BlockPage, Slot, Total }
import ./prefix { Length, Prefix }
import ./priority { Lane }
import ./ranking { Contest, Group, Measure, Places, Ranking }
import ./store { Store }

// What the operator asked.
pub data Question {
  places: Places,
  measure: Measure,
  first: Hour,
  last: Hour,
  block: Prefix,
  length: Length,
  left_out: List<Prefix>,
}

// Answers a question, and waits for its turn in `lane` before each page.
pub data Reader { question: Question, lane: Lane }

pub data Canceled {}

pub type Positive = Size where it > 0

// Tests make these small. With more hours than `max_cursors`, each cursor has several, which is
// slower if they have few groups in common.
pub data Sizes { page_size: Positive = 512, max_cursors: Positive = 16_384 }

// `group` is the lowest that's still to be read in the hours from `first` to `last`. No two cursors
// share an hour, so the ones that are at the same group sort by time.
data Cursor { group: Prefix, first: Hour, last: Hour }
Cursor is Ordered

fn Reader.read_page(self, start: Slot, block: Prefix, limit: Size) -> BlockPage {
  if not @lane.wait_for_turn() { fail Canceled {} }
  page = Store.block_rows_from(start, block, limit)

  // The store is proved not to, but a claim isn't known on this side of a port.
  if page.next is some(slot) and slot < start { panic("the store never goes backward") }
  page
}

// A cursor for just one hour, which is the first from `start` on with flows in the block.
fn Reader.cursor_from(self, start: Int) -> Cursor? {
  claim if succeeds and result is some(cursor) { cursor.group.is_group(@question.length) }

  var hour = start
  while hour <= @question.last {
    slot =
      try @read_page(Slot { hour: Hour(hour), prefix: @question.block }, @question.block, 0).next
    if slot.hour == hour and @question.block.contains(slot.prefix) {
      return Cursor {
        group: slot.prefix.group(@question.length),
        first: slot.hour,
        last: slot.hour,
      }
    }

    hour = max(slot.hour, hour + 1)
  }

  none
}

// How many of the hours had flows in the block.
pub fn Reader.count_hours(self) -> Size {
  var count = 0, start: Int = @question.first
  while @cursor_from(start) is some(cursor) {
    count += 1
    start = cursor.last + 1
  }

  count
}

// Shares the hours among `count` cursors. The last takes any that are new since they were counted.
fn Reader.place_cursors(self, count: Size, hours_each: Positive) -> List<Cursor> {
  claim if succeeds {
    every cursor in result { cursor.group.is_group(@question.length) }
  }

  var cursors = List<Cursor>(), placed = 0, start: Int = @question.first
  cursors.reserve(count)
  while @cursor_from(start) is some(next) {
    if placed % hours_each == 0 and cursors.size < count {
      cursors.push(next)
    } else if edit cursors.last() is some(cursor) {
      cursor = Cursor { group: min(cursor.group, next.group), first: cursor.first, last: next.last }
    }

    placed += 1
    start = next.last + 1
  }

  cursors
}

// Returns the group's traffic in that hour, if it had flows, and the slot that comes after it.
fn Reader.read_hour(self, group: Prefix, hour: Hour, page_size: Positive) -> (Total?, Slot?) {
  claim if succeeds and result.1 is some(slot) and slot.hour == hour {
    group <= slot.prefix and not slot.prefix.lies_in(group)
  }

  var sum: Total? = none, start = Slot { hour, prefix: group }
  while start.hour == hour and group.contains(start.prefix) {
    page = @read_page(start, group, page_size)
    for row in page.rows {
      if @question.left_out.any(block => block.contains(row.slot.prefix)) { continue }
      sum = row.total.plus(sum else Total {})
    }

    start = page.next else return (sum, none)
  }

  (sum, start)
}

// Adds the cursor's hours to the group that it's at, and moves it to its next group if it has one.
fn Reader.advance(self, cursor: Cursor, edit group: Group?, page_size: Positive) -> Cursor? {
  proved require cursor.group.is_group(@question.length)
  claim if succeeds and result is some(moved) {
    cursor.group < moved.group and moved.group.is_group(@question.length)
  }

  claim group == old group or group?.prefix == cursor.group

  var next: Prefix? = none, hour: Int = cursor.first
  while hour <= cursor.last {
    (sum, after) = @read_hour(cursor.group, Hour(hour), page_size)
    if sum is some(traffic) {
      group = ranking.add_hour(group, cursor.group, Hour(hour), traffic, @question.measure)
    }

    slot = after else break
    if slot.hour == hour and @question.block.contains(slot.prefix) {
      proof prefix.groups_are_in_order(cursor.group, slot.prefix, @question.length)
      found = slot.prefix.group(@question.length)
      next = min(found, next else found)
    }

    hour = max(slot.hour, hour + 1)
  }

  Cursor { ..cursor, group: try next }
}

const steps_per_turn = 128

// `read_page` lets other tasks run only once this one has had a whole millisecond. If a dozen
// rankings each took that long, the routers' socket would overflow between its turns. So a merge
// ends its turn after about a tenth of that.
fn end_turn_early() { _ = tasks.sleep(0s) }

fn Reader.merge(self, take placed: List<Cursor>, page_size: Positive) -> Ranking {
  proved require every cursor in placed { cursor.group.is_group(@question.length) }
  claim if succeeds { result.adds_up() }

  // No group is ranked twice, or in parts, whatever is counted between two pages.
  claim before Contest.enter(contest, group) {
    every earlier in contest.entered { earlier.prefix < group.prefix }
  }

  var cursors = Heap.of(placed, (a, b) => a < b)
  var contest = Contest.new(@question.places), group: Group? = none, steps = 0
  while cursors.pop((a, b) => a < b) is some(cursor) {
    invariant is_heap(cursors.items(), (a, b) => a < b)
    invariant every each in cursors.items() { each.group.is_group(@question.length) }
    invariant every each in cursors.items() {
      every done in contest.entered { done.prefix < each.group }
    }

    invariant if group is some(partial) {
      cursors.size > 0 and partial.prefix == cursors.items()[0].group
    }

    if @advance(cursor, edit group, page_size) is some(moved) {
      cursors.push(moved, (a, b) => a < b)
    }

    proof heap_root_is_minimum(cursors.items(), (a, b) => a < b)
    if cursors.peek()?.group != cursor.group and group.take() is some(whole) {
      contest.enter(whole)
    }

    steps += 1
    if steps % steps_per_turn == 0 { end_turn_early() }
  }

  contest.finish()
}

// `hours` is what `count_hours` returned.
pub fn Reader.rank(self, hours: Size, sizes: Sizes = Sizes {}) -> Ranking {
  claim if succeeds { result.adds_up() }

  hours_each = max(hours.ceil_div(sizes.max_cursors), 1)
  loop {
    first_read = max(@question.first, Store.cutoff().first_kept)
    found = @merge(@place_cursors(hours.ceil_div(hours_each), hours_each), sizes.page_size)

    // Otherwise the groups that were read first have hours that the others lack.
    if not Store.cutoff().has_emptied(first_read) { return found }
  }
}

// About how many bytes `rank` holds. The two sizes were measured.
pub fn Question.memory_needed(self, hours: Size) -> Size {
  (group_size, cursor_size) = (104, 48)
  @places * group_size + min(hours, Sizes {}.max_cursors) * cursor_size
}
