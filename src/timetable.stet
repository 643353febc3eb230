// The sessions, their sets, and the order in which they're held.
part of book

// Sets that are all alike, such as three sets of five at 75%. In an open set she does as many reps
// as she can, and at least `reps`.
pub data Block { sets: Count, reps: Count, is_open: Bool = false, share_of_best: Permille }

// One group's work on one lift, at up to `bars` bars.
pub data Session {
  group: Text,
  week: Count,
  day: Day,
  lift: Text,
  blocks: List<Block>,
  bars: Count,
}

// How many sets each of its members has.
pub fn Session.set_count(self) -> Int { @blocks.sum(block => Int(block.sets)) }

pub fn Book.session(self, id: Int) -> read Session {
  @sessions.get(id) else panic("no session has that id")
}

// Adds a session, or changes the one with this id, and returns its id.
pub fn Book.save_session(edit self, id: Int?, take session: Session) -> Int {
  session_id = id else @new_id()
  if @has_begun(session_id) { fail Refusal.session_begun }
  @sessions[session_id] = session
  session_id
}

pub fn Book.remove_session(edit self, id: Int) {
  if @has_begun(id) { fail Refusal.session_begun }
  @sessions.retain((other, _) => other != id)
}

pub fn Book.has_begun(self, id: Int) -> Bool { @begun.has(id) }

// The ids of the sessions, in the order that they're held.
pub fn Book.timetable(self) -> List<Int> {
  claim is_permutation(result, @sessions.keys())

  // It's the order in which cuts and rises take effect.
  claim every later in 0..result.size {
    every earlier in 0..later {
      @sessions.get(result[earlier]) is some(first)
        and @sessions.get(result[later]) is some(second)
        and is_earlier_session(first.place(result[earlier], 1), second.place(result[later], 1))
    }
  }

  @sessions.keys().sorted_by(id => (@session(id).week, @session(id).day, id))
}

fn Session.place(self, id: Int, set: Int) -> Place {
  claim result.week == @week and result.day == @day and result.session == id and result.set == set

  Place { week: @week, day: @day, session: id, set }
}

// The block that a member's set belongs to, if she has that many. Sets are numbered from 1.
spec fn block_of(blocks: [Block], number: Int) -> Block? {
  claim (result is not none) == (1 <= number <= blocks.sum(block => Int(block.sets)))

  last = blocks.last() else return none
  earlier = blocks[..blocks.size - 1]
  if 1 <= number - earlier.sum(block => Int(block.sets)) <= last.sets {
    last
  } else {
    block_of(earlier, number)
  }
}

// Repeats each block once for each of its sets.
fn one_per_set(blocks: [Block]) -> List<Block> {
  claim result.size == blocks.sum(block => Int(block.sets))
  claim every at, block in result { block_of(blocks, at + 1) == block }

  var all = List<Block>()
  for done, next in blocks {
    invariant all.size == blocks[..done].sum(block => Int(block.sets))
    invariant every at, block in all { block_of(blocks[..done], at + 1) == block }

    all.grow_by(next.sets, next)
  }

  all
}
