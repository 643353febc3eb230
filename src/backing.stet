// The proof that every rise rests on a set that she lifted.
part of book

// One of her records in this session suggests a best of this weight.
spec fn Book.has_shown(self, id: Int, member: Int, grams: Int) -> Bool {
  any record: Record {
    @has_record(id, record) and record.turn.set.member == member and rises.suggests(record, grams)
  }
}

// A rise at this place could have this estimate.
spec fn Book.backs(self, member: Int, lift: Text, place: Place, estimate: Grams) -> Bool {
  @sessions.get(place.session) is some(session)
    and session.lift == lift
    and place == session.place(place.session, whole_session)
    and @has_shown(place.session, member, estimate)
}

spec fn Book.has_rise(
  self,
  member: Int,
  lift: Text,
  place: Place,
  by: Rise,
  estimate: Grams,
) -> Bool {
  @best(member, lift) is some(best) and best.has_effect(place, :rise(by, estimate))
}

// Each rise's estimate is from one of her own records, in that session of that lift.
spec fn Book.backs_its_rises(self) -> Bool {
  every member: Int, lift: Text, place: Place, by: Rise, estimate: Grams {
    if @has_rise(member, lift, place, by, estimate) { @backs(member, lift, place, estimate) }
  }
}

// The same, apart from the rise that she may have in this session.
spec fn Book.backs_other_rises(self, id: Int, her: Int) -> Bool {
  every member: Int, lift: Text, place: Place, by: Rise, estimate: Grams {
    if @has_rise(member, lift, place, by, estimate) {
      @backs(member, lift, place, estimate)
        or (member == her
          and @sessions.get(id) is some(session)
          and session.lift == lift
          and place == session.place(id, whole_session))
    }
  }
}

// Saving her as `member` would give her no new rise.
spec fn Book.already_has_rises_of(self, id: Int, member: Member) -> Bool {
  every lift: Text, place: Place, by: Rise, estimate: Grams {
    if member.bests.get(lift) is some(best) and best.has_effect(place, :rise(by, estimate)) {
      @has_rise(id, lift, place, by, estimate)
    }
  }
}

proof fn still_shown(before: Book, after: Book) {
  require every id: Int, record: Record {
    if before.has_record(id, record) { after.has_record(id, record) }
  }

  claim every id: Int, member: Int, grams: Int {
    if before.has_shown(id, member, grams) { after.has_shown(id, member, grams) }
  }
}

proof fn other_rises_stay_backed(before: Book, after: Book, id: Int, her: Int) {
  require identical(after, Book { ..before, begun: after.begun })
  require every other: Int, record: Record {
    if before.has_record(other, record) and (other != id or record.turn.set.member != her) {
      after.has_record(other, record)
    }
  }

  claim if before.backs_its_rises() { after.backs_other_rises(id, her) }
}

// The harm: her working best is never more than the coach entered, or than she has shown in an
// earlier session of that lift.
pub proof fn nobody_rises_past_what_she_has_shown(
  book: Book,
  member: Int,
  lift: Text,
  best: Best,
  place: Place,
) {
  require book.backs_its_rises(), book.best(member, lift) == best
  claim best.working_weight(place) <= best.weight or any earlier: Place, estimate: Grams {
    is_earlier_session(earlier, place)
      and book.backs(member, lift, earlier, estimate)
      and best.working_weight(place) <= estimate
  }

  prove every its in best.adjustments {
    if its.effect is :rise(by, some(estimate)) {
      book.has_rise(member, lift, its.place, by, estimate)
        and book.backs(member, lift, its.place, estimate)
    }
  }
}
