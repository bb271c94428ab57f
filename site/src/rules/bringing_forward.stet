// Now, which offers a card ahead of its time, or gets it past a swamped team.
part of drill

// Whether it's an inject that's counting down or held back. Untrue news is never offered, so that
// can't be brought forward.
pub fn Drill.can_bring_forward(self, id: Id) -> Bool {
  claim if result {
    @script.injects.any(it => it.id == id and @facts.allow(it.needs))
  }

  // Any true inject that's counting down or kept off the desk can be, if its id is its own.
  claim every inject in @script.injects {
    is_own_id = @script.injects.all(it => it.id != id or it == inject)
      and not @script.consequences.any(it => it.id == id)
    if inject.id == id and is_own_id and @facts.allow(inject.needs) {
      result == if @tray.has(inject) { not @offered().has(inject) } else { @timers.has(id) }
    }
  }

  if @script.consequences.any(it => it.id == id) { return false }
  if @tray.first_where(it => it.id == id) is some(inject) { return @standing(inject) is :held_back }
  @timers.has(id) and @script.inject(id) is some(inject) and @facts.allow(inject.needs)
}

// Offers the card at once, however busy the team is or gets.
pub fn Drill.bring_forward(edit self, id: Id) -> Bool {
  claim result == (old self).can_bring_forward(id)
  claim if result {
    @brought_forward.has(id) and @offered().any(it => it.id == id)
  } else {
    identical(self, old self)
  }

  // It changes no fact, no clue and no other countdown, and offers no other card.
  claim identical(@facts, old @facts) and identical(@responses, old @responses) and @now == old @now
  claim every other: Id {
    if other != id {
      @timers.get(other) == (old @timers).get(other)
        and @times_used(other) == (old self).times_used(other)
    }
  }

  claim every it in @script.injects {
    if it.id != id { @offered().has(it) == (old self).offered().has(it) }
  }

  // A held card keeps its place. Any other goes last, and its countdown is over.
  spec was_held = (old @tray).any(it => it.id == id)
  claim if was_held { @tray == old @tray }
  claim if result and not was_held {
    @tray.last() is some(last)
      and last.id == id
      and @tray == old @tray + [last]
      and not @timers.has(id)
  }

  // A new card counts once toward its limit, and one that was held or put off doesn't count again.
  spec is_new = not was_held and (old @timers).get(id)?.is_put_off == false
  claim if result {
    @times_used(id) == (old self).times_used(id) + if is_new { 1 } else { 0 }
  }

  if not @can_bring_forward(id) { return false }
  if not @tray.any(it => it.id == id) {
    @come_due(copy (@script.inject(id) else panic("Only an inject can be brought forward.")))
  }

  @brought_forward.add(id)
  @record(:brought_forward(@card(id)))
  true
}

// All that ends a card's being brought forward, apart from putting it away, is its turning untrue.
spec fn Drill.is_forward_or_untrue(self, id: Id) -> Bool {
  @brought_forward.has(id)
    or any it in @script.injects { it.id == id and not @facts.allow(it.needs) }
}
