// Keeps the gap between starts, and from the last gun. The order has two times for that gun:
// - `last_gun` is the time that its start had. Every waiting start is the gap after that.
// - `gap_from` is when it really went, by the latest step of the clock or stall that the lookout
//   noticed. Every countdown that's running is the gap after that too. A postponed start needn't
//   be, since a step may yet be undone, and a start can't be moved back.
part of order

// A wider gap delays the starts that it has to. A narrower one moves none.
pub fn Order.set_gap(edit self, gap: Seconds, now: Time) {
  claim @gap == gap
  claim gives_notice(old @waiting, @waiting, now)

  times_before = @waiting.map(start => start.time)
  space_out(edit @waiting, @last_gun, @gap_from, gap, now)
  turns.end_if_moved(edit @waiting, times_before)
  @gap = gap
}

// Records when the last gun really went. If the next start is too close to that, it postpones every
// start, as a missed gun does.
pub fn Order.count_gap_from(edit self, gun: Time) {
  spec waited = old @waiting
  spec is_too_close = any start in waited {
    start.stage is not :postponed and start.time - gun < (old @gap)
  }

  claim @gap_from == gun and @waiting.size == waited.size
  claim every i in 0..waited.size {
    identical(
      @waiting[i],
      if is_too_close { Start { ..waited[i], stage: :postponed } } else { waited[i] },
    )
  }

  if @start_too_close_to(gun) is not none {
    for edit start in @waiting { start.stage = :postponed }
  }

  @gap_from = gun
}

// The next start, if it's counting down to a time that's less than the gap after this gun.
pub fn Order.start_too_close_to(self, gun: Time) -> Name? {
  next = try @waiting.first()
  if next.stage is not :postponed and next.time - gun < @gap { next.name } else { none }
}

// The remedy for a wrong clock, which is only used on an empty order. A gun that's ahead of the
// clock has fired all the same, so it can't have been later than now.
fn correct_for_fast_clock(edit last_gun: Time?, edit gap_from: Time?, now: Time) {
  end_of_second = now + 1  // The lookout rounds `gap_from` up, so that's as late as it can be.
  last_gun = last_gun.map(gun => min(gun, now))
  gap_from = gap_from.map(gun => Time(min(gun, end_of_second)))
}

// The earliest time that the last gun leaves for the first of these starts.
fn first_free_time(starts: [Start], last_gun: Time?, gap_from: Time?, gap: Seconds) -> Int {
  var earliest = 0
  if last_gun is some(gun) { earliest = gun + gap }
  is_running = starts.first()?.stage is not some(:postponed)
  if is_running and gap_from is some(gun) { earliest = max(earliest, gun + gap) }
  earliest
}

// Delays each start that's too close to the one ahead of it, and postpones each that's behind a
// postponed one. Every change to a start's time is followed by this.
fn space_out(edit starts: List<Start>, last_gun: Time?, gap_from: Time?, gap: Seconds, now: Time) {
  claim starts.size == old starts.size
  claim every i in 0..starts.size {
    identical(starts[i], Start { ..old starts[i], time: starts[i].time, stage: starts[i].stage })
      and follows(starts[i], old starts[i])
      and keeps_signals(starts[i], old starts[i])
      and (old starts[i].stage is not :postponed or starts[i].stage is :postponed)
  }

  claim every i in 0..starts.size {
    identical(starts[i], old starts[i]) or starts[i].stage is :scheduled | :postponed
  }

  claim every i in 0..starts.size {
    starts[i].time == old starts[i].time or has_room(starts[i], now)
  }

  claim if every start in old starts { start.stage is not :postponed } {
    every start in starts { start.stage is not :postponed }
  }

  // It leaves alone the starts that are ahead of the first one that it has to change.
  spec settled = range_list(0, old starts.size)
      .find_where(at => is_out_of_place(old starts, at, last_gun, gap_from, gap))
    else old starts.size
  claim every i in 0..settled { identical(starts[i], old starts[i]) }

  claim every j in 0..starts.size {
    every i in 0..j {
      starts[i].stage is not :postponed or starts[j].stage is :postponed
    }
  }

  claim if last_gun is some(gun) {
    every start in starts { start.time - gun >= gap }
  }

  claim if gap_from is some(gun) {
    every start in starts { start.stage is :postponed or start.time - gun >= gap }
  }

  claim every j in 0..starts.size {
    every i in 0..j { starts[j].time - starts[i].time >= gap }
  }

  var earliest = first_free_time(starts, last_gun, gap_from, gap)
  for at in 0..starts.size {
    invariant every i in 0..at { starts[i].time + gap <= earliest }
    invariant every i in 0..settled { identical(starts[i], old starts[i]) }
    invariant earliest
      == if at > 0 {
        starts[at - 1].time + gap
      } else {
        first_free_time(old starts, last_gun, gap_from, gap)
      }

    if at > 0 and starts[at - 1].stage is :postponed { starts[at].stage = :postponed }
    if starts[at].time < earliest { starts[at].move_to(earliest, now) }
    earliest = starts[at].time + gap
  }
}
