// Warning a subscriber that has fallen behind, and cutting it off.
part of subscription

// A subscriber is warned once its backlog is over `warn`, and cut off once it's over `max`.
pub data BacklogLimits { warn: Size, max: Size } where warn <= max

pub type Verdict =
  | tolerated
  | undecided  // There's more of the backlog to count, so ask again at once.
  | warned(backlog: Size)
  | cut_off(backlog: Size)
  | already_over

spec fn Subscription.is_behind_by_over(self, limit: Size) -> Bool {
  not @is_warming_up() and @backlog > limit
}

// Judges a subscriber whose socket is full, by as much of its backlog as has been counted.
pub fn Subscription.judge_stall(edit self, limits: BacklogLimits, now: MonotonicTime) -> Verdict {
  claim @due_end <= old @due_end + max_scan

  // However slowly a warm-up is read, nothing comes of it.
  claim if @is_warming_up() {
    identical(self, old self) and result is :tolerated | :already_over
  }

  claim (@standing is :cut_off) == (old @standing is :cut_off or @is_behind_by_over(limits.max))
  claim if @is_behind_by_over(limits.warn) { @standing is :slow | :cut_off }

  // It's warned once, with its backlog, and only if that's over the mark. That's the only way to
  // stop keeping up, so nobody is cut off without a warning.
  claim if old @standing is :keeping_up and @is_behind_by_over(limits.warn) {
    @unannounced_warning == @backlog
  } else {
    @unannounced_warning == old @unannounced_warning
      and (@standing is :keeping_up) == (old @standing is :keeping_up)
  }

  // It's only let off once every message that's overdue has been counted.
  claim if result is :tolerated and not @is_warming_up() {
    not @is_owed_before(@pace.reading, from: @due_end)
  }

  claim if result is :undecided { @due_end > old @due_end }

  // The connection goes by the verdict, and gives up on a subscriber after the last two.
  claim match result {
    :tolerated | :undecided => @standing is not :cut_off
      and (@standing == old @standing
        or (old @standing is :catching_up and @is_behind_by_over(limits.warn)))
    :warned(backlog) => old @standing is :keeping_up and @standing is :slow and backlog == @backlog
    :cut_off(backlog) =>
      old @standing is not :cut_off and backlog == @backlog and backlog > limits.max
    :already_over => old @standing is :cut_off
  }

  claim @next == old @next and @sequence == old @sequence and @is_numbered_like(old self)
  claim @has_news_of(old self)
  claim @pace.reading_at(now) == (old @pace).reading_at(now) and @pace.runs_like(old @pace, now)
  claim if @pace.is_held { old @pace.is_held }

  if @standing is :cut_off { return :already_over }
  if @is_warming_up() { return :tolerated }
  @run_clock(now)
  is_counted = @find_due()
  is_first_offense = @standing is :keeping_up and @backlog > limits.warn
  if is_first_offense { @unannounced_warning = @backlog }
  if @backlog > limits.warn { @standing = :slow }
  if @backlog > limits.max {
    @standing = :cut_off
    return :cut_off(@backlog)
  }

  if is_first_offense { :warned(@backlog) } else if is_counted { :tolerated } else { :undecided }
}
