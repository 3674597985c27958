// What a campaign's owner has said about when its messages may go out.

const minutes_in_day = 24 * 60

type MinuteOfDay = Int where 0 <= it < minutes_in_day
type UtcOffset = Int where -720 <= it <= 840

// The part of each day in which a campaign may send. The start is inside it, and the end is
// outside. These are in minutes, and the offset is how far the local clock is ahead of UTC.
pub data Hours { start_minute: MinuteOfDay, end_minute: MinuteOfDay, offset_minutes: UtcOffset }
  where start_minute != end_minute

pub data InvalidHours {}

pub InvalidHours is Shown {
  fn text(self) -> Text {
    "sending hours need two different times of day and an offset of -12h to 14h, in whole minutes"
  }
}

// From 08:00 to 20:00 in Lagos is `Hours(8h, 20h, offset: 1h)`. An end that's before the start runs
// over midnight.
pub fn Hours.new(start: Duration, end: Duration, offset: Duration) -> Hours fails InvalidHours {
  claim succeeds
    == (start != end
      and 0m <= start < 24h
      and 0m <= end < 24h
      and -12h <= offset <= 14h
      and every given in [start, end, offset] { given.micros() % 60_000_000 == 0 })
  claim if succeeds {
    1m * result.start_minute == start
      and 1m * result.end_minute == end
      and 1m * result.offset_minutes == offset
  }

  if start == end { fail InvalidHours {} }
  Hours {
    start_minute: MinuteOfDay.of(whole_minutes(start)) else fail InvalidHours {},
    end_minute: MinuteOfDay.of(whole_minutes(end)) else fail InvalidHours {},
    offset_minutes: UtcOffset.of(whole_minutes(offset)) else fail InvalidHours {},
  }
}

fn whole_minutes(duration: Duration) -> Int {
  if duration.round_down(1m) != duration { fail InvalidHours {} }
  duration / 1m
}

pub fn Hours.includes(self, time: Moment) -> Bool {
  // A time is inside the hours just if they've started more recently than they've ended.
  claim result == (@time_since(@start_minute, time) < @time_since(@end_minute, time))

  minute = (time.micros().floor_div(60_000_000) + @offset_minutes).floor_mod(minutes_in_day)
  if @start_minute < @end_minute {
    @start_minute <= minute < @end_minute
  } else {
    minute >= @start_minute or minute < @end_minute
  }
}

// How many microseconds it has been since the local clock last reached this minute.
spec fn Hours.time_since(self, minute: Int, time: Moment) -> Int {
  (time.micros() + (@offset_minutes - minute) * 60_000_000).floor_mod(86_400_000_000)
}

pub data Settings { is_paused: Bool = false, hours: Hours? = none, deadline: Moment? = none }

// Returns how many of the three are set.
pub fn Settings.count(self) -> Int {
  Int(@is_paused) + Int(@hours is not none) + Int(@deadline is not none)
}

pub fn Settings.is_held_at(self, now: Moment) -> Bool {
  @is_paused or (@hours is some(hours) and not hours.includes(now))
}

pub fn Settings.is_expired_at(self, now: Moment) -> Bool {
  @deadline is some(deadline) and now >= deadline
}
