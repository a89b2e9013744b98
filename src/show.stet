// A show, as it's saved.
import time
import ./lineup { Lineup }

// A form shows the message that follows each `where`.
pub type ShowName = Text
  where not it.is_blank() and it.char_count() <= 60, "Enter a name of up to 60 characters."

pub type Venue = Text where it.char_count() <= 100, "Keep the venue to 100 characters."

pub data ShowDetails { name: ShowName, venue: Venue, first_day: time.Date, last_day: time.Date }

pub data Show { details: ShowDetails, lineup: Lineup = Lineup() }

// The server doesn't know where a show is held, so its last day lasts until it has ended in every
// time zone, which is at noon UTC on the day after.
pub fn ShowDetails.is_over(self, now: Moment) -> Bool { now >= @last_day.start_of_day() + 36h }

// No other show can get this id.
pub const sample_show_id = "sample"
