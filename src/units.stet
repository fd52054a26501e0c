// The values that requests and stored rows are made of, and their ranges.
import json { Json }
import time

const id_letters = ascii_set("abcdefghijklmnopqrstuvwxyz0123456789-_")

// The vineyard chooses its own ids, such as "carmenere-3".
pub type Id = Text
  where 1 <= it.size <= 64 and it.bytes.all(letter => id_letters.has(letter)),
    "must be 1 to 64 lower-case letters, digits, dashes or underscores"

pub type Name = Text where 1 <= it.size <= 200
pub type Note = Text where it.size <= 4_000

// A date in the vineyard's own time zone.
pub type Day = time.Date where 2000 <= it.year <= 2199, "must be in the years 2000 to 2199"

const first_time = Moment.from_seconds(946_695_600)  // The first Day begins.

// When an event happened. This turns away a device whose clock has gone back to 1970.
pub type Time = Moment where it >= first_time, "must be in the year 2000 or later"

pub type SquareMeters = Int where 1 <= it <= 100_000_000
pub type Percent = Int where 0 <= it <= 100

pub type Thousandths = Decimal(3)

// How much the vines use for each millimeter of the station's evaporation.
pub type CropFactor = Thousandths where 0 <= it <= 2

// A station's figure, as it may be stored. src/events.stet has the limits on a new one.
pub type Millimeters = Thousandths where 0 <= it <= 2_000

// A day's rain. It can be over 2,000 only where src/upgrade.stet has moved a report to it.
pub type DailyRain = Thousandths where 0 <= it <= 4_000

pub type Liters = Int where 0 <= it

// The liters that a block's soil can hold for its vines, from wilting point to field capacity.
pub type Capacity = Int where 1 <= it <= 1_000_000_000_000

// How full the soil should be at the end of a day, as a share of its capacity.
pub data Target is Json { low_percent: Percent, high_percent: Percent }
  where low_percent <= high_percent, "low_percent can't be above high_percent"

pub type LitersPerHour = Int where 1 <= it <= 1_000_000
pub type MeteredLiters = Int where 0 <= it <= 10_000_000_000

// The largest possible leak in one volume that's put down to drippers running over their rating.
pub type Allowance = Int where 0 <= it <= 1_000_000

pub type Tenths = Decimal(1)

// How full a probe finds the soil, in percent: 0 at wilting point and 100 at field capacity. Soil
// that hasn't drained yet is over 100, and soil can dry out past wilting point.
pub type Moisture = Tenths where -100 <= it <= 300

// How full the agronomist found the soil, in percent of its capacity.
pub type Fullness = Tenths where 0 <= it <= 100
