# Vineyard soil water balance
This HTTP service keeps a daily account, in whole liters, of the water available to each block of
vines. It's for a vineyard in Chile that keeps its vines a little thirsty on purpose. Stations post
rain and evaporation, valves post openings and closings, and shared meters post volumes. The service
divides the metered water among the open blocks, and reports possible leaks.

The manager lays out the vineyard and sets each block's target range, and field staff read how many
days it spent there. The agronomist sets soil sizes, and reviews the days on which a moisture probe
disagrees with the account. A probe never corrects the account. A day runs from midnight to midnight
in mainland Chile, and NOTES.md has the finer rules.

## Running it
    stet build
    export MANAGER_TOKENS=marta:replace-this-manager-token
    export AGRONOMIST_TOKENS=alonso:replace-this-agronomist-token
    export FIELD_TOKENS=fabi:replace-this-field-token
    tmp/main

Each of those is a list of `name:token` pairs with commas between them, and `FIELD_TOKENS` may be left
out. `HOST` (127.0.0.1), `PORT` (8080) and `DATA` (data) say where it listens and keeps its data.
Back up an earlier build's data before you start on it, since that build may not open it afterward.

In another shell, lay out one block, water it, and read its account:

    call() { curl -s -X "$2" "127.0.0.1:8080$3" -H "Authorization: Bearer [REDACTED]" ${4:+--json "$4"}; echo; }
    call manager PUT /devices/hill '{"kind":"station"}'
    call manager PUT /devices/pump '{"kind":"meter"}'
    call manager PUT /blocks/north '{"name":"Carmenere","area_m2":10000,"station":"hill","crop_factor":0.5,"first_day":"2027-01-04","opening_percent":45}'
    call manager PUT /devices/v1 '{"kind":"valve","block":"north","meter":"pump","liters_per_hour":6000}'
    call agronomist PUT /blocks/north/soils/2027-01-04 '{"capacity_liters":1000000}'
    call manager PUT /blocks/north/stages/2027-01-04 '{"name":"veraison","target":{"low_percent":30,"high_percent":50}}'
    call manager POST /devices/hill/events '{"type":"evaporation","day":"2027-01-04","mm":6.4}'
    call manager POST /devices/v1/events '{"type":"opened","at":"2027-01-04T06:00:00-03:00"}'
    call manager POST /devices/v1/events '{"type":"closed","at":"2027-01-04T08:00:00-03:00"}'
    call manager POST /devices/pump/events '{"type":"volume","from":"2027-01-04T06:00:00-03:00","to":"2027-01-04T08:00:00-03:00","liters":12000}'
    call field GET '/blocks/north/account?from=2027-01-04&to=2027-01-04'

The day opens with 450,000 liters, gains 12,000, uses 32,000 and closes in range with 430,000.

### Calibrating a block
Thirsty vines drink less, and the agronomist says below what share of the soil's capacity that begins:

    call agronomist PUT /blocks/north/soils/2027-01-04 '{"capacity_liters":1000000,"stress_below_percent":60}'
    call field GET '/blocks/north/account?from=2027-01-04&to=2027-01-04'

Once it's watered, the block holds 462,000 liters, which is under its *mark* of 600,000. So the vines
use 32,000 × 462,000 ÷ 600,000 = 24,640 liters of their demand, and the day closes with 437,360. To
leave past days alone, put a new soil size from a later day.

The agronomist can also say how full the soil really was when a day ended:

    call agronomist PUT /blocks/north/measurements/2027-01-04 '{"percent":35.5,"note":"auger, row 9"}'
    call field GET '/blocks/north/account?from=2027-01-04&to=2027-01-04'

The day now has a correction of −82,360 liters, and closes with 355,000. A measured day closes at its
share of the capacity, rounded up, and is judged against its target by the measured percent.

### Allowing for drippers that run over their rating
If a volume also covers time when every valve was closed, what's over the valves' rated flow shows as
a possible leak. Here the block gets 12,000 liters and 960 are a leak, until the manager gives the
meter an allowance. Then the block gets all 12,960.

    call manager POST /devices/v1/events '{"type":"opened","at":"2027-01-05T06:00:00-03:00"}'
    call manager POST /devices/v1/events '{"type":"closed","at":"2027-01-05T08:00:00-03:00"}'
    call manager POST /devices/pump/events '{"type":"volume","from":"2027-01-05T00:00:00-03:00","to":"2027-01-06T00:00:00-03:00","liters":12960}'
    call field GET '/leaks?from=2027-01-05&to=2027-01-05'
    call manager PUT /devices/pump '{"kind":"meter","leak_allowance_liters":1000}'
    call field GET '/leaks?from=2027-01-05&to=2027-01-05'

An allowance applies to each volume in the meter's whole history, so a meter that reports more often
needs a smaller one. A larger leak is still reported in full, and so is any volume during which no
valve was open. **An allowance can hide a real leak of that size** in each of the other volumes.

## Events
| Device | Event's `type` | Other fields |
|-|-|-|
| Station | `rain` | `at`, and the `mm` since its last report, to three places. At midnight, it counts on the day that has just ended |
| Station | `evaporation` | `day`, and that day's reference evaporation in `mm` |
| Valve | `opened`, `closed` | `at` |
| Meter | `volume` | `from`, `to`, and the whole `liters` between them |
| Probe | `moisture` | `at`, and `percent`, to one place: 0 at wilting point and 100 at field capacity |

Events may come late and in any order. A new one gets 201, and an exact repeat gets 200. One that
contradicts another, or meters the same time again, gets 409. The manager can withdraw a wrong one.

A station's figure gets 400, whoever sends it, if it's an evaporation over 30 mm, one report of over
500 mm of rain, or an evaporation that's sent more than 10 minutes before its day ends. Such reports
that an earlier build stored still count, until they're withdrawn.

A valve's opening and closing at the same moment are both taken, and leave the valve as it was just
before. Each is listed, counted, repeated and withdrawn by itself.

### When events are missing
A block's day is *unmetered* if any one of its valves was open for over 10 minutes of it, in all, at
times that no volume of that valve's meter covers. A day is *incomplete* until it's over, and also if
it's unmetered or has no evaporation. Such a day isn't judged, and no water is guessed for it. The
account lists the gaps in `days_without_metering` and `days_without_evaporation`, back to the block's
first day and leaving out today, and `/targets` counts them. Later days are still judged, but they're
marked `is_doubtful` until the missing events come or the agronomist measures the soil.

A valve stays as it last said, so if its closing is lost, its block is given its neighbors' water and
any leak. `/leaks` therefore lists in `valves_left_open`, by id, each valve that was open for a whole
day of the period before today, with its meter, the number of such days and the first. That changes no
figure or standing. Go and look at such a valve, and if it's really closed, have the manager post a
`closed` event for when that watering ended. **Shorter spells aren't listed,** so a closing that's lost
between two daily waterings raises no warning.

## Routes
Every route but `GET /healthz` needs a bearer token. The manager, the agronomist and field staff may
all use every `GET`. One marked * takes `?from=DAY&to=DAY`, and otherwise covers the last 30 days.

| Read | To get |
|-|-|
| `GET /blocks/:id/account` * | Each day's opening, rain, irrigation, correction, demand, use, drainage, closing and standing, and their total |
| `GET /targets` * | Each block's days in range, too dry and too wet, and how many are doubtful |
| `GET /meters/:id/flow` * | Where a meter's water went on each day |
| `GET /leaks` * | Every meter's possible leaks, and the valves that were left open |
| `GET /disagreements` * | The days on which a probe and the model disagree, with their reviews |
| `GET /probes/:id/reviews` * | A probe's past reviews |
| `GET /blocks`, `GET /blocks/:id`, `GET /devices` | The layout, and a block's soil sizes, stages and measurements |
| `GET /devices/:id/events?day=DAY` | What a device reported |

| Write | Who | Body, where `?` marks what's optional |
|-|-|-|
| `PUT /blocks/:id` | Manager | `name`, `area_m2`, `station`, `crop_factor`, `first_day`, `opening_percent?` (100) |
| `PUT`, `DELETE /blocks/:id/stages/:from` | Manager | `name`, `crop_factor?`, `target?` with `low_percent` and `high_percent` |
| `PUT /devices/:id` | Manager | `kind`: `station`, `meter` with `leak_allowance_liters?` (0, and at most 1,000,000), `probe` with `block`, or `valve` with `block`, `meter` and its rated `liters_per_hour` |
| `POST`, `DELETE /devices/:id/key` | Manager | None. The reply's `key` is the device's bearer token, and is shown once |
| `POST /devices/:id/events` | That device, or the manager | An event, as above |
| `POST /devices/:id/withdrawals` | Manager | The wrong event to take back |
| `PUT`, `DELETE /blocks/:id/soils/:from` | Agronomist | `capacity_liters`, `probe_tolerance_percent?` (10), `stress_below_percent?` (0) |
| `PUT`, `DELETE /blocks/:id/measurements/:day` | Agronomist | `percent`, from 0 to 100 to one place, and `note?`. The day must be over, and not before the block's first |
| `PUT /probes/:id/reviews/:day` | Agronomist | `verdict`: `probe_is_wrong`, `model_is_wrong` or `inconclusive`, and `note?` |

## Limits to know of
- A block on a shared meter must begin no later than its first watering. Its valve's earlier events
  are refused, so that water would go to the other open blocks, or show as a leak.
- A meter must report all the time that a valve is open, even when nothing flows. A volume of 0
  liters covers its time like any other.
- The manager must withdraw an estimate of evaporation before the station's figure is taken.
- A device may report 1,500 events a day. After that even a valve's closing is refused.
- `/disagreements` gets 400 if the vineyard's number of probes times the period's days, up to today, is
  over 750,000. The reply says how many days may be asked for.
- A new allowance has all of its meter's water divided again, and reports are slower until that's saved.
  On a large vineyard, set one meter's at a time, about 15 seconds apart.
- While years of a very busy meter are divided again, reports may be slow or get 504, but events don't
  wait. A meter that reports each minute over 100 open valves takes 20 to 25 seconds for each year.

These raise no warning:
- A wrong rating of a valve's flow can raise a false leak or hide a real one.
- A burst pipe isn't listed if a valve was open throughout its volume, and the open blocks get it all.
- A silent meter isn't reported while its valves are closed, and a day with no rain report counts as dry.
- A device whose clock has gone back to 2000 still gets 201, but its events are in no current report.
- One second of overlap gets a whole volume refused, and if the valves were closed, no report shows the gap.

## What's proved, and what's only tested
What's proved holds for every input, whenever the service gives an answer. What's tested has only
been tried on examples and generated cases. This is how sure you can be of SPEC.md's three rules.

**Each block's account balances. This is proved.** On every day and in every total, opening + rain +
irrigation + correction − use − drainage = closing, to the liter. Each day opens with what the last one
closed with, and closes between empty and full.

**Metered water is allocated exactly once. This is proved for the total, and the shares are tested.**
Every stored liter goes to one block or to a leak, even after a late event, a withdrawal or a
correction, and a meter's report that covers all of its volumes adds up to them. That no time is metered
twice is checked at every save, and that check is proved to be enough. How much each block gets is only
tested.

**Flow while every valve is closed is a possible leak, and goes to no block. This is partly proved.**
A block is shown water on a day only if one of its valves was open that day while its meter ran. A leak
is shown on a day only if the meter ran at some moment of it with every valve closed. When one volume is
divided, all of it is a leak if no valve was open. Any other possible leak is kept in full if it's over
the allowance, and otherwise goes to the blocks. The size of that leak, and that every leak reaches the
reports, are only tested.

### Also proved
- An account has each day from the block's first, and opens with its share of that day's soil. Each day
  uses its stored soil size, stage, weather and measurement.
- The vines use their demand, or their share of it below the mark, and never more than is there. Water
  drains only from a soil that's full before any correction.
- A measured day closes at its measurement, and no other day is corrected. Given the same inputs,
  earlier days have the same figures, whatever is measured later.
- A complete day with a target is too dry, in range or too wet exactly as it's under, within or over it.
  No incomplete day is judged.
- Every unmetered day is incomplete, and an account lists just those before today.
- A complete day is doubtful exactly when an incomplete one came before it, with no measurement since.
- `/leaks` lists just the valves that were left open, each with its first whole day.
- A new allowance has all of its meter's water divided again.
- No device is removed or changes its kind.
- `/targets` and `/disagreements` work out each meter's water once, however many blocks share it.

### Where the proofs stop
- The service saves where a volume's water went, usually about 10 seconds after a change. It's proved
  that accounts, meters' reports and `/leaks` show exactly the saved liters for a day, wherever the period
  begins. While any of a meter's water from 32 days before that day to the day after is still unsaved,
  that day's amounts are only tested.
- The rule on leaks and allowances is proved for dividing one volume. That the saved figures keep that
  answer is only tested, also for a long volume that's divided a day at a time.
- The proofs leave out a valve's opening and closing at one moment. That both are taken, and leave the
  valve as it was, is only tested.
- They're about working out figures from what's stored. Storing a request as it was sent, choosing the
  period, handing a day's figures on to be judged or totaled, totaling a meter's report and writing JSON
  are only tested.
- They start from an empty store, and trust the store's library. They don't cover what an earlier build
  saved, or a change in Chile's clocks after a day's water or metering is saved. They rely on a check,
  at each call, that Chile is less than a day behind UTC.

### Checked at every save
A change is refused if its caller may not make it, or if anyone but the manager takes back an event.
It's also refused if it would misdate or miscount rain, give a valve an event before its block's first
day or store one twice, or save shares that don't add up to their volumes.

### Only tested
- The size of each share and of each day's part of a leak, and that they're redone after a late event or
  a correction, are only tested. So is that each meter's own allowance is used, whenever it was set.
- So are the rules on which events and measurements are taken, the quotas and limits, and that the order
  of arrival makes no difference.
- So are Chile's days, midnight's rain, probes and reviews, the counts of days, the last complete day,
  that a day with no target isn't judged, and the order and meters of the valves left open.
- Tests show that a measurement changes no rain, irrigation, leak or other block, and so none of an
  earlier day's inputs, and that saving a busy meter's water doesn't hold up events for long.
- They show that a device's key is never saved or logged, reads nothing, tells nothing of another
  device's events, and saves nothing once it's revoked.
- They show that events survive crashes and count once after retries, trying each fault singly.
- They open small stores from earlier builds, but don't crash the server partway through an upgrade.

`stet prove --thorough` checks the proofs, and `stet test --thorough --scripts` runs the tests. Those
compare the accounts, leaks and disagreements with a plain hour-by-hour model, and run years of events
through the built server. The largest loads are in slow/, and are run by hand. The access test reports
three cases as not tested because a device keeps its kind, and two other tests cover them.
