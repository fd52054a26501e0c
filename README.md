# Vineyard soil water balance
An HTTP service that keeps a daily account, in whole liters, of the water available to each block of
vines. Stations post rain and evaporation, valves post openings and closings, and shared meters post
volumes. The service divides metered water among the open blocks, reports possible leaks, counts the
days that each block spends in its target range, and lists where moisture probes disagree with it.
The agronomist can calibrate a block against its real soil, but a probe never corrects it. A day runs
from midnight to midnight in mainland Chile, with its clock changes. NOTES.md has the finer rules.

## Running it
    stet build
    export MANAGER_TOKENS=marta:replace-this-manager-token
    export AGRONOMIST_TOKENS=alonso:replace-this-agronomist-token
    export FIELD_TOKENS=fabi:replace-this-field-token
    tmp/main

Each of those is a list of `name:token` pairs with commas between them, and `FIELD_TOKENS` may be left
out. `HOST` (127.0.0.1), `PORT` (8080) and `DATA` (data) say where it listens and keeps its data.
The first start on an earlier build's data upgrades it. That build can't open it afterward, so take a
backup first.

In another shell, lay out one block, water it, and read its account:

    call() { curl -s -X "$2" "127.0.0.1:8080$3" -H "Authorization: Bearer [REDACTED]" ${4:+--json "$4"}; echo; }
    call manager PUT /devices/hill '{"kind":"station"}'
    call manager PUT /devices/pump '{"kind":"meter"}'
    call manager PUT /blocks/north '{"name":"Carmenere","area_m2":10000,"station":"hill","crop_factor":0.5,"first_day":"2027-01-04","opening_percent":45}'
    call manager PUT /devices/v1 '{"kind":"valve","block":"north","meter":"pump","liters_per_hour":6000}'
    call agronomist PUT /blocks/north/soils/2027-01-04 '{"capacity_liters":1000000}'
    call manager PUT /blocks/north/stages/2027-01-04 '{"name":"veraison","target":{"low_percent":30,"high_percent":50}}'
    call manager POST /devices/hill/events '{"type":"evaporation","day":"2027-01-04","mm":6.4}'
    call manager POST /devices/v1/events '{"type":"opened","at":"2027-01-04T06:00:00-03:00"}'
    call manager POST /devices/v1/events '{"type":"closed","at":"2027-01-04T08:00:00-03:00"}'
    call manager POST /devices/pump/events '{"type":"volume","from":"2027-01-04T06:00:00-03:00","to":"2027-01-04T08:00:00-03:00","liters":12000}'
    call field GET '/blocks/north/account?from=2027-01-04&to=2027-01-04'

The day opens with 450,000 liters, gains 12,000, uses 32,000 and closes in range with 430,000.

## Calibrating a block
Thirsty vines drink less. The agronomist says below what share of the soil's capacity that begins:

    call agronomist PUT /blocks/north/soils/2027-01-04 '{"capacity_liters":1000000,"stress_below_percent":60}'
    call field GET '/blocks/north/account?from=2027-01-04&to=2027-01-04'

Once it's watered, the block holds 462,000 liters, which is under its *mark* of 600,000. So of their
`demand_liters` of 32,000 the vines use 32,000 × 462,000 ÷ 600,000 = 24,640, and the day closes with
437,360. That restates every day of this soil size. To leave past days alone, put a new one from a
later day.

The agronomist can also say how full the soil really was when a day ended:

    call agronomist PUT /blocks/north/measurements/2027-01-04 '{"percent":35.5,"note":"auger, row 9"}'
    call field GET '/blocks/north/account?from=2027-01-04&to=2027-01-04'

The day now shows `measured_percent` 35.5, has `correction_liters` of −82,360 and closes with 355,000,
which the next day opens with. A late event changes the correction, and not the closing. Each day and
each total balances as opening + rain + irrigation + correction − use − drainage = closing. A measured
day is judged against its target by its measured percent, and not by that closing, which is rounded up.

After a day without evaporation or metering, the level is wrong until the missing events come or
somebody measures it. The complete days in between have `is_doubtful`, and are still judged. The
account and `/targets` count them as `doubtful_days`, which shows the blocks that need measuring.

## Allowing for drippers that run over their rating
Drippers never give exactly their rated flow. If a volume also covers time when every valve was closed,
as a daily reading does, what's over the rating shows as a possible leak. On the 5th, they give 8% more:

    call manager POST /devices/v1/events '{"type":"opened","at":"2027-01-05T06:00:00-03:00"}'
    call manager POST /devices/v1/events '{"type":"closed","at":"2027-01-05T08:00:00-03:00"}'
    call manager POST /devices/pump/events '{"type":"volume","from":"2027-01-05T00:00:00-03:00","to":"2027-01-06T00:00:00-03:00","liters":12960}'
    call field GET '/leaks?from=2027-01-05&to=2027-01-05'

The block gets 12,000 liters, and 960 are a possible leak. The manager can give the meter an allowance:

    call manager PUT /devices/pump '{"kind":"meter","leak_allowance_liters":1000}'
    call field GET '/leaks?from=2027-01-05&to=2027-01-05'

Now the block gets all 12,960, and there's no leak. That restates all of the meter's history. A possible
leak over the allowance is still reported in full, and so is any volume during which no valve was open.
A `PUT` of the meter that leaves the field out sets it back to 0.

**An allowance can hide a real leak of that size,** in every volume during which a valve was open, and
the blocks are credited with water that they never got. It's for each volume and not each day, so a
meter that reports more often needs a smaller one.

## When a valve is left open
A valve stays as it last said. So if its closing is lost, its block is given its neighbors' water and
any leak. `/leaks` therefore has `valves_left_open`, which lists by id the valves that were open for
the whole of any day of the period before today, as in
`{"valve":"v1","meter":"pump","days":2,"first_day":"2027-01-05"}`. That changes no figure or standing.

Go and look at such a valve. If it's really closed, find its last opening in `/devices/:id/events`, and
have the manager post a `closed` event for when that watering ended. The accounts and leaks are then
restated. **Shorter spells aren't listed,** even one that runs through a night, so a closing that's
lost between two daily waterings raises no warning.

## Routes
Every route but `GET /healthz` needs a bearer token. The manager, the agronomist and field staff may
all use every `GET`. One marked * takes `?from=DAY&to=DAY`, and otherwise covers the last 30 days.

| Read | To get |
|-|-|
| `GET /blocks/:id/account` * | Each day's opening, rain, irrigation, correction, demand, use, drainage, closing and standing, and their total |
| `GET /targets` * | Each block's days in range, too dry and too wet, and how many are doubtful |
| `GET /meters/:id/flow` * | Where a meter's water went on each day |
| `GET /leaks` * | Every meter's possible leaks, and the valves that were left open |
| `GET /disagreements` * | The days on which a probe and the model disagree, with their reviews |
| `GET /probes/:id/reviews` * | A probe's past reviews |
| `GET /blocks`, `GET /blocks/:id`, `GET /devices` | The layout, and a block's soil sizes, stages and measurements |
| `GET /devices/:id/events?day=DAY` | What a device reported |

| Write | Who | Body, where `?` marks what's optional |
|-|-|-|
| `PUT /blocks/:id` | Manager | `name`, `area_m2`, `station`, `crop_factor`, `first_day`, `opening_percent?` (100) |
| `PUT`, `DELETE /blocks/:id/stages/:from` | Manager | `name`, `crop_factor?`, `target?` with `low_percent` and `high_percent` |
| `PUT /devices/:id` | Manager | `kind`: `station`, `meter` with `leak_allowance_liters?` (0, and at most 1,000,000), `probe` with `block`, or `valve` with `block`, `meter` and its rated `liters_per_hour` |
| `POST`, `DELETE /devices/:id/key` | Manager | None. The reply's `key` is the device's bearer token, and is shown once |
| `POST /devices/:id/events` | That device, or the manager | An event |
| `POST /devices/:id/withdrawals` | Manager | The wrong event to take back |
| `PUT`, `DELETE /blocks/:id/soils/:from` | Agronomist | `capacity_liters`, `probe_tolerance_percent?` (10), `stress_below_percent?` (0) |
| `PUT`, `DELETE /blocks/:id/measurements/:day` | Agronomist | `percent`, from 0 to 100 to one place, and `note?`. The day must be over, and not before the block's first |
| `PUT /probes/:id/reviews/:day` | Agronomist | `verdict`: `probe_is_wrong`, `model_is_wrong` or `inconclusive`, and `note?` |

| Device | Event's `type` | Other fields |
|-|-|-|
| Station | `rain` | `at`, and the `mm` since its last report, to three places. At midnight, it counts on the day that has just ended |
| Station | `evaporation` | `day`, and that day's reference evaporation in `mm` |
| Valve | `opened`, `closed` | `at` |
| Meter | `volume` | `from`, `to`, and the whole `liters` between them |
| Probe | `moisture` | `at`, and `percent`, to one place: 0 at wilting point and 100 at field capacity |

Events may come late and in any order. A new one gets 201, and an exact repeat gets 200. One that
contradicts another, or meters the same time again, gets 409.

A station's figure that can't be weather gets 400, whoever sends it: an evaporation over 30 mm, one
report of over 500 mm of rain, or an evaporation that's sent more than 10 minutes before its day ends.
Such reports that an earlier build stored still count, until the manager withdraws them.

A valve's opening and closing with the same `at` don't contradict each other. Both are taken, and they
leave the valve as it was just before, whichever came first. Each is listed, counted toward the day's
1,500, repeated and withdrawn by itself.

A block's day is *unmetered* if any one of its valves was open for over 10 minutes of it, in all, at
times that no volume of that valve's meter covers. Like a day without evaporation, it's `incomplete`,
and no probe is compared on it. The account lists such days in `days_without_metering` and
`days_without_evaporation`, from the block's first day to the end of the period, leaving out today.
`/targets` counts them. No water is guessed and later days are still judged, so heed those lists.

## Limits to know of
- `/disagreements` gets 400 if the vineyard's number of probes times the period's days, up to today, is
  over 750,000. The reply says how many days may be asked for. With 8,000 probes, that's 93.
- Leaks are judged by the valves' rated flows. A wrong rating can raise a false leak or hide a real one.
- A new allowance has all of its meter's water divided again, and reports are slower until that's saved.
  On a large vineyard, set one meter's at a time, about 15 seconds apart.
- While years of a very busy meter are divided again, reports may be slow or get 504, but events don't
  wait. A meter that reports each minute over 100 open valves takes 20 to 25 seconds for each year.
- A block on a shared meter must begin no later than its first watering. Its valve's earlier events
  are refused, so that water would go to the other open blocks, or show as a leak.
- A meter must report all the time that a valve is open, even when nothing flows. A volume of 0
  liters covers its time like any other.
- The manager must withdraw an estimate of evaporation before the station's figure is taken.
- A device may report 1,500 events a day. After that even a valve's closing is refused.

These raise no warning:
- A burst pipe isn't listed if a valve was open throughout its volume, and the open blocks get it all.
- A silent meter isn't reported while its valves are closed, and a day with no rain report counts as dry.
- A device whose clock has gone back to 2000 still gets 201, but its events are in no current report.
- One second of overlap gets a whole volume refused, and if the valves were closed, no report shows the gap.

## What's proved, and what's tested
A meter's volumes are divided among blocks and leaks in batches, one for each date. A batch's division
is usually saved about 10 seconds after a change. Until then it's *pending*, and is redone at each read.
Writes wait while it's saved, so a long volume over busy valves is gone through a day at a time.
Unmetered days are saved in much the same way, and those that aren't yet are worked out at each read.

**Proved,** for every call that returns:
- A block's account has each day from the block's first. It opens with its share of that day's soil,
  and each later day opens with what the last one closed with. Each day uses the soil size, stage,
  weather and measurement that are stored for it.
- Each day's account, and each period's total, balances to the liter. A day closes between empty and
  the soil's capacity. Water drains only if the soil is full before any correction.
- At or above the mark the vines use their demand, and below it demand × water held ÷ mark, rounded
  down. If that's more than is there, they use what's there.
- A measured day closes at its measured share of that day's capacity, rounded up, whatever events are
  stored. No other day has a correction. Given the same inputs for earlier days, the bucket gives those
  days the same figures, whatever is measured later.
- A complete day is doubtful exactly when an earlier day of the block isn't complete, with no
  measurement on either or between them. No other day is.
- A complete day with a target is too dry, in range or too wet exactly as it's under, within or over
  that target. That goes by its measured percent if it has one, and otherwise by its closing. A day
  that isn't complete is never judged. That a day with no target isn't judged is only tested.
- An unmetered day isn't complete. An account lists exactly the unmetered days from the block's first
  to the period's last, apart from today, whatever order the events came in.
- Every metered liter is counted once. Each volume is in a batch, and a batch's division has exactly
  its volumes' liters, even after a late event, a withdrawal or a correction.
- A block is shown water on a day only if one of its valves was open that day, while a volume ran on
  that valve's meter. A possible leak is shown on a day only if a volume ran at some moment of it
  while all of the meter's valves were closed.
- When a volume is divided, all of it is a leak if no valve was open during it, whatever the allowance.
  Any other possible leak is kept in full if it's over the allowance, and otherwise goes to the blocks.
- A new allowance has all of its meter's water divided again.
- `/leaks` lists each valve that was open for the whole of a day of the period before today, with the
  first such day, and no other valve.
- Accounts, meters' reports and `/leaks` show exactly the saved water for each day, wherever the period
  begins. That's proved while the meters concerned have no pending batch dated from 32 days before that
  day to the day after. A meter's report that covers all of its volumes adds up to them, pending or not.
- No device is removed or changes its kind.
- `/targets` and `/disagreements` work out each meter's water once, however many blocks share it.

**Where those proofs stop:**
- They don't show that every leak is reported, or that a block gets its right share. The rule on leaks
  and allowances is proved for dividing one volume, and takes the possible leak's size as given. That
  the saved divisions and the reports keep that answer is only tested, and so is that a volume that's
  gone through a day at a time gets the same shares and leak.
- They go by a valve's stored openings and closings, apart from those that share a moment. That both
  of such a pair are taken, and set aside, is only tested.
- They're about working out figures from what's stored. Storing a request as it was sent, choosing the
  period, handing a day's figures on to be judged or totaled, totaling a meter's report and writing
  JSON are only tested.
- They start from an empty store, and take the store library's word for what its tables do. They
  don't cover rows that an earlier build saved, or a change in Chile's clocks after a batch or an
  unmetered day is saved.

**Checked at run time,** at every save: who may change what; that only the manager takes back an
event; that each report of rain is dated on the day that ran until it, and a day's rain is the sum
of its reports; that a valve has no event before its block's first day, and none stored twice; that a saved division adds
up; and that a new volume doesn't overlap its neighbors. It's proved that this last check keeps all
of a meter's volumes apart, and the proofs above rely on it. They also rely on a check, at each
call, that Chile is less than a day behind UTC.

**Only tested:**
- The size of each block's share, of a leak when valves were open part of the time, and of each day's
  part of a leak, and that those are redone after a late event or a correction. Each day's amounts
  while a batch is pending.
- That a meter's own allowance is the one that's used, that one of 0 gives each block what it got before,
  and that the figures don't depend on when it was set.
- That a valid event is accepted, that the order of arrival makes no difference, the quotas, the limits
  on a station's figures, and the limit on `/disagreements`.
- How many days a valve was left open, and that list's order and meters.
- That no step of a job holds up writes for long.
- Chile's days, which day midnight's rain belongs to, the counts of days in range and in doubt, the
  last complete day, probes and reviews.
- Which measurements are accepted, and that one changes no rain, irrigation, leak or other block,
  and so none of an earlier day's inputs.
- That an earlier build's data opens with no marks, measurements or allowances, and gets its midnight
  rain moved and its unmetered days found, and that its false weather still counts. test/upgrade.py
  tries that on small stores, but doesn't crash the server partway through.
- That a device's key is never saved or logged, reads nothing, tells nothing of another device's
  events, and saves nothing once it's revoked, even in a request that's under way.
- That events survive crashes, and count once after retries. The simulation tries each of its faults
  singly, but not every combination.

Accounts, standings, doubt, leaks and disagreements are compared with a plain hour-by-hour model, on
generated events, soils, stages, measurements and allowances, and unmetered days with a count of minutes.
test/season.py runs a season through the built server, and test/estate.py runs three years of 200
blocks. slow/estate.sh, which is run by hand, has 2,000. test/measured.py gives one block a
measurement of every day since 2000, and test/allowance.py sets an allowance over as many days. test/probes.py
has the most probes. slow/busy_meter.py times a station's posts beside 4.5 million valve reports, and
slow/disagreements.py reads 744,000 disagreements. Those two are also run by hand.

The access test reports three cases as not tested, because it tries every kind of body on one device,
which keeps its kind. Two scenes try each type of event and each kind of device as each caller.
