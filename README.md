# Analyzer trace uploads

An HTTP service that certifies a calibration gas mix from its analyzer trace. It stores a
certificate only if every component held within 0.2% for three minutes, on target and without a gap,
and it corrects the fill pressure to 15°C. Each account is a lab, which sees only its own
certificates. Anyone who can reach the server may sign up.

## Running it

    stet build
    tmp/main

It listens on `HOST` (127.0.0.1) and `PORT` (8080), and keeps its data in the folder `DATA` (data).
Sign up, and then upload a trace. **`pressure_bar` is absolute pressure,** not gauge pressure.

    TOKEN=$(curl -s 127.0.0.1:8080/join --json '{"name": "acme", "password": "a long password"}' |
      python3 -c 'import json, sys; print(json.load(sys.stdin)["token"])')

    printf 'time,CO2,O2\n0,1.2,20\n60,4.995,21\n120,5.005,21\n180,5,21.01\n240,5,21.03\n' > run.csv
    curl 127.0.0.1:8080/certificates -H "Authorization: Bearer $TOKEN" -F trace=@run.csv \
      -F pressure_bar=200 -F temperature_c=25 -F 'target={"CO2": 5, "O2": 21}'

    curl 127.0.0.1:8080/certificates -H "Authorization: Bearer $TOKEN"

| Route | What it does |
|-|-|
| `POST /join`, `/login`, `/logout` | Signs a lab up, in or out. The first two return a token |
| `POST /certificates` | Takes the form above, and returns 201 with the certificate |
| `GET /certificates?limit=50&from=…` | Lists certificates, newest first. Pass a page's `next` as `from` |
| `GET /certificates/:id` | Returns a certificate |
| `GET /certificates/:id/trace` | Downloads its original trace |

**A trace** is CSV. Its header is `time` (or `timestamp`) and then each component's name. Times are
all seconds, with up to 6 decimals, or all RFC 3339. Readings are mole percent, with up to 8
decimals. It may have 16 components and 100,000 readings, and the whole form may be 32 MiB. The
`target` gives mole percent for the same components.

**A certificate** has the fill, `pressure_bar_at_15c`, and the `window` that was certified, which is
the longest settled stretch, and the latest of equally long ones. There, each component's `value` is
its mean, and its `highest` and `lowest` readings differ by at most 0.2% of that.

**A reading is off target** if any component differs from its target by more than 10% of that
target. A component whose target is 0 isn't compared. Such a reading is never part of a `window` or
a `longest_stretch`, which keeps purge and span gas out. The 10% only tells the sample from other
gas, and the certified value is still the measured mean. **Another gas within 10% of the target
can't be told from the sample, and has to be cut from the trace.**

**A gap** is more than 60 seconds between two consecutive readings. No stretch spans one. It isn't a
flaw in the file, so a window before or after it is certified as usual.

| Refusal | `error` | It also has |
|-|-|-|
| 422 | `not_settled` | `longest_stretch` and `drifting_component` |
| 422 | `off_target`, if the readings only settled away from the target | Those two, and the `settled_stretch` that would have been certified if the target were ignored |
| 422 | `time_not_increasing`, or another flaw in the file, such as `bad_level` | The first offending `line`, counting from 1 |
| 422 | `too_close_to_call` | Advice to send a shorter trace (see NOTES.md) |
| 400 | `bad_request` | The `field`, if one is missing or out of range |

## What's proved
- A trace that's judged settled has a window of at least three minutes. The window's values are the
  means and extremes of its readings, and each spread is at most 0.2% of its value. It has no gap and no
  off-target reading. The search only proposes the window, so the 0.2%, the gaps and the target are
  checked on every call.
- A refusal's `longest_stretch` is just as true, and is under three minutes. Its `settled_stretch`
  held for at least three minutes without a gap.
- No new certificate has a window that's off the target stated on it. That's checked on every call
  too.
- A certificate's corrected pressure is its fill's pressure times 288.15 over its temperature in
  kelvin, to the nearest millionth of a bar.
- A trace's timestamps increase strictly. A reading that isn't later than the last is refused, with
  its line.
- A stored certificate is only read for the lab that owns it. That trusts sign-in.

## What's only tested, or checked at run time
- Reading the file and the form, numbering the lines, passing those values on to the certificate,
  and writing the replies are tested.
- That the search finds the longest stretch, and so never misses a settled one, is tested against
  trying every stretch. So are the choice between `off_target` and `not_settled`, and which
  component is named as drifting.
- That a refused upload stores nothing is tested. So is that a certificate and its trace survive
  crashes, power losses and a bad disk, and aren't issued twice. A power loss during an upload can
  leave a stray copy of the trace on disk, which no route can reach.
- That no certificate is changed, removed or saved for another lab is checked at every change.
- test/largest.py sends the largest traces to the built server, and slow/worst_case.py the hardest.
