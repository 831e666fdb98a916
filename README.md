# Analyzer trace uploads

An HTTP service that certifies a calibration gas mix from its analyzer trace. It stores a
certificate only if every component held within 0.2% for three minutes, on target and without a gap,
and it corrects the fill pressure to 15°C. A certificate may name its cylinder, and stands until it's
replaced or voided. Each account is a lab, which sees only its own certificates. A lab needs the
operator's join code to sign up.

## Running it

    stet build
    export JOIN_CODE=$(python3 -c 'import secrets; print(secrets.token_urlsafe())')
    tmp/main &

It listens on `HOST` (127.0.0.1) and `PORT` (8080), and keeps its data in the folder `DATA` (data).

Give `JOIN_CODE` to the labs that may join. It must be 16 to 200 printable ASCII characters, without
spaces, or the server doesn't start. Make it random, since guesses aren't limited. If it's unset or
empty, sign-up is closed. Only joining needs it, so changing it leaves accounts and tokens working.

**A lab that has an account is trusted with its whole quota, so give the server memory for it.**
`STET_MEMORY` sets the limit, of which stored data may use three quarters. Every certificate stays
in memory, and takes about 2 KB, or up to 13 KB with long names and a long reason for voiding it. So
a lab's 500,000 take from 1 to 6.5 GB. The largest upload takes 100 MB while it's under way, and each
lab may have four. If memory runs short, any lab's upload or void can get 500 or 507, and is safe to
send again.

Sign up with the code, and then upload a trace. **`pressure_bar` is absolute pressure,** not gauge
pressure.

    TOKEN=$(curl -s 127.0.0.1:8080/join -H "X-Join-Code: $JOIN_CODE" \
      --json '{"name": "acme", "password": "a long password"}' |
      python3 -c 'import json, sys; print(json.load(sys.stdin)["token"])')

    printf 'time,CO2,O2\n0,1.2,20\n60,4.995,21\n120,5.005,21\n180,5,21.01\n240,5,21.03\n' > run.csv
    curl 127.0.0.1:8080/certificates -H "Authorization: Bearer $TOKEN" -F trace=@run.csv \
      -F pressure_bar=200 -F temperature_c=25 -F 'target={"CO2": 5, "O2": 21}' -F cylinder=AB-123

    curl 127.0.0.1:8080/certificates -H "Authorization: Bearer $TOKEN"

When the cylinder is refilled, name its certificate in `replaces`. That one becomes superseded. This
upload also asks for its values to three significant digits, and gets 5.07 and 21.

    valid_id() {
      curl -s 127.0.0.1:8080/cylinders/AB-123 -H "Authorization: Bearer $TOKEN" |
        python3 -c 'import json, sys; print(json.load(sys.stdin)["id"])'
    }

    printf 'time,CO2,O2\n0,5.068,21\n60,5.067,21\n120,5.069,21\n180,5.068,21\n' > refill.csv
    curl 127.0.0.1:8080/certificates -H "Authorization: Bearer $TOKEN" -F trace=@refill.csv \
      -F pressure_bar=200 -F temperature_c=22 -F 'target={"CO2": 5, "O2": 21}' -F cylinder=AB-123 \
      -F replaces=$(valid_id) -F digits=3

If a certificate shouldn't be relied on, void it. The cylinder then has none that's valid.

    curl 127.0.0.1:8080/certificates/$(valid_id)/void -H "Authorization: Bearer $TOKEN" \
      --json '{"reason": "valve leaked"}'

    curl '127.0.0.1:8080/certificates?cylinder=AB-123' -H "Authorization: Bearer $TOKEN"

| Route | What it does |
|-|-|
| `POST /join`, `/login`, `/logout` | Signs a lab up, in or out. The first two return a token |
| `POST /certificates` | Takes the form above, in which `cylinder`, `replaces` and `digits` are optional, and returns 201 with the certificate, or 200 for a repeat |
| `GET /certificates?limit=50&from=…` | Lists certificates, newest first. Pass a page's `next` as `from`. Add `cylinder`, `status` or both to list only what matches. Every page but the last is full |
| `GET /certificates/:id` | Returns a certificate |
| `GET /certificates/:id/trace` | Downloads its original trace |
| `POST /certificates/:id/void` | Voids a certificate for a `reason` of 1 to 500 characters, and returns it |
| `GET /cylinders/:serial` | Returns the cylinder's valid certificate, or 404 `no_valid_certificate` |

**A trace** is CSV. Its header is `time` (or `timestamp`) and then each component's name. Times are
all seconds, with up to 6 decimals, or all RFC 3339. Readings are mole percent, with up to 8
decimals. It may have 16 components and 100,000 readings, and the whole form may be 32 MiB. The
`target` gives mole percent for the same components.

**A certificate** has the fill, `pressure_bar_at_15c`, and the `window` that was certified, which is
the longest settled stretch, and the latest of equally long ones. There, each component's `value` is
its mean, rounded if the upload had `digits`, and its `highest` and `lowest` readings differ by at
most 0.2% of that `value`.

**A mix may add up to at most 101%,** which allows 1% for the analyzer's error. If the window's values
add up to more, before any rounding to `digits`, the upload is refused, and no other window is tried.
Rounded values may add up to more, as 50.5 and 50.5 do when they're stated as 51 and 51.

**`digits`** is one digit from 2 to 8, once it's trimmed. Each `value` is then rounded to that many
significant digits: to the nearest, with a half going up. It's still written with 8 decimals, as in
5.07000000. Nothing else is rounded, and readings are judged as they were read, so a `value` may lie
outside `lowest` and `highest`. A certificate's `digits` is the number that was asked for, or null.
To get other digits on a cylinder's certificate, send the upload again with `replaces`. That also
goes back to digits that it had before, unless the last certificate with those was voided.

**Too few digits are refused** if rounding a value down would leave its readings more than 0.2% of it
apart. Readings of 5.03498 and 5.04502 can be certified as 5.04, but not as 5.0. Ask for more digits.
Eight are always enough.

**A serial** is 1 to 40 ASCII letters, digits and hyphens, once it's trimmed. Small letters count,
and are shown, as capitals. Each lab's serials are its own.

**A certificate's `status`** is `valid`, `superseded` or `void`. It also has `cylinder`, `replaces`,
`superseded_by`, `void_reason` and `voided_at`, each null where it doesn't apply. Certificates from
before there were serials are valid, with no cylinder. Whatever its status, a certificate still
lists, and its trace downloads.

**A cylinder has at most one valid certificate.** Once an upload's form, file, readings, total and
digits have passed, the first of these that applies decides. Each 409 has the id in question as
`certificate`.
1. It's a repeat, with the same cylinder and `digits`, or none on both. If it repeats several
   certificates, the newest counts.
   - If that certificate is superseded, and `replaces` names a valid one that the upload would repeat
     but for `digits`: it counts as a new upload, and gets 201 as in step 6.
   - If it's otherwise superseded, or is void: 409 `not_valid`.
   - If `replaces` is absent, is that certificate's id, or is the id that it replaced: 200.
   - Otherwise 409 `already_certified`. So if you forgot `replaces`, void the old certificate.
2. The lab has no certificate with the id in `replaces`: 404.
3. That certificate isn't valid: 409 `not_valid`.
4. That certificate has a cylinder, and the upload has another or none: 409 `other_cylinder`. So to
   correct a mistyped serial, void its certificate and upload again.
5. The cylinder has a valid certificate that `replaces` doesn't name: 409 `already_certified`.
6. Otherwise 201, and what it replaces is superseded in the same step.

**Voiding can't be undone,** and brings no earlier certificate back. A superseded certificate can be
voided too, and keeps its `superseded_by`. Voiding again keeps the first reason and time. It works
when the lab is at its quota, and frees none of it.

**A reading is off target** if any component differs from its target by more than 10% of that
target. A component whose target is 0 isn't compared. Such a reading is never part of a `window` or
a `longest_stretch`, which keeps purge and span gas out. The 10% only tells the sample from other
gas, and the certified value is still the measured mean. **Another gas within 10% of the target
can't be told from the sample, and has to be cut from the trace.**

**A `not_settled` message says that a component kept drifting** only if it failed to hold while no
reading was off target. If `drifting_component` names one for any other reason, the message says that
too little of the trace was on target.

**A gap** is more than 60 seconds between two consecutive readings. No stretch spans one. It isn't a
flaw in the file, so a window before or after it is certified as usual.

| Refusal | `error` | It also has |
|-|-|-|
| 422 | `not_settled` | `longest_stretch` and `drifting_component` |
| 422 | `off_target`, if the readings only settled away from the target | Those two, and the `settled_stretch` that would have been certified if the target were ignored |
| 422 | `impossible_mix`, if the readings settled, but their values add up to more than 101 | That `total` |
| 422 | `too_few_digits`, if the readings settled, but not within 0.2% of a rounded value | The first such `component` |
| 422 | `time_not_increasing`, or another flaw in the file, such as `bad_level` | The first offending `line`, counting from 1 |
| 422 | `too_close_to_call` | Advice to send a shorter trace (see Limits) |
| 400 | `bad_request` | The `field`, if one is missing or out of range |
| 403 | `bad_join_code`, if a join's `X-Join-Code` is missing or wrong, or sign-up is closed | Nothing about the name or the password, which aren't looked at |

## Limits
- **A trace that settled may get `too_close_to_call`.** The search gives up after about five seconds,
  and won't certify a window that may not be the longest. That takes over 2,000 readings that keep
  moving right at the 0.2% limit, as when two components take turns to miss it on one line in ten or
  more. **A trace that sits on one value gets its answer at any size,** if it flickers on no more than
  one line in 100. So did every trace with ordinary noise or drift that was tried.
- **A power loss during an upload may leave a stray copy of the trace on disk.** No route reaches it,
  no certificate is lost, and nothing removes it.
- **Once an upload has certificates for two windows, builds that allowed it only one won't start** on
  the data. They leave it as it is.
- **Once a certificate has a cylinder, or has been replaced or voided, older builds won't start** on
  the data either. Don't force one to, since that would make every certificate valid again.
- **Once a certificate has `digits`, builds from before that field won't start** on the data.
- **Once an upload has gone back to earlier digits, builds that refused that won't start** on the data.

## What's proved
Reading a form's fields, and copying an answer into the reply, are only tested unless a rule below
says otherwise. The proofs assume that Stet's store and server libraries work as they say, and that a
request isn't stopped for its time or memory.

**The verdict,** for any readings and target, unless the search gives up with `too_close_to_call`:
- A trace is settled if it held within 0.2% for three minutes, on target and without a gap, and
  otherwise it's refused. The window is the longest such stretch, and the latest of equals. Before
  any rounding to `digits`, its values are the means and extremes of its readings.
- A refusal's `longest_stretch` is the longest that held on target and without a gap, with its true
  means and extremes. It's null only if there's none.
- A refusal has a `settled_stretch` just if readings that weren't all on target held for three
  minutes, and it's the longest such stretch.
- A refusal's `drifting_component` is the one that, taken alone, held for the shortest time where no
  reading was off target. If each held for as long as any such run lasted, it's the one that held on
  its own target for the shortest time. NOTES.md gives the rule for ties and for null. That the
  message says "kept drifting" just in the first case is only tested.
- The search never gives up on a trace of up to 2,000 readings, nor on one of up to 10,000 that can
  be certified. That the server allows it enough steps for this is only tested. **On longer traces it
  can give up,** even if they settled (see Limits).
- No index or sum in the search can go out of range.

**The total and the digits:**
- A new certificate's values add up to at most 101 before they're rounded. No settled upload is kept
  from the store for a total of 101 or less.
- A new certificate's window is the verdict's, with each value rounded to the nearest at the upload's
  `digits`, a half going up, and with nothing else changed. Without `digits`, it's the verdict's as it
  is.
- Rounding never turns a value into zero, or moves it by more than 5% of itself.
- Any other settled upload is refused for its digits just if a component's spread is more than 0.2% of
  its rounded value. That never happens without `digits`, or with 8.
- The `digits` and each component's `value` are copied into a reply just as they're stored.

**The file,** once it has been split into numbered rows of cells:
- The reader stops at the first row that offends, and names its line. If that row is readable but
  isn't later than the one before, the flaw is `time_not_increasing`.
- A file is otherwise only refused for a line that isn't CSV or is too long, or for having no
  readings. If it's accepted, the trace has a reading for each row after the header, and its
  timestamps increase strictly.

**What's stored,** by any route:
- A new certificate's window lasted three minutes, held within 0.2% of the values that it states, and
  has its readings on its stated target. Its corrected pressure is its fill's pressure times 288.15
  over its temperature in kelvin, to the nearest millionth of a bar.
- No certificate is removed, or saved or changed for another lab. Its only changes are being
  superseded and being voided, and neither is ever undone or altered.
- A new certificate is valid. If it replaces one, that was valid, and is superseded by it in the same
  change. No certificate is superseded in any other way.
- No change gives a cylinder a second valid certificate. This rule and the three above are also
  checked at every change.
- A certificate's window, fill, cylinder, `replaces`, `digits` and file name are all from the one
  form that its request received. That its stored trace has the SHA-256 of that form's file is
  checked on every call.
- An upload that's refused for its form, its file, its verdict, its total, its digits,
  `too_close_to_call` or 429 never reaches the store or the disk.
- Any other upload gets 201 just if steps 1 to 5 above give it no other answer, unless the lab is at
  its quota or storing fails. If they do, no certificate is added or changed. Which 404 or 409 it then
  gets is only tested.
- An upload that reaches those steps gets 200 just if it repeats one of the lab's own valid
  certificates, with a `replaces` that step 1 allows, unless storing fails. A repeat has the same
  window, cylinder, `digits` and fingerprint, which is a hash of the file, its name, the pressure, the
  temperature and the target. That the fingerprint tells uploads apart is only tested.
- An upload that repeats a valid certificate never adds another. The store also checks at every change
  that no two valid certificates repeat each other.
- The certificate in an upload's 200 or 201 is valid, and has the upload's cylinder and `digits`, and
  the first and last line of today's verdict, whatever was stored before. If the upload has `replaces`,
  the certificate is that one or replaced it.

**Certificates from older builds aren't judged again.** One may be off target, span a gap or add up
to more than 101, and it stays valid until its lab replaces or voids it.

**Voiding and looking up,** trusting each handler to pass on what it was asked and what it found:
- Any of the lab's certificates can be voided, unless storing that fails. It's then void, as stored
  and as shown, with the first reason and time that it was given. No other certificate changes.
- A cylinder's lookup finds the lab's valid certificate for it if there is one, and never any other.

**Joining,** by any route:
- An account is only made for a request whose `X-Join-Code` is exactly the code that the server
  holds, and never if it holds none. Until then, the name and the password aren't passed to sign-up.

**Other labs,** trusting sign-in, and each handler to pass on who called:
- A stored certificate is only read for the lab that owns it.
- Another lab's certificates make no difference to what's found under an id, or to the 404.
- A list is drawn from all of the lab's certificates that match its filters, and no others. Cutting it
  into pages is only tested.

## What's only tested
- Taking the form apart, splitting the file into lines and cells, numbering the lines, reading each
  number, time, serial, reason and filter, and writing the replies. So is that the readings are from
  the same bytes that are kept, and that those download unchanged.
- Reading `digits`, and that the refusal for too few is `too_few_digits` and names the first such
  component. That the refusal for too high a total is `impossible_mix`, has that `total` and comes
  first.
- Which 404 or 409 an upload gets, the id that it names, and that its trace isn't kept. The statuses
  and values that replies show are compared with a plain list, over generated uploads, voids and
  crashes.
- That sending a request again never adds a certificate, over generated changes of digits. That the
  certificate with the highest id is the newest.
- That pages are full, and that voiding works at the quota.
- That no reply to a lab depends on another lab's certificates, including a page's `next`, a new id,
  its `issued_at`, the quota and the `x-request-id`. That's tested by running the server with and
  without them. It leaves out how long a reply takes, and a full disk or memory. Labs' names aren't
  secret from someone who has the join code, since a taken one is refused.
- Reading `JOIN_CODE` and refusing to start on a bad one, that the right code joins and any other
  gets 403 with nothing stored, and that the code is never in a reply, the log or the data folder.
- That a refusal reaches a client that's still sending. One that the server library makes, such as a
  401 or the 413 for over 32 MiB, is followed by a hang-up if the upload goes on for another minute.
- That the search doesn't give up on a trace with rare flickers. Short ones are drawn at random, and
  test/quiet_runs.py sends long ones to the built server.
- That `too_close_to_call` is a 422, with a small budget, and that an upload which is past the quota
  leaves nothing stored.
- That a certificate and its trace survive crashes, power losses and a bad disk, and aren't issued
  twice. That uploads and voids which race, with or without those faults, are each done wholly or not
  at all.
- That the first build's data still opens, that its uploads get today's window when they're sent
  again, and that its certificates can be replaced and voided. test/old_certificates.py tries those
  on a folder that it wrote.
- test/largest.py sends the largest traces to the built server, and slow/worst_case.py the hardest,
  which uses up the real budget. slow/many_certificates.py times uploads and lookups in a large lab.
