# Analyzer trace uploads

This is an HTTP service for labs that blend calibration gases. A technician uploads a cylinder's
analyzer trace, with its fill pressure, its temperature and the target mix. The service issues a
certificate only if every component held within 0.2% for three minutes, on target and without a gap,
and it corrects the pressure to 15°C. Otherwise it says what went wrong, and stores nothing.

A certificate stands until its lab replaces or voids it. Each account is a lab, which sees only its
own certificates.

## Certifying a cylinder

Build the server and start it with a join code, which a lab needs in order to sign up. The last line
waits until the server is ready.

    stet build
    export JOIN_CODE=$(python3 -c 'import secrets; print(secrets.token_urlsafe())')
    tmp/main > server.log 2>&1 &
    curl -s --retry 10 --retry-connrefused 127.0.0.1:8080/healthz

Sign up, and keep the token.

    TOKEN=$(curl -s 127.0.0.1:8080/join -H "X-Join-Code: $JOIN_CODE" \
      --json '{"name": "acme", "password": "a long password"}' |
      python3 -c 'import json, sys; print(json.load(sys.stdin)["token"])')

Upload a trace, which has times in seconds and readings in mole percent. **`pressure_bar` is
absolute pressure,** and not gauge pressure.

    printf 'time,CO2,O2\n0,1.2,20\n60,4.995,21\n120,5.005,21\n180,5,21.01\n240,5,21.03\n' |
      curl -s 127.0.0.1:8080/certificates -H "Authorization: Bearer $TOKEN" \
        -F 'trace=@-;filename=run.csv' -F pressure_bar=200 -F temperature_c=25 \
        -F 'target={"CO2": 5, "O2": 21}' -F cylinder=AB-123

The readings held from line 3 on, so the reply is 201 and a certificate. Yours will have its own
`id` and `issued_at`, and will be on one line.

```json
{
  "id": "0664816019103045cb9e05a2602e3ccb", "cylinder": "AB-123", "status": "valid",
  "replaces": null, "superseded_by": null, "void_reason": null, "voided_at": null,
  "issued_at": "2027-01-07T21:18:06.078Z",
  "pressure_bar": 200.000000, "temperature_c": 25.000, "pressure_bar_at_15c": 193.291967,
  "target": {"CO2": 5.00000000, "O2": 21.00000000}, "digits": null,
  "window": {
    "first_line": 3, "last_line": 6, "readings": 4, "seconds": 180.000000,
    "components": [
      {"name": "CO2", "value": 5.00000000, "lowest": 4.99500000, "highest": 5.00500000},
      {"name": "O2", "value": 21.01000000, "lowest": 21.00000000, "highest": 21.03000000}
    ]
  },
  "trace": {
    "name": "run.csv", "bytes": 70,
    "sha256": "2de812bff479da5580ba1e8cb115fc33b00ef43ace7f1703f90a5b46852cff99"
  }
}
```

In another cylinder's trace, the oxygen is still climbing.

    printf 'time,CO2,O2\n0,5,20.2\n60,5,20.6\n120,5,20.6\n180,5,21\n' |
      curl -s 127.0.0.1:8080/certificates -H "Authorization: Bearer $TOKEN" \
        -F 'trace=@-;filename=drift.csv' -F pressure_bar=200 -F temperature_c=25 \
        -F 'target={"CO2": 5, "O2": 21}' -F cylinder=CD-456

It's refused with 422, the longest stretch that did hold, and the component that drifted.

```json
{
  "error": "not_settled",
  "message": "the readings didn't hold within 0.2% for three minutes: O2 kept drifting",
  "longest_stretch": {
    "first_line": 3, "last_line": 4, "readings": 2, "seconds": 60.000000,
    "components": [
      {"name": "CO2", "value": 5.00000000, "lowest": 5.00000000, "highest": 5.00000000},
      {"name": "O2", "value": 20.60000000, "lowest": 20.60000000, "highest": 20.60000000}
    ]
  },
  "drifting_component": "O2"
}
```

When AB-123 is refilled, name its certificate in `replaces`, and that one becomes superseded. This
upload also asks for its values to three significant digits, and gets 5.07 and 21.

    valid_id() {
      curl -s 127.0.0.1:8080/cylinders/AB-123 -H "Authorization: Bearer $TOKEN" |
        python3 -c 'import json, sys; print(json.load(sys.stdin)["id"])'
    }

    printf 'time,CO2,O2\n0,5.068,21\n60,5.067,21\n120,5.069,21\n180,5.068,21\n' |
      curl -s 127.0.0.1:8080/certificates -H "Authorization: Bearer $TOKEN" \
        -F 'trace=@-;filename=refill.csv' -F pressure_bar=200 -F temperature_c=22 \
        -F 'target={"CO2": 5, "O2": 21}' -F cylinder=AB-123 -F replaces=$(valid_id) -F digits=3

If a certificate shouldn't be relied on, void it. The cylinder then has none that's valid, but both
are still listed. The last line stops the server.

    curl -s 127.0.0.1:8080/certificates/$(valid_id)/void -H "Authorization: Bearer $TOKEN" \
      --json '{"reason": "valve leaked"}'

    curl -s '127.0.0.1:8080/certificates?cylinder=AB-123' -H "Authorization: Bearer $TOKEN"
    kill $!

## Routes

| Route | What it does |
|-|-|
| `POST /join`, `/login`, `/logout` | Signs a lab up, in or out. The first two return a token |
| `POST /certificates` | Takes the form above, in which `cylinder`, `replaces` and `digits` are optional, and returns 201 with the certificate, or 200 for a repeat |
| `GET /certificates?limit=50&from=…` | Lists certificates, newest first. Pass a page's `next` as `from`. Add `cylinder`, `status` or both to list only what matches. Every page but the last is full |
| `GET /certificates/:id` | Returns a certificate |
| `GET /certificates/:id/trace` | Downloads its original trace |
| `POST /certificates/:id/void` | Voids a certificate for a `reason` of 1 to 500 characters, and returns it |
| `GET /cylinders/:serial` | Returns the cylinder's valid certificate, or 404 `no_valid_certificate` |
| `GET /healthz` | Returns 200 and `ok` while the server is ready. It needs no token |

## What gets certified

**A trace** is CSV. Its header is `time` (or `timestamp`) and then each component's name. Times are
all seconds, with up to 6 decimals, or all RFC 3339. Readings are mole percent, with up to 8
decimals. It may have 16 components and 100,000 readings, and the whole form may be 32 MiB. The
`target` gives mole percent for the same components.

**A reading is off target** if any component differs from its target by more than 10% of that
target. A component whose target is 0 isn't compared. Such a reading is never part of a `window` or
a `longest_stretch`, which keeps purge and span gas out. The 10% only tells the sample from other
gas, and the certified value is still the measured mean. **Another gas within 10% of the target
can't be told from the sample, and has to be cut from the trace.**

**A gap** is more than 60 seconds between two consecutive readings. No stretch spans one. It isn't a
flaw in the file, so a window before or after it is certified as usual.

**A certificate** has the fill, `pressure_bar_at_15c`, and the `window` that was certified, which is
the longest settled stretch, and the latest of equally long ones. There, each component's `value` is
its mean, rounded if the upload had `digits`, and its `highest` and `lowest` readings differ by at
most 0.2% of that `value`.

**A mix may add up to at most 101%,** which allows 1% for the analyzer's error. If the window's
values add up to more, before any rounding to `digits`, the upload is refused, and no other window
is tried. Rounded values may add up to more, as 50.5 and 50.5 do when they're stated as 51 and 51.

**`digits`** is one digit from 2 to 8, once it's trimmed. Each `value` is then rounded to that many
significant digits: to the nearest, with a half going up. It's still written with 8 decimals, as in
5.07000000. Nothing else is rounded, and readings are judged as they were read, so a `value` may lie
outside `lowest` and `highest`. A certificate's `digits` is the number that was asked for, or null.
To get other digits on a cylinder's certificate, send the upload again with `replaces`. That also
goes back to digits that it had before, unless the last certificate with those was voided.

**Too few digits are refused** if rounding a value down would leave its readings more than 0.2% of
it apart. Readings of 5.03498 and 5.04502 can be certified as 5.04, but not as 5.0. Ask for more
digits. Eight are always enough.

## Refusals

An upload's form and file are checked first, and then its readings, its total and its digits, in
that order. The 404s and 409s in the next section come after those.

| Refusal | `error` | It also has |
|-|-|-|
| 422 | `not_settled` | `longest_stretch` and `drifting_component` |
| 422 | `off_target`, if the readings only settled away from the target | Those two, and the `settled_stretch` that would have been certified if the target were ignored |
| 422 | `impossible_mix`, if the readings settled, but their values add up to more than 101 | That `total` |
| 422 | `too_few_digits`, if the readings settled, but not within 0.2% of a rounded value | The first such `component` |
| 422 | `time_not_increasing`, or another flaw in the file, such as `bad_level` | The first offending `line`, counting from 1 |
| 422 | `too_close_to_call` | Advice to send a shorter trace (see Limits) |
| 400 | `bad_request` | The `field`, if one is missing or out of range |
| 429 | `busy`, if the lab has four uploads under way, and none ends within 30 seconds | `Retry-After` |
| 403 | `bad_join_code`, if a join's `X-Join-Code` is missing or wrong, or sign-up is closed | Nothing about the name or the password, which aren't looked at |

**A `not_settled` message says that a component kept drifting** only if it failed to hold while no
reading was off target. If `drifting_component` names one for any other reason, the message says
that too little of the trace was on target.

## Repeating, replacing and voiding

**A serial** is 1 to 40 ASCII letters, digits and hyphens, once it's trimmed. Small letters count,
and are shown, as capitals. Each lab's serials are its own.

**A certificate's `status`** is `valid`, `superseded` or `void`. It also has `cylinder`, `replaces`,
`superseded_by`, `void_reason` and `voided_at`, each null where it doesn't apply. Certificates from
before there were serials are valid, with no cylinder. Whatever its status, a certificate still
lists, and its trace downloads.

**An upload is a repeat** if the lab has a certificate for the same file, file name, pressure,
temperature and target, with the same cylinder and `digits` or none on both, and for the window that
the upload earns today. So it's safe to send an upload again if no reply came.

**A cylinder has at most one valid certificate.** For an upload that could be certified, the first
of these six steps that applies decides. Each 409 has the id in question as `certificate`.
1. It's a repeat. If it repeats several certificates, the newest counts.
   - If that certificate is superseded, and `replaces` names a valid one that the upload would repeat
     but for `digits`: it counts as a new upload, and gets 201 as in step 6.
   - If it's otherwise superseded, or is void: 409 `not_valid`.
   - If `replaces` is absent, is that certificate's id, or is the id that it replaced: 200.
   - Otherwise 409 `already_certified`. So if you forgot `replaces`, void the old certificate.
2. The lab has no certificate with the id in `replaces`: 404.
3. That certificate isn't valid: 409 `not_valid`.
4. That certificate has a cylinder, and the upload has another or none: 409 `other_cylinder`. So to
   correct a mistyped serial, void its certificate and upload again.
5. The cylinder has a valid certificate that `replaces` doesn't name: 409 `already_certified`.
6. Otherwise 201, and what it replaces is superseded in the same step.

**Voiding can't be undone,** and brings no earlier certificate back. A superseded certificate can be
voided too, and keeps its `superseded_by`. Voiding again keeps the first reason and time. It works
when the lab is at its quota, and frees none of it.

## Running it for labs

| Setting | What it sets |
|-|-|
| `HOST`, `PORT` | Where the server listens. The default is 127.0.0.1 and 8080 |
| `HOSTS` | The names that it answers to, such as `gas.example.com`. Set it when you deploy. Any other name with a dot then gets 421, even at `/healthz` |
| `DATA` | The folder for its data. The default is data |
| `JOIN_CODE` | What a lab needs in order to sign up |
| `STET_MEMORY` | The limit on its memory, of which stored data may use three quarters |

Give `JOIN_CODE` to the labs that may join. It must be 16 to 200 printable ASCII characters, without
spaces, or the server doesn't start. Make it random, since guesses aren't limited. If it's unset or
empty, sign-up is closed. Only joining needs it, so changing it leaves accounts and tokens working.

**A lab that has an account is trusted with its whole quota, so give the server memory for it.** The
quota is 500,000 certificates, with 50 GiB of traces. Every certificate stays in memory, and takes
about 2 KB, or up to 13 KB with long names and a long reason for voiding it. So a full lab takes
from 1 to 6.5 GB. The largest upload takes 100 MB while it's under way, and each lab may have four.
If memory runs short, any lab's upload or void can get 500 or 507, and is safe to send again.

**Newer builds open older data, but older builds may not open newer data.** A build won't start once
the data uses something that it lacks: two windows for one upload, cylinders, replacing, voiding,
`digits`, or going back to earlier digits. It leaves the data as it is. Don't force it to start,
since that can make every certificate valid again.

## Limits

The service can't catch every slip in what it's sent.
- A voided upload is certified again if its file is renamed, and one trace can back any number of
  cylinders.
- Times in another unit are taken for seconds, and a file that's cut off inside its last number is
  read as it stands.
- A misnamed field is ignored, and a temperature in kelvin is taken for Celsius.
- A mix that held and then drifted away is certified. A target of 0 lets any gas in.

A good mix can be refused.
- Noise on an absent gas blocks the whole mix.
- A logger that's set to once a minute has gaps if it's ever late.
- A trace that settled may get `too_close_to_call`. The search gives up after some five to ten
  seconds, and won't certify a window that may not be the longest. That takes over 2,000 readings
  that keep moving right at the 0.2% limit, as when two components take turns to miss it on one line
  in ten or more. A trace that sits on one value gets its answer at any size, if it flickers on no
  more than one line in 100. So did every trace with ordinary noise or drift that was tried.
- A lab at its quota of certificates gets 507 `too_many_files`, and one at its quota of bytes gets
  403 `over_quota`. Sending the upload again won't help.

What's stored isn't checked again, or mended.
- A certificate from an older build may be off target, span a gap or add up to more than 101. It
  stays valid until its lab replaces or voids it.
- Restoring older data makes a void certificate valid again.
- Sending an upload again doesn't mend its damaged trace.
- A power loss during an upload may leave a stray copy of the trace on disk. No route reaches it, no
  certificate is lost, and nothing removes it.

## What's proved

`stet prove` shows that these hold for every input. The proofs assume that Stet's store and server
libraries work as they say, and that a request isn't stopped for its time or memory. They start once
a request has been read, and trust each handler to pass on who called, what was asked and what it
found.

- **The verdict is right, unless the search gives up.** A trace counts as settled just if it held
  within 0.2% for three minutes, on target and without a gap. Its window is the longest such
  stretch, with the true means and extremes. A refusal has the right stretches, reason and
  component.
- **Given its usual budget, the search never gives up on 2,000 readings,** nor on 10,000 that can be
  certified. No index or sum in it can go out of range.
- **A settled upload reaches the six steps** just if its values add up to at most 101, and it held
  within 0.2% of them as they'd be stated. Eight digits are always enough, and so is leaving
  `digits` out.
- **A new certificate is true to its upload.** It held within 0.2% of the values that it states,
  which are rounded as asked, and added up to at most 101 before that. Its pressure is corrected to
  the nearest millionth of a bar. Its window, fill and other fields all come from the one form. That
  its stored trace is that form's file is checked on every call.
- **A file's timestamps increase strictly, or it's refused** at its first offending line. That's
  proved of the file once it has been split into numbered rows.
- **An upload that's refused before the six steps never reaches the disk.** One that they refuse
  adds and changes no certificate.
- **An upload gets 200 or 201 just when the six steps say so,** unless the lab is at its quota or
  storing fails. Its certificate is then valid, and has the window that it earns today. Repeating a
  valid certificate never adds another.
- **A cylinder never has two valid certificates,** and looking it up finds the one that it has.
- **No certificate is removed, and only its status changes.** It's only superseded as its
  replacement is issued. Its lab can always void it, unless storing fails. Neither is ever undone.
- **A lab only reads and changes its own certificates,** and another lab's make no difference to
  what it finds under an id. A list is drawn from all of the lab's that match, and no others.
- **An account is only made with the exact join code.**

## What's only tested

`stet test --thorough --scripts` tries these on examples, generated inputs and simulated faults.

- Tests cover reading a request: the form, the file's lines and cells, and each number, time,
  serial, reason and filter. They also cover writing a reply, with its wording, its order of
  refusals and its pages. They show that the readings are from the bytes that are kept, and that
  those download unchanged.
- Which 404 or 409 an upload gets is compared with a plain list of certificates, over generated
  uploads, voids and crashes. It's also only tested that its trace isn't kept, that different
  uploads are told apart, that the highest id is the newest, and that sending a request again after
  a change of digits adds nothing.
- Certificates and traces survive crashes, power losses and a bad disk in the tests, and aren't
  issued twice. Uploads and voids that race are each done wholly or not at all.
- That no reply depends on another lab's certificates is tested by running the server with and
  without them. That leaves out how long a reply takes, and a full disk or memory. Labs' names
  aren't secret from someone who has the join code, since a taken one is refused.
- Tests show that a bad `JOIN_CODE` stops the server, that the right one joins and any other gets
  403, and that the code is never in a reply, the log or the data folder.
- The quotas, the 429 and `too_close_to_call` are tested, and so is that a long trace with rare
  flickers gets its answer, and that the server gives the search its usual budget.
- A refusal reaches a client that's still sending in the tests. One that the server library makes,
  such as a 401 or the 413 for over 32 MiB, is followed by a hang-up if the upload goes on for
  another minute.
- The scripts in test/ send the built server the largest traces, and start it on the first build's
  data. Run the two in slow/ by hand. They send the hardest trace, and time a very large lab.
