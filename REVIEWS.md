# Reviews

## 2027-01-07, of commit 0881a0e
One bug, seen in the program that `stet build` makes.

### Bug: a long, quiet trace at a round value is refused as `too_close_to_call`
**Input.** Eight hours of CO2 at one reading a second. Every reading is 10.00, except that the last
digit flickers three times. The target is `{"CO2": 10}`, and the fill is 200 bar at 25°C.

    python3 -c '
    print("time,CO2")
    for t in range(28800):
        print(t, {14300: "9.99", 14400: "10.01", 14500: "9.99"}.get(t, "10.00"), sep=",")' > run.csv

**The right answer** is 201, with lines 2 to 14501 and a value of 10. Those readings last 14,499
seconds, their mean is exactly 10, and their spread of 0.02 is 0.2% of it. The file is well within
the limits. README.md allowed `too_close_to_call` only for "some 12,000 readings that repeat a
pattern", and said that "noise and drift haven't caused it, even at the largest size". This trace
repeats no such pattern, and a two-decimal analyzer on a settled 10% mix would write one like it.

**The program** works for five to eight seconds, answers 422 `too_close_to_call`, and certifies
nothing. The same happens with:
- The file's first 20,000 readings, and the whole file at 1.000, 0.999 and 1.001. The same flickers
  around 10.01 or 9.99 are certified in under 0.1 s.
- Plain random noise: `"%.2f" % random.Random(seed).gauss(9.9999, 0.0015)`, with one generator for the
  whole trace and seeds counted from 0. It refused 2 of 8 traces of six hours, 10 of 20 of eight hours,
  and 7 of 8 of a day. All 16 of four or five hours were certified. Seed 1 at eight hours has 28,776
  readings of 10.00, 16 of 9.99 and 8 of 10.01.
- A trace that never settled. Add an O2 column of `20 + t % 100 / 100` to the file above, with a target
  of 21. SPEC.md asks for its longest stretch and the drifting component, O2, and the reply has
  neither. Without CO2's three flickers, it gets `not_settled` and O2 in 0.1 s.

### For the owner to decide
Each of these follows the written rules, and could still hurt a lab. I saw each one.
1. **Other gas can be certified in place of the sample.** With a target of 5, four readings of 5 and
   then six of 5.4 are certified as 5.4. A target of 0 lets any gas in: four readings of 0 and then
   six of 50 are certified as 50% CO2. Nothing warns that the trace held two levels.
2. **The first build's wrong certificates still show as `valid`,** with nothing to mark them. Its test
   folder has two that state 0% CO2 for a target of 5, and one that rests on two readings 56 minutes
   apart. Each lab has to find and void its own.
3. **A cylinder can't go back to digits that it had before.** Certify with `digits` 4, replace that with
   3, and then ask for 4 again, naming the valid certificate in `replaces`. That gets 409 `not_valid`,
   about the first certificate. Going back to no `digits` does too. The ticket says to get other
   digits in just this way, and the rule for repeats overrides it.
4. **A voided upload is certified again if its file is renamed.** Under its own name it gets 409
   `not_valid`. So voiding for a bad trace doesn't keep that trace out.
5. **A repeat ignores `replaces`.** A technician who forgets it on an upload with no cylinder, and sends
   the upload again with it, gets 200. The certificate that they named stays valid.
6. **A certificate may add up to more than 100%.** Readings of 55 and 55 are certified for a target of 50
   and 50. With `digits` 2, a mix of 99.5 and 0.5 is stated as 100 and 0.5.
7. **Noise on an absent gas blocks the whole mix.** CO with a target of 0, which reads 0 and 0.0001 in
   turn, gets `not_settled` and "CO kept drifting", though CO2 is steady.
8. **A slip in the form is certified without warning.** A field that's misnamed, such as `serial` or
   `Digits`, is ignored. A `temperature_c` of 298.15, meant as kelvin, turns 200 bar into 100.9.
9. **Sending an upload again doesn't mend its damaged trace.** With the stored file altered or cut
   short, the download rightly gets 503. The same upload then gets 200, and the download still fails.
10. **Guesses at the join code aren't limited.** 500 wrong ones in a row each got 403.
11. **`too_few_digits` departs from the ticket,** as NOTES.md's open question says. It works as described.

### Tried, and found right
- 2,500 random short traces at the edges of the 0.2%, the three minutes and the gap, with and without
  `digits`. Their windows, values, refusals and pressures agreed with a separate model.
- Odd numbers, times, line endings, encodings, file names, targets, reasons and queries, and fields
  sent twice. A form cut short at each byte, and clients that hang up or stall.
- A stranger and another lab, on each route that takes an id or a serial.
- Eight clients replacing and voiding on three cylinders, through 12 kills. No acknowledged certificate,
  trace or void was lost, each replacement was paired, and no cylinder had two that were valid. Filtered
  pages were full and complete. Another 30 kills left no stray trace.
- 100,000 noisy readings of 16 components (0.4 s), 30 million blank lines, the first build's folder, and
  a second server on the same folder, which doesn't start.

I didn't try a power loss, a full disk, low memory or the real quota.

## 2027-01-07, a second look, of commit f6f5000
The code is the same, and this review looked where the one above didn't. **It found no new bug.** The
one above is still open.

### For the owner to decide
Each of these follows the written rules, and could still hurt a lab. I saw each one. Unless it says
otherwise, a trace has a reading each minute, and its target is `{"CO2": 5}`.

12. **A refusal can blame the steady component, and not the one that drifted.** The target is 5 of CO2
    and 21 of O2. In five readings, CO2 is exactly 5, and O2 climbs 20.2, 20.4, 20.6, 20.8, 21. That
    rightly gets "O2 kept drifting". Now put six readings of room air first, with O2 at 20.95, and CO2
    at 0.040 and 0.041 in turn. The reply is "CO2 kept drifting", since the air counts as O2's own
    longest stretch. SPEC.md's "the component that kept drifting" is O2 here. This isn't listed as a
    bug only because the ticket on purge gas (commit ff43cce) sets the rule that gives CO2.
13. **A good sample that's only too short is called drifting, or a wrong blend.** Readings 0, 5, 5, 5 get
    "CO2 kept drifting". Readings 0, 0, 0, 0, 5, 5, 5 get `off_target`, "the readings settled away from
    the target". Neither says that one more minute would do.
14. **Times in another unit are taken for seconds, which can certify a trace that's too short.** Five
    readings at 0, 50, 100, 150 and 200 milliseconds are certified as 200 seconds. Clock times without
    colons, one a second from 100059 to 100239, last 100 seconds and are certified as 180.
15. **A file that's cut off inside its last number is certified.** Readings 5.00, 5.00, 5.00, 5.09 are
    refused. Cut to end in `5.0`, as a copy taken while the logger writes may be, they get 201.
16. **A mix that held and then drifted away is certified, with no warning.** Readings 5, 5, 5, 5, 5.1,
    5.2, 5.3, 5.4 are certified as 5.
17. **One trace can certify several cylinders.** The same file and fill get 201 for `A` and then for `B`,
    so nothing catches a technician who picks the last cylinder's file.
18. **A logger that's set to once a minute may never be certified.** An hour of 5, with every other
    reading 0.01 s late, is refused for its gaps.
19. **Data that's cut short or restored makes a void certificate valid again.** With the store's journal
    cut in half, the server starts with 26 of 60 certificates, and one that was voided is `valid`. The
    log says only that 234 bytes were removed. With an older copy of the journal, it says nothing. That's
    the library's way of starting, but README.md doesn't mention it, or backups.
20. **A lab at its quota isn't told so.** Upload 500,001 gets 507, with `too_many_files` as both its
    `error` and its `message`. README.md gives 507 only for short memory, as "safe to send again".

### Tried, and found right
- **The real quota of 500,000 certificates.** They took 0.9 GB, the server started on them in 5 s, and
  the pages had each just once. At the quota, repeats, 404s, 409s, voids and another lab's upload all
  worked, and a refused replacement superseded nothing.
- **Low memory.** Eight uploads of 32 MiB at once, with 64 MB to 1 GB, and a 128 MB server filled with
  certificates and restarted. Each 500 or 507 left nothing stored, and nothing was lost.
- **A full disk,** imitated by a limit on a file's size. Uploads and voids got 507, left no stray trace,
  and uploads worked again once there was room. A trace and its certificate are synced before the 201.
- **Damaged data.** The server doesn't start on a journal that's altered, empty or missing. If that's
  replaced while in use, uploads get 503. Two traces swapped on disk, or one altered during its
  download, aren't delivered as good.
- **Changes during a request.** Logging out during an upload, voiding what it replaces, stopping the
  server with eight under way, and paging while certificates are voided and added. Two labs that kept
  the search busy didn't slow a third. A fifth upload got 429 after 30 s.
- **HTTP.** Resumed and conditional downloads, `HEAD`, chunked forms, HTTP/1.0, a second file, a form
  sent over a minute, a connection reused after a refusal, and another lab's `next`.
- **640 long traces** of up to 8 components, with ten kinds of noise and drift. Four got
  `too_close_to_call`. Each of those had rare spikes of 0.1% up and down, like the bug above. The rest
  were answered within 2.5 s, and I didn't check their windows.

I didn't try a real power loss, a real full disk, the quota of 50 GiB or a clock that's set back.
