# Reviews

## 2027-01-07, of commit 0881a0e
One bug, seen in the program that `stet build` makes.

### Bug: a long, quiet trace at a round value is refused as `too_close_to_call`
**Input.** Eight hours of CO2 at one reading a second. Every reading is 10.00, except that the last
digit flickers three times. The target is `{"CO2": 10}`, and the fill is 200 bar at 25°C.

    python3 -c '
    print("time,CO2")
    for t in range(28800):
        print(t, {14300: "9.99", 14400: "10.01", 14500: "9.99"}.get(t, "10.00"), sep=",")' > run.csv

**The right answer** is 201, with lines 2 to 14501 and a value of 10. Those readings last 14,499
seconds, their mean is exactly 10, and their spread of 0.02 is 0.2% of it. The file is well within
the limits. README.md allowed `too_close_to_call` only for "some 12,000 readings that repeat a
pattern", and said that "noise and drift haven't caused it, even at the largest size". This trace
repeats no such pattern, and a two-decimal analyzer on a settled 10% mix would write one like it.

**The program** works for five to eight seconds, answers 422 `too_close_to_call`, and certifies
nothing. The same happens with:
- The file's first 20,000 readings, and the whole file at 1.000, 0.999 and 1.001. The same flickers
  around 10.01 or 9.99 are certified in under 0.1 s.
- Plain random noise: `"%.2f" % random.Random(seed).gauss(9.9999, 0.0015)`, with one generator for the
  whole trace and seeds counted from 0. It refused 2 of 8 traces of six hours, 10 of 20 of eight hours,
  and 7 of 8 of a day. All 16 of four or five hours were certified. Seed 1 at eight hours has 28,776
  readings of 10.00, 16 of 9.99 and 8 of 10.01.
- A trace that never settled. Add an O2 column of `20 + t % 100 / 100` to the file above, with a target
  of 21. SPEC.md asks for its longest stretch and the drifting component, O2, and the reply has
  neither. Without CO2's three flickers, it gets `not_settled` and O2 in 0.1 s.

### For the owner to decide
Each of these follows the written rules, and could still hurt a lab. I saw each one.
1. **Other gas can be certified in place of the sample.** With a target of 5, four readings of 5 and
   then six of 5.4 are certified as 5.4. A target of 0 lets any gas in: four readings of 0 and then
   six of 50 are certified as 50% CO2. Nothing warns that the trace held two levels.
2. **The first build's wrong certificates still show as `valid`,** with nothing to mark them. Its test
   folder has two that state 0% CO2 for a target of 5, and one that rests on two readings 56 minutes
   apart. Each lab has to find and void its own.
3. **A cylinder can't go back to digits that it had before.** Certify with `digits` 4, replace that with
   3, and then ask for 4 again, naming the valid certificate in `replaces`. That gets 409 `not_valid`,
   about the first certificate. Going back to no `digits` does too. The ticket says to get other
   digits in just this way, and the rule for repeats overrides it.
4. **A voided upload is certified again if its file is renamed.** Under its own name it gets 409
   `not_valid`. So voiding for a bad trace doesn't keep that trace out.
5. **A repeat ignores `replaces`.** A technician who forgets it on an upload with no cylinder, and sends
   the upload again with it, gets 200. The certificate that they named stays valid.
6. **A certificate may add up to more than 100%.** Readings of 55 and 55 are certified for a target of 50
   and 50. With `digits` 2, a mix of 99.5 and 0.5 is stated as 100 and 0.5.
7. **Noise on an absent gas blocks the whole mix.** CO with a target of 0, which reads 0 and 0.0001 in
   turn, gets `not_settled` and "CO kept drifting", though CO2 is steady.
8. **A slip in the form is certified without warning.** A field that's misnamed, such as `serial` or
   `Digits`, is ignored. A `temperature_c` of 298.15, meant as kelvin, turns 200 bar into 100.9.
9. **Sending an upload again doesn't mend its damaged trace.** With the stored file altered or cut
   short, the download rightly gets 503. The same upload then gets 200, and the download still fails.
10. **Guesses at the join code aren't limited.** 500 wrong ones in a row each got 403.
11. **`too_few_digits` departs from the ticket,** as NOTES.md's open question says. It works as described.

### Tried, and found right
- 2,500 random short traces at the edges of the 0.2%, the three minutes and the gap, with and without
  `digits`. Their windows, values, refusals and pressures agreed with a separate model.
- Odd numbers, times, line endings, encodings, file names, targets, reasons and queries, and fields
  sent twice. A form cut short at each byte, and clients that hang up or stall.
- A stranger and another lab, on each route that takes an id or a serial.
- Eight clients replacing and voiding on three cylinders, through 12 kills. No acknowledged certificate,
  trace or void was lost, each replacement was paired, and no cylinder had two that were valid. Filtered
  pages were full and complete. Another 30 kills left no stray trace.
- 100,000 noisy readings of 16 components (0.4 s), 30 million blank lines, the first build's folder, and
  a second server on the same folder, which doesn't start.

I didn't try a power loss, a full disk, low memory or the real quota.
