# Notes

## Open questions
None.

## Rules that must always hold
1. No mix is certified unless, for at least three minutes, on target and without a gap, every
   component's highest and lowest readings were within 0.2% of its certified value of each other.
   That's the value as it's stated: the mean, after any rounding to `digits`. Nothing else is
   rounded to `digits`, and readings are judged as they were read.
2. A trace that held for three minutes, on target and without a gap, is never turned away as
   unsettled or off target. One that didn't is told its longest stretch, and the component that kept
   drifting. If the search can't tell in time, it says so. It always can for a trace that sits on
   one value, with rare flickers either way. A component that held wherever the trace was on target
   is never said to have kept drifting.
3. No new certificate's values add up to more than 101 before any rounding to `digits`.
4. The corrected pressure is the measured pressure times 288.15 over the temperature in kelvin.
5. A trace whose timestamps don't increase strictly is refused, with its first offending line.
6. A refused upload leaves nothing stored, and supersedes nothing.
7. Every 200 or 201 to an upload has the window that the upload earns today, and sending a request
   again never adds another certificate.
8. A cylinder never has two valid certificates, even when uploads race or the server crashes. Nor
   does an upload, for one window, cylinder and `digits`.
9. A certificate only changes when its own lab replaces or voids it, and then only in its `status`,
   `superseded_by`, `void_reason` and `voided_at`. It's never valid again, and is never returned for
   an upload or as a cylinder's valid certificate. It's only superseded by an upload that names it
   in `replaces`, in the step that certifies that upload, and each then names the other. An upload
   with `replaces` only gets 200 or 201 if its certificate is that one, or replaced it.
10. No certificate is lost. It states the same values wherever it's returned, also after a restart,
    and its trace downloads byte for byte.
11. No lab sees another lab's certificates or traces, and no reply depends on them.
12. No account is made without the operator's join code, and the code is never in a reply, the log
    or the data folder.

## Other rules
- A mean is unweighted, and is rounded down to 8 decimals before any rounding to `digits`.
- `too_few_digits` names the first such component in the header, and no other window is tried.
- The drifting component is the one whose own longest settled stretch is shortest, and the first in
  the header on a tie. Having no such stretch counts as shortest. It's looked for first within the
  runs that have no gap and no off-target reading, and it kept drifting if its stretch is shorter
  than the longest of those. Otherwise a component's own stretch leaves out just the readings in
  which it's off target itself. The component is null if each such stretch is as long as the longest
  run without a gap. The message then speaks of a gap, if the trace has one.
- A reading may be from -100 to 100, but a negative one is never part of a settled stretch. If every
  line has one or is off target, `longest_stretch` is null. A component at zero holds only if it
  stays exactly there.
- A number with too many decimals is refused, and never rounded. The exception is an RFC 3339 time,
  which is cut to the microsecond.
- A leap second counts as the second after it, so a trace with a reading in each may be refused as
  `time_not_increasing`.
- A byte order mark is skipped, blank lines are skipped but counted, and cells are trimmed. A line
  may have 4,096 bytes with its ending, and the file's name 1,024. Components' names are
  case-sensitive.
- A target may add up to less than 100%, so leave out a balance gas that isn't measured.
- The pressure is above 0 and at most 10,000 bar, with up to 6 decimals. The temperature is above
  absolute zero and at most 1,000°C, with up to 3.
- A repeat's window is compared by its first and last line. Other `digits` make a new upload even if
  the values come out the same.
- An upload can go back to having no `digits`, as to any others, and with or without a cylinder. A
  certificate that was superseded and then voided counts as void.
- Idempotency keys are ignored, by uploads and by voiding.
- A serial, a reason, `replaces` and `digits` are trimmed of any Unicode white space. A reason's
  characters are code points. An empty `cylinder` or `status` gets 400, even in a query, and an
  empty `replaces` is an unknown id, so that a blank is never taken for leaving the field out.
- A path that the server library won't route gets its refusal, and not the one for a bad serial.
  That covers a control byte, bytes that aren't UTF-8, `.` and `..` (400), and no serial at all
  (404).
- A void's reason is checked before its id, even if the certificate is void already. A body that
  isn't a JSON object counts as a missing reason, and other fields in one are ignored.
- Every new certificate counts toward the quota, with its own copy of the trace. So a lab that's at
  its quota can't replace one. An upload's 404 or 409 comes before the quota's refusal.
- `issued_at` and `voided_at` are the server's time just before they're stored. A lab's list is in
  the order that its certificates were stored, even if the clock is set back.
- A flaw in the file or the form, or a 429, is answered at once. The rest of the form is still
  taken, and discarded, so a client that sends it all before it reads gets the answer too. The log
  has `refused`, with the audit id and the status.
- A 5xx has a random `x-request-id`, by which an operator finds its request in the log.
- A join that sends `X-Join-Code` twice gets 403 `bad_join_code`, whatever the two say. The code
  isn't used up, so whoever has it can make any number of accounts until it's changed.
- Accounts can't be deleted.
