# Notes

## Open questions
- **Which stretch is certified, if several have settled?** The longest, and the latest of equally
  long ones. So a trace with a long, steady purge before or after the sample certifies the purge
  gas. The certificate shows its lines, and each value beside its target.
- **How close to the target must a mix be?** SPEC.md gives no tolerance, so a mix is certified at
  what was measured, however far that is from the target.
- **How often must the analyzer read?** SPEC.md gives no rate, so a gap doesn't end a stretch, and
  two readings three minutes apart are enough. The certificate says how many readings it rests on.
- **Is the fill pressure absolute or gauge?** The formula is applied to the number as it's sent,
  which is only right for an absolute pressure.
- **Who may see a certificate?** Only the account that uploaded it. An account stands for a lab,
  and anyone who can reach the server may make one.

## Rules that must always hold
1. No mix is certified unless, for at least three minutes, every component's highest and lowest
   readings were within 0.2% of its certified value of each other.
2. A trace that did settle is never turned away as unsettled. One that didn't is told its longest
   stretch, and the component that kept drifting. If the search can't tell in time, it says so.
3. The corrected pressure is the measured pressure times 288.15 over the temperature in kelvin.
4. A trace whose timestamps don't increase strictly is refused, with its first offending line.
5. A refused upload leaves nothing stored.
6. A certificate is issued once, is never lost or changed, and its trace downloads byte for byte.
7. No lab sees another lab's certificates or traces.
