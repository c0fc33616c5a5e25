# Notes

## Open questions
SPEC.md is a brief, so these were decided here. The owner may want them otherwise.

- **How many stations are enough, and what is the tolerance?** Both are options. By default four
  stations have to be within 0.5 s of the times that one location and one origin predict.
- **When does a deadline start?** When the report is read, and not when its search starts. An
  overloaded worker skips searches and says so, since a late warning is of no use.
- **What is chatter?** Too many reports that support no quake. In a swarm every honest station
  reports often, so a plain rate limit would silence the network when it's needed most.

## Rules that must always hold
1. No quake is announced or revised unless enough distinct stations agree within the tolerance.
2. A report supports at most one current quake, after every line of output.
3. A quake's update numbers only rise, and nothing follows its withdrawal.
4. A slow search never overwrites an estimate that is based on newer evidence.
5. A chattering station can't crowd out the rest: nobody else loses a report because of it.
6. Every search ends by its deadline, and a stream of new reports can't keep canceling it.
