# Notes

## Open questions
There are none.

## What must always hold
1. The successes and failures that I'm shown, for an upload or a copy, are exactly the sums of my rows
   that have the labels shown. So the parts of each list add up to the whole.
2. No failure is credited to two findings, or to one that comes after I've excluded it.
3. A change of mix alone never makes a group `worse`, and adds no extra failures on average, however thin
   the cells are. Among well-known traffic, it gets a group blamed at most one time in twenty, even as
   `new`. Traffic is well known if a group of one or two labels around it had at least 100 normal
   requests that already failed about that often. The mix, and what's well known, go by all the
   attributes that were uploaded, even in a copy.
4. A group that had at least 100 normal requests, and whose own failure rate didn't rise, is never `new`.
5. No guess, finding or part is blamed if it's below the minimum size, or unless its extra failures are
   above zero.
6. Only groups below the minimum size are set aside as `too_small`.
7. A finding never lists a value that wasn't hit: each member that it credits with troubled requests
   would be blamed by itself.
8. When a search is done, no group within its depth, with one value for each of its attributes, could
   still be blamed for the requests that it left unexplained.
9. A search in progress never keeps me from testing a guess.
10. Making or dropping a copy changes no answer about another incident, or from a search in progress.

## Other rules
README.md explains the terms.

### What a search names
- Findings come best first, by extra failures squared over troubled requests, less 1% for each label.
  Narrowing can put one out of that order. So can a list, which takes the place of the group that it
  began with.
- A group is narrowed to a slice that was hit if one more label, or two, show that a tenth of its
  traffic was clearly spared. Each such slice is then a finding, or a member of one, however many there
  are. An outage that missed less than that is one wide finding. So is one whose slices are past the
  search's depth, or are each too small to blame and aren't set aside.
- It's also narrowed if half its extra failures come from other slices that show no rise of their own.
  Those stay `unexplained`.
- It isn't narrowed by labels whose slices differ only as luck would have them, if four fifths of its
  extra failures are in a thousand or more cells that would each be blamed but for their size.
- Small slices are set aside only if they're of one attribute, have four fifths of the group's extra
  failures, and leave a rest that can't be blamed. So the wide finding stays if luck gives the rest over a
  fifth. One slice is set aside if the rest was clearly spared. Several are if each would be blamed but
  for its size, and together they have under a tenth of the group's troubled requests.
- Before several small slices are set aside, any narrower group that can be blamed, and was hit at
  least half as hard as they were, is named. So racks that are made of small hosts are still findings.
- A search adds values to the attributes of the group that it picked until no more can be added. Going by
  the requests that it hasn't yet credited, excluded or set aside, each added member:
  - would be blamed by itself, with the same verdict as that group,
  - has from half to twice that group's extra failures for each troubled request,
  - wouldn't be narrowed, or have some of it set aside,
  - and isn't just a piece of a wider outage that fewer attributes would name.
- A member with no troubled requests left is no obstacle, but each value needs a member that has some. No
  value is added that would leave the whole unblamed.
- A member can add a value to several lists at once. So broken hosts that each serve one region can
  be one finding across regions.
- A member is a piece of a wider outage if a search would name that before it, unless it was hit over
  twice as hard. So a mild rise everywhere doesn't keep broken hosts off a list. A wider outage is any
  group of fewer attributes, the member's own or others, that has all of the member's troubled requests
  and some more. It's judged without the group that was picked.

### Verdicts and extra failures
- More attributes and values make the test of chance stricter, for guesses too.
- A guess looks at the whole incident, whatever a search has found or excluded.
- A thin cell is `new_traffic` if it had no normal requests, or grew over ten times as much as each of
  its peers. Only the other cells can show that a group got `worse`.
- A group that its peers show to be failing is `new`, even if none of it is `new_traffic`, unless its
  own past is proof enough alone, which makes it `worse`, or failed about as often, which clears it.
- A thin cell with no peers is compared with all normal traffic. Any thin cell's extra failures are
  measured from its own rate only if that was clearly above the rate of the peers that failed most.
- Peers failed at about the same rate if the lowest is within a quarter of the highest, or within luck.
  The rate that's used can be outside their range by as much as they differ, and by luck. So it's rough
  where a peer had only a few failures, since forcing it there would break rule 3.
- Where a group of three labels was fragile, but not clearly so, a surge of it can show too many
  extra failures.
- A group's extra failures are never shown as more than its failures, or less than minus its successes.
  Blame goes by the whole number that's shown, so under half a failure counts as none.

### Calls and connections
- Names and call ids are 1 to 64 letters, digits, `-`, `_` or `.`.
- Labels match exactly, and one that no row has is refused. A value may be empty.
- An upload never replaces an incident, and needs some requests in each period.
- An upload's `.` needs its own line break. Without one it could be the start of a row that was cut
  off, so it counts as missing.
- In a copy, `without=` names an attribute that no incident has, so it's `unknown`. A bare `without` is
  `bad_request`.
- A connection is closed after a line that isn't a request or is too long, a CSV line with an open
  quote, or an upload of too many bytes. It's also closed after an idle hour, after a minute's silence
  or ten minutes in all within a request, or if it uses 2 GiB. Sixteen searches of the largest upload
  can use that much, if its attributes have 100,000 values each. So can about fourteen that each build a
  list from 250,000 values. A search that's working through small groups holds up to 50 MB more.
- A connection's searches wait while it uploads or copies, and end when it does. A client that only
  closes its sending side still gets their findings.
