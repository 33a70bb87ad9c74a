# Notes

## Open questions
- **Should two broken small customers get a tiny group named, if they only share it by luck?** With 100
  of 250,000 broken, about half of the uploads that I drew have two in one group of a few customers, with
  three labels. Today that group is a finding, and the rest are `too_small`, since several slices are only
  set aside if they have under a tenth of its requests. The same rule names a rack of small hosts
  that broke.

## What must always hold
1. The counts that I'm shown are exactly those in my upload.
2. No failure is credited to two findings.
3. A group is never said to have got worse when only the mix of traffic changed.
4. A group below the minimum size is never blamed. Only such groups are set aside as `too_small`.
5. Once my exclusion is confirmed, no later finding is credited with any of its requests.
6. A search in progress never keeps me from testing a guess.
7. A change of mix among traffic that the normal period knew well gets no group blamed, as `worse` or
   as `new`, more than one time in twenty. Traffic is known well if a group of one or two labels around
   it had at least 100 normal requests that already failed about that often.
8. A group that had at least 100 normal requests, and whose own failure rate didn't rise, is never `new`.
9. A finding never lists a value that wasn't hit: each member that it credits with troubled requests
   would be blamed by itself.
10. For each attribute with a list, the parts add up to the whole exactly, in all four counts.
11. A copy's successes and failures are exactly the sums of the uploaded rows that have the labels shown.
12. Making or dropping a copy changes no answer about another incident, or from a search in progress.
13. A change of mix alone adds no extra failures on average, however thin the cells are.
14. No guess, finding or part is `worse` or `new` unless its extra failures are above zero.
15. When a search is done, no group within its depth, with one value for each of its attributes, could
    still be blamed for the requests that it left unexplained.

These hold with lists too, and a part's verdict keeps the same rules as a guess's. They also hold in a
copy, where the mix and what's known well still go by all the attributes that were uploaded.

## Other rules
- Findings come best first, by extra failures squared over troubled requests, less 1% for each label.
  Narrowing, described next, can put one out of that order. So can a list, which takes the place of the
  group that it began with.
- A group is narrowed to a slice that was hit if one more label, or two, show that a tenth of its
  traffic was clearly spared. Each such slice is then a finding, or a member of one, however many there
  are. An outage that missed less than that is one wide finding. So is one whose slices are past the
  search's depth, or are each too small to blame and aren't set aside.
- It's also narrowed if half its extra failures come from other slices that show no rise of their own.
  Those stay `unexplained`. A guess is never narrowed, so one part of a group can make it `worse`.
- It isn't narrowed by labels whose slices differ only as luck would have them, if four fifths of its
  extra failures are in a thousand or more cells that would each be blamed but for their size.
- Before several small slices are set aside, any narrower group that can be blamed, and was hit at
  least half as hard as they were, is named. So racks that are made of small hosts are still findings.
- A member can add a value to several lists at once. So broken hosts that each serve one region can
  be one finding across regions.
- A member is a piece of a wider outage if a search would name that before it, unless it was hit over
  twice as hard. So a mild rise everywhere doesn't keep broken hosts off a list.
- A wider outage is any group of fewer attributes, the member's own or others, that has all of the
  member's troubled requests and some more. It's judged without the group that was picked.
- Chance alone gets a search to call some group `worse` under one time in twenty, and in
  practice far less. More attributes and values make the test stricter, for guesses too. In a copy,
  only those that remain count.
- A group's size is its troubled requests. For a finding, only those that it's credited with count.
- A thin cell is `new_traffic` if it had no normal requests, or grew over ten times as much as each of
  its peers. Only the other cells can show that a group got `worse`.
- A group that its peers show to be failing is `new`, even if none of it is `new_traffic`, unless its
  own past is proof enough alone, which makes it `worse`, or failed about as often, which clears it.
- A thin cell with no peers is compared with all normal traffic. Its extra failures are measured from
  its own rate only if that was clearly above its most fragile peers'.
- Peers failed at about the same rate if the lowest is within a quarter of the highest, or within luck.
  The rate that's used can be outside their range by as much as they differ, and by luck. So it's rough
  where a peer had only a few failures, since forcing it there would break rule 13.
- Where a group of three labels was fragile, but not clearly so, a surge of it can show too many
  extra failures.
- A group's extra failures are never shown as more than its failures, or less than minus its successes.
  Blame goes by the whole number that's shown, so under half a failure counts as none.
- A guess looks at the whole incident, whatever a search has found or excluded.
- An exclusion doesn't take back a finding that was already sent.
- Labels match exactly, and one that no row has is refused. A value may be empty.
- An upload never replaces an incident, and needs some requests in each period.
- In a copy, `without=` names an attribute that no incident has, so it's `unknown`. A bare `without` is
  `bad_request`.
- An upload's `.` needs its own line break. Without one it could be the start of a row that was cut
  off, so it counts as missing.
- Names and call ids are 1 to 64 letters, digits, `-`, `_` or `.`. Blank lines are skipped.
- A connection is closed after a line that isn't a request or is too long, a CSV line with an open
  quote, or an upload of too many bytes. It's also closed after an idle hour, after a minute's silence
  or ten minutes in all within a request, or if it uses 2 GiB. Sixteen searches of the largest upload
  can use that much, if its attributes have 100,000 values each. So can about fourteen that each build a
  list from 250,000 values. A search that's working through small groups holds up to 50 MB more.
- A connection's searches wait while it uploads or copies, and end when it does. A client that only
  closes its sending side still gets their findings.
