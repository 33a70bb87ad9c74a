# What the Failures Shared

This is a TCP server for anyone who has to say which requests an outage hit. You upload counts of
successes and failures for a normal period and a troubled one, divided by attributes such as region,
version and device. A search then streams the short combinations of those that explain the rise in
failures. While it runs, you can test your own guesses and exclude causes that you already know.

## Run a search
Build the server and start it. It keeps uploads in memory, and has no sign-in or TLS, so listen only
where you trust everyone.

    stet build
    tmp/main --listen 127.0.0.1:7000

In another terminal, run this with bash, from the same folder. It uploads a CSV file under the name
`checkout`, guesses that the region `ap` was hit, starts a search, and prints the replies.

    exec 3<>/dev/tcp/127.0.0.1/7000
    { echo 'u upload checkout'; cat example/checkout.csv; echo; echo .
      echo 'g guess checkout region=ap'; echo 's search checkout'; } >&3
    sed '/"event":"done"/q' <&3

The search finds that version 2 broke in the EU, and then that Smart TVs broke too. The guess isn't
borne out. The failure rate in `ap` rose from 3% to 14%, but only because its kiosks, which always failed
a lot, got busier. Each reply is one line of JSON. Here is the second finding, spread over several lines:

    {"event":"finding","call":"s","rank":2,"labels":{"device":"Smart TV"},"verdict":"worse",
     "matched":{"normal":{"successes":4950,"failures":50},
                "troubled":{"successes":4250,"failures":750},"extra_failures":700},
     "credited":{"normal":{"successes":3960,"failures":40},
                 "troubled":{"successes":3600,"failures":400},"extra_failures":360}}

Your own CSV needs a header, with the columns `period` (`normal` or `troubled`), `successes` and
`failures`. Each other column is an attribute.

## Read the answers
A **label** is an attribute and a value, such as `region=eu`, and a **group** is the requests that have
some labels. A **cell** is the requests that have the same value for every attribute, so rows that repeat
those values are added up. The **mix** is how the traffic is shared among the cells.

Successes and failures are exact. **Extra failures** are an estimate of how many more requests failed
than would have if each cell had kept its normal rate. So a change of mix adds none on average.

A guess gets one of five verdicts. A group is **blamed** if it gets one of the first two.

| Verdict | Meaning |
|-|-|
| `worse` | The same kinds of request fail more than they did, by more than chance. |
| `new` | Traffic that the normal period barely saw, such as a new version, fails far more than similar traffic did. |
| `mix` | The failure rate rose, but mostly because the mix changed. |
| `no_evidence` | Any rise could be chance. |
| `too_small` | The group is below the **minimum size**, which is 100 troubled requests unless you set another. |

A **finding** is a group that a search blames, and one with no labels means "everything else". Its
`matched` counts all the requests with its labels. Its `credited` counts only those that nothing earlier
took, so **add up `credited` in a postmortem.** Above, it leaves out the TVs that the first finding took.
A finding is judged by its credited requests alone, so one that only restates another is dropped.

A search ends with `done`, which divides all requests four ways. They're `explained` by a finding,
`excluded` by you, set aside as `too_small` to blame, or `unexplained`.

## What's proved, and what's only tested
The compiler proves these for every upload, from the rows that the CSV reader gives to each answer before
it's written as JSON:
- The successes and failures of a guess or a finding are exactly the sums of the uploaded rows that it
  covers, and the four shares in `done` add up to the upload.
- No failure is credited to two findings, or to one that comes after you've excluded it.
- A group whose cells all kept or lowered their failure rates is never `worse`, whatever the mix did.
- A group is never blamed if it's below the minimum size, or unless it shows extra failures.

These are only tested:
- The server reads CSV and requests correctly, writes correct JSON, and answers guesses during a search.
- A search finds the real causes, names no more than was hit, and ends.
- The extra failures are a fair estimate, and luck gets a group blamed under one time in twenty.

In a few cases, a change of mix **can** still make a group `new`. The fine print below gives those, and ends
with all that's proved and tested.

# The fine print

## The protocol
A request is a line of words: an id that you choose for the call, a verb, and its arguments. Quote words
as in a shell, as in `'device=Smart TV'`. The server sends events, each with its kind in `event` and the
id in `call`. Every request gets one reply, in order, and a search's later events arrive between those.

An upload is kept as an **incident**, under a NAME. A SEARCH is the id of a `search` call on this
connection. Labels can come in any order, and those that give an attribute several values match any of
them. So `region=eu host=h1 host=h2` means the requests in `eu` on either host.

| Verb and arguments | Reply | What it does |
|-|-|-|
| `upload NAME [min=100]` | `incident` | Reads CSV, up to a line that is just `.`. `min` is the minimum size. |
| `copy NAME NEW without=ATTRIBUTE…` | `incident` | Makes the incident NEW from NAME, without these attributes. |
| `list` | `incidents` | Lists the incidents' names. |
| `drop NAME` | `ok` | Removes an incident. Searches that have begun carry on. |
| `guess NAME [LABEL…]` | `guess` | Counts and judges the requests that have these labels, as one group. |
| `search NAME [depth=3] [values=1] [pause=N]` | `started` | Streams each `finding`, of at most `depth` attributes with at most `values` values each, and then `done`. It sends `working` after each quiet second, and `paused` after N findings. |
| `exclude SEARCH LABEL…` | `excluded` | Keeps these requests out of all the credit that follows. The reply counts what it `removed`. |
| `more SEARCH [pause=N]` | `ok` | Lets a paused search go on. |
| `cancel SEARCH` | `canceled` | Ends a search, which sends nothing more. The reply divides the requests as `done` does. |

A small search ends in an instant, so to steer one, give it `pause=0` or `pause=1`.

Blank lines are skipped. So the example's `echo` before the `.` is harmless, and it ends the last row of a
file that has no final line break. If the `.` never comes, because the client closes its sending side or
is silent for a minute, the upload gets a `bad_data` error, no incident is made, and the connection closes.

A refused call gets an `error`, with a `message` and a `code`. The codes are `bad_request`, `bad_data`,
`too_large`, `unknown`, `exists` and `full`.

## Size and speed
An upload can have 64 MiB, 12 attributes, 250,000 cells and 10^12 requests. A value can have 200 bytes,
and a line 8 KiB. A search's depth is at most 4. A connection can have 16 searches, and the server holds
1,000 incidents, counting copies.

At the largest size, an upload takes up to ten seconds or so, as does each finding. All searches share
one core. A guess during one takes up to a tenth of a second, or a few tenths while a finding that lists
over 100,000 values is sent. Among 250,000 small customers, a search takes up to three or four times as
long if some broke, however many. A copy takes under a second, and up to as much memory as its original.

## What the counts can hide
- A shift of traffic within a cell, by some attribute that you didn't upload, can't be seen.
- A column that records the outcome, such as `status`, makes an outage look like `mix`, in a copy too.
  Leave it out of the upload.
- A group is blamed only if its extra failures are above zero. So a region where one version broke isn't
  blamed if a better version more than made up for it, though that version in that region can be.

## When small groups broke
A **slice** is the part of a group that has one value of some attribute. A search **narrows** a group to
the slices that were hit, if the rest was spared. But it doesn't name slices that are below the minimum
size, such as two small customers in a region, and doesn't blame the region for them. It sets them aside
under `too_small`, and carries on. **Extra failures under `too_small` are a reason to upload again with a
lower `min`.**
- The slices need nearly all of the group's extra failures, and several together have to be a small share
  of its traffic. Otherwise the wide finding stays, as it does where a great many small customers broke.
  NOTES.md has the exact rules.
- A few broken small customers who share some labels by luck can get that tiny group named.
- Slices are only set aside from a group that was about to be blamed. If there's none, they stay
  `unexplained`.
- A guess is never narrowed, so one at the wide group can still be `worse` or `new`.

## When cells are thin
A cell is **thin** if it had under 100 normal requests, and has over ten times as many now. Its normal
rate is then estimated from its **peers**. Those are the groups around it that had at least 100 normal
requests, and that share one of its labels, or two, or all but one. A group that shares three is a peer
too, if it clearly failed more than the others. So busier traffic isn't blamed for failing as one of
those groups always did, and if it really fails far more, it's blamed as a group. In an answer,
`new_traffic` shows the share of the figures from thin cells that appeared, or far outgrew their peers.

Where a thin cell's peers all failed at about the same rate, its extra failures are measured from about
that rate, unless its own past stands out above them. **Where they disagree, the estimate can be far
off,** either way, since it adds up what each of the cell's labels seems to do. Three labels that failed
5%, 10% and 15%, where other traffic failed 1%, are expected to fail 28% together, so an outage there that
fails 25% isn't blamed.

A group's **odds** are its failures for each success. A group isn't `new` if it had at least 100 normal
requests of its own, its odds no more than doubled, and any rise could be luck, by the same test of chance
that `worse` has to pass. That goes for any number of labels. A narrower group whose own rate rose can
still be blamed.

Where the normal period saw too little to settle it, **a thin cell is taken to be like its peers, but only
its own past can show that it got worse.** That has these limits:
- Traffic that was too rare to be a peer can be blamed as `new`, if it always failed at over twice the
  odds of all its peers.
- Normal requests without a failure excuse nothing, even a hundred of them. So traffic that had none by
  luck can be `new` when it only got busier.
- Groups of four labels aren't peers, in an upload of six attributes or more. Failure-prone traffic that
  takes four labels to pick out can show extra failures with no change at all. If it gets busier, a wider
  group can be blamed as `new`. So before you quote a `new` finding, guess at its slices, or upload just
  five attributes, which makes each group of four labels a peer.
- A cell with 100 normal requests is judged by its own past, however much it grew. One that goes from
  1 failure in 100 to 10,000 in 100,000 is `no_evidence`, though with 99 it would be thin, and `new`.
- A real outage is `new`, and not `worse`, if too few of its cells have requests in both periods.
  A rise from 15% to 65% needs them to have had a hundred normal requests or so. Leaving an attribute
  with many values out of the CSV helps, and leaving it out of a copy doesn't.
- Such an outage is missed unless it fails at over twice the odds of the peers that failed most. Peers
  with few failures get more room than that: one failure in 100 allows nearly 6%. Thin cells and the
  rest are tested apart, so an outage of a hundred requests or so can be missed if it has some of each.

## Several values at once
In `example/deploy.csv`, two hosts broke in two regions, so a plain search gives four findings. To get
just one, let each attribute have a **list** of values. Run this after the first example:

    { echo 'u upload deploy'; cat example/deploy.csv; echo; echo .
      echo 's search deploy values=10'; } >&3
    sed '/"event":"done"/q' <&3

In `labels`, a list is in byte order, and a single value is a string. A guess or a finding with a list
has a **part** for each value of each list, in that order. Here is the finding, without its `matched` and
its last three parts:

    {"event":"finding","call":"s","rank":1,"labels":{"region":["ap","eu"],"host":["h1","h2"]},
     "verdict":"worse",
     "credited":{"normal":{"successes":3960,"failures":40},
                 "troubled":{"successes":2800,"failures":1200},"extra_failures":1160},
     "parts":[{"attribute":"region","value":"ap",
               "figures":{"normal":{"successes":1980,"failures":20},
                          "troubled":{"successes":1400,"failures":600},"extra_failures":580},
               "verdict":"worse"}]}

A part counts and judges just the requests with its value, among `matched` for a guess and among
`credited` for a finding. Its extra failures are rounded by themselves. So
`g guess deploy region=eu host=h1 host=h3` is `worse`, and its parts show that `h1` was hit and `h3` wasn't.

**A list that you pick after seeing the counts can make luck look like evidence.** The unluckiest few of
many healthy hosts can be `worse` together, since the test of chance doesn't allow for every list that
you might have picked. Also, a long list from a finding may not fit in the line of a guess or an exclusion.

Each combination of a finding's values is a **member**. A search picks a group as usual, and then adds
the members that were hit about as hard, by the rules in NOTES.md. What's left out stays for later findings.

## Leaving attributes out
To get findings in terms that your readers know, **copy** an incident without the other attributes. Run
this after the last example, and the search gives two findings, `{"region":"ap"}` and `{"region":"eu"}`,
with 580 extra failures each:

    { echo 'c copy deploy wide without=host'; echo 's search wide'; } >&3
    sed '/"event":"done"/q' <&3

Give `without` once for each attribute, up to all of them. The copy has the original's minimum size and
total counts. It's an incident like any other, which can be copied again, and outlasts the original.

An attribute that was left out is never shown, and a call that gives it is refused as `unknown`. So an
outage of a few hosts, however small they are, is reported under the attributes that remain, if such a
group can be blamed. Hosts that were each hit hard may be lost in a large, healthy region.

**A copy isn't quite the same as uploading without the column,** because its cells and their peers are
still those that were uploaded. In a copy of `checkout` without `device`, a guess at `region=ap` is still
`mix`, where such an upload would call it `worse`. Likewise, an outage on hosts that the normal period
never saw is still `new`. A group has the same figures as in the original, and usually the same verdict:
with fewer groups to try, the test of chance is a little easier.

The price is that a copy can miss an outage that such an upload would find. If a region's hosts were all
replaced, no cell has both periods, so the region can't be `worse`, even in a copy without `host`. It's
`new` if it fails at over twice the odds of its peers, and a rise from 20% to 33% is `no_evidence`. If you
know that the new hosts serve the same traffic as the old, upload the CSV again without that column.

## All that's proved
These hold for every answer that's given. They start from the rows that the CSV reader gives and the
words of a call, and they end at an event, before it's written as JSON. Here, "counts" are the successes
and failures of each period, and not the extra failures.

**Counts**
- The counts in a guess, in a finding's `matched` and in an upload's total are exactly the sums of the
  uploaded rows that have the labels shown. A guess shows the labels that you gave.
- A finding's `credited` and an exclusion's `removed` are those same sums, without the rows that the
  search had already credited, excluded or set aside. A search in progress never forgets one of those.
- That goes for lists too, which are in byte order and repeat no value. A guess or a finding has `parts`
  just if it has a list. Each part has the exact counts for its value, and each list's parts add up to
  the whole.
- In `done` and `canceled`, the counts of the four shares add up to the upload. `explained` is the sum of
  the findings' `credited`, and `excluded` is the sum of the exclusions' `removed`.

**Exclusions**
- A confirmed exclusion goes to the search that you named, with the labels that you gave, and no later
  finding of that search is credited with a row that has them. No other search changes, and a refused
  exclusion changes none.
- Starting or canceling a search changes no other, and `more` changes nothing but when a search pauses.
  A search that's `done` or `canceled` has ended.

**Copies**
- A copy has its original's rows and minimum size, and just the attributes that weren't left out. So all
  that's proved here holds for it too, and no labels or parts have an attribute that was left out.
- A group in a copy is judged by the uploaded cells that are in it. So it's never `worse` if they all kept
  or lowered their rates, even if they differ only in what was left out.

**Blame.** A finding is judged by the cells that it's credited with, a guess by all that it matches, and a
part by its own share of those.
- None of them is blamed if it's below the minimum size, or unless its extra failures are above zero.
- A group is `worse` only if its cells, each compared with its own normal period, together have clearly
  more failures than an unchanged rate would give them. The margin is at least about two failures, and
  over 2.4 standard deviations. Only a thin cell can be left out of the sum.
- A group is `new` only if its thin cells together have more failures than they're allowed, by that same
  margin. Each may fail at twice the normal odds of any group of one or two labels around it that had 100
  normal requests. So a group is never `new` if each of its thin cells is within that.
- A search tries many groups, so each incident has a wider margin of its own, which all blame clears too.
- A group that had at least 100 normal requests, and whose own failure rate didn't rise, is never `new`.
- A group's own past can't save it from being `new` if it had under 100 normal requests, or if its odds
  more than doubled, so long as it has extra failures. That a guess or a search then reports it is only
  tested.

## What's checked on every call
If any of these were false, the server would end that connection and not give a wrong answer.
- Each member that a finding credits with troubled requests would be blamed by itself.
- Each slice that's set aside is below the minimum size, not counting the requests that the search had
  already credited, excluded or set aside.
- No two attributes have the same name, since an upload that repeats a column's name is refused.

## All that's only tested
- The server splits the CSV into fields and a request into words, reads `min` and the words of a `copy`,
  stores and finds an incident by its name, passes each verb to its handler, and writes the JSON. A test
  checks every reply to generated calls against a plain list of the rows.
- Every column but `period`, `successes` and `failures` becomes an attribute. The rules on blame depend on
  that, since a change of mix in a lost column could be called `worse`.
- Valid calls are accepted, a guess is answered during a search, and a connection's replies and events
  come in order. Making or dropping a copy changes no other answer.
- A search finds the real causes, narrows them to the requests that were hit, chooses the right slices to
  set aside, and ends. A server that blamed nobody, or only wide groups, would keep the proved rules.
- A search leaves no group within its depth, with one value for each attribute, that could still be blamed
  for the `unexplained` requests. A test tries every group of drawn uploads.
- A search keeps the other rules for members, and lists all that it can. A test checks drawn outages
  against a slow, plain reading of them. Each value has just one part, and the parts are in order.
- An incident's margin is wide enough that luck gets a group blamed under one time in twenty. The tests
  draw uploads with up to three failure-prone groups, whose volumes fall to as little as a twentieth or
  rise up to forty times, or with dozens of such cells that the normal period never saw. They don't cover
  a list that you pick by its counts.
- `extra_failures` has the right value. A change of mix adds none on average, and a thin cell's are
  measured from the rate that its peers agree on.
- The server tells `mix` from `no_evidence`, and finds the peers that share three labels or all but one.
  It decides which thin cells are `new_traffic`, and so are left out of `worse`, and which rises of up to
  twice the odds are put down to luck.
- A search takes no longer than this page says. A test counts its steps, and `slow/customers.py` times the
  largest size.
