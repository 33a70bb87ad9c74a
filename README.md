# What the Failures Shared

A TCP server that finds the combinations of request attributes that explain an error spike.
Upload counts of successes and failures for a normal and a troubled period. A search then streams its
findings, while you test guesses and exclude known causes on the same connection.

    stet build
    tmp/main --listen 127.0.0.1:7000

In another terminal, with bash (or type the same lines into `nc`):

    exec 3<>/dev/tcp/127.0.0.1/7000
    { echo 'u upload checkout'; cat example/checkout.csv; echo; echo .
      echo 'g guess checkout region=ap'; echo 's search checkout'; } >&3
    sed '/"event":"done"/q' <&3

The search finds that version 2 broke in the EU, and then that Smart TVs broke too. The guess gets
the verdict `mix`: the failure rate in `ap` rose from 3% to 14%, but only because its kiosks, which
always failed a lot, got busier. Here is the second finding, spread over several lines. It isn't
credited with the TVs that the first one took.

    {"event":"finding","call":"s","rank":2,"labels":{"device":"Smart TV"},"verdict":"worse",
     "matched":{"normal":{"successes":4950,"failures":50},
                "troubled":{"successes":4250,"failures":750},"extra_failures":700},
     "credited":{"normal":{"successes":3960,"failures":40},
                 "troubled":{"successes":3600,"failures":400},"extra_failures":360}}

Incidents are kept in memory, and there's no sign-in or TLS, so listen only where you trust everyone.

## The protocol
A request is a line of words: an id that you choose for the call, a verb, and its arguments. Quote
words as in a shell, as in `'device=Smart TV'`. Each event is a line of JSON, with its kind in
`event` and the id in `call`. Every request gets one reply, in order, and a search's later events
arrive between those. A LABEL is `attribute=value`, and a SEARCH is the id of a `search` call on
this connection. Labels that give an attribute several values match any of them, so
`region=eu host=h1 host=h2` means the requests in `eu` on either host. Their order doesn't matter.

| Verb and arguments | Reply | What it does |
|-|-|-|
| `upload NAME [min=100]` | `incident` | Reads CSV, up to a line that is just `.`. `min` is the fewest troubled requests that a group needs to be blamed. |
| `copy NAME NEW without=ATTRIBUTE…` | `incident` | Makes the incident NEW from NAME, without these attributes. |
| `list` | `incidents` | Lists the incidents' names. |
| `drop NAME` | `ok` | Removes an incident. Searches that have begun carry on. |
| `guess NAME [LABEL…]` | `guess` | Counts and judges the requests that have these labels, as one group. |
| `search NAME [depth=3] [values=1] [pause=N]` | `started` | Streams each `finding`, of at most `depth` attributes with at most `values` values each, and then `done`. It sends `working` after each quiet second, and `paused` after N findings. |
| `exclude SEARCH LABEL…` | `excluded` | Keeps these requests out of all the credit that follows this reply. |
| `more SEARCH [pause=N]` | `ok` | Lets a paused search go on. |
| `cancel SEARCH` | `canceled` | Ends a search, which sends nothing more. |

A small search ends in an instant, so to steer one, give it `pause=0` or `pause=1`.

The CSV has a header, with the columns `period` (`normal` or `troubled`), `successes` and `failures`.
Each other column is an attribute. Rows with the same values are added up, into what's called a cell.
Blank lines are skipped, so the `echo` before the `.` above is harmless, and it ends the last row of a
file that has no final line break. If the `.` never comes, because the client closes its sending side or
is silent for a minute, the upload gets a `bad_data` error and the connection closes. No incident is made.

A refused call gets an `error`, with a `message` and a `code`: `bad_request`, `bad_data`,
`too_large`, `unknown`, `exists` or `full`. The limits are 64 MiB, 12 attributes, 250,000 cells and
10^12 requests in an upload, 200 bytes in a value, 8 KiB in a line, a depth of 4, 16 searches on a
connection, and 1,000 incidents, counting copies. At the largest size, an upload takes up to ten seconds
or so, as does each finding of a search, and a guess during it takes up to a tenth of a second. A finding
that lists over 100,000 values can hold it up for a few tenths, as it's sent. All searches share one core.
Among 250,000 small customers, a search takes up to three or four times as long if some broke, however
many. A copy takes under a second, and up to as much memory as its original.

## Reading the answers
Successes and failures are exact. `extra_failures` is an estimate, of how many more requests failed
than would have if each cell had kept its normal rate. So a shift of traffic between cells adds none
on average. A shift within a cell, by some attribute that you didn't upload, can't be seen.
A column that records the outcome, such as `status`, makes an outage look like `mix`, in a copy too.
Leave it out of the upload.

| Verdict | Meaning |
|-|-|
| `worse` | The same kinds of request fail more than they did, by more than chance. |
| `new` | Traffic that the normal period barely saw, such as a new version, fails far more than similar traffic did. `new_traffic` shows the part of the figures from cells that appeared, or far outgrew the traffic around them. |
| `mix` | The failure rate rose, but mostly because the traffic changed. |
| `no_evidence` | Any rise could be chance. |
| `too_small` | The group is below the minimum size. |

**A group is `worse` or `new` only if its extra failures are above zero.** That goes for a guess by all
that it matches, a finding by what it's credited with, and a part by its share. So a region where one
version broke isn't blamed if a better version more than made up for it, though that version in that
region can be.

A finding is `worse` or `new`. Its `matched` has all requests with its labels, and its `credited`
only those that nothing earlier took, so add up `credited` in a postmortem. It's judged by those
alone, which is what drops a restatement. One with no labels means "everything else". `done` and
`canceled` divide all requests into `explained`, `excluded`, `too_small` and `unexplained`.

### Several values at once
In `example/deploy.csv`, two hosts broke in two regions. Upload it as `deploy`, and a plain search gives
four findings. `s search deploy values=10` gives one, which is shown here without its `matched` and
its last three parts:

    {"event":"finding","call":"s","rank":1,"labels":{"region":["ap","eu"],"host":["h1","h2"]},
     "verdict":"worse",
     "credited":{"normal":{"successes":3960,"failures":40},
                 "troubled":{"successes":2800,"failures":1200},"extra_failures":1160},
     "parts":[{"attribute":"region","value":"ap",
               "figures":{"normal":{"successes":1980,"failures":20},
                          "troubled":{"successes":1400,"failures":600},"extra_failures":580},
               "verdict":"worse"}]}

In `labels`, several values are a list in byte order, and one is a string. A guess or a finding with a
list has `parts`, with an entry for each value of each list, in that order. An entry counts and judges
just the requests with its value, among `matched` for a guess and among `credited` for a finding. So
`g guess deploy region=eu host=h1 host=h3` is `worse`, and its parts show that `h1` was hit and `h3`
wasn't. Each list's parts add up to the whole in successes and failures. Extra failures are rounded
for each.

**A list that you pick after seeing the counts can make luck look like evidence.** The unluckiest few of
many healthy hosts can be `worse` together, since the test of chance doesn't allow for every list that
you might have picked. A request's line is still limited to 8 KiB, so a long list from a finding may
not fit in a guess or an exclusion.

A search picks a group as usual, and then adds values to that group's attributes until no more can be
added. Each combination of a finding's values is a member. Going by the requests that the search hasn't
yet credited, excluded or set aside, each added member has to meet all of these:
- It would be blamed by itself, with the same verdict as the group that was picked.
- It has from half to twice that group's extra failures for each troubled request.
- A search wouldn't narrow it, or set part of it aside.
- It isn't just a piece of a wider outage that fewer attributes would name.

A member with no troubled requests left is no obstacle, but each value needs a member that has some. No
value is added that would leave the whole unblamed. What's left out stays for later findings.

### Leaving attributes out
To get findings in terms that your readers know, copy an incident without the other attributes. With
`example/deploy.csv` uploaded as `deploy`:

    c copy deploy wide without=host
    s search wide

The search now gives two findings, `{"region":"ap"}` and `{"region":"eu"}`, with 580 extra failures each.
Give `without` once for each attribute, up to all of them. The copy has the original's minimum size and
total counts. It's an incident like any other, which can be copied again, and outlasts the original.

An attribute that was left out is never shown, and a call that gives it is refused as `unknown`. So an
outage of a few hosts, however small they are, is reported under the attributes that remain, if such a
group can be blamed. Ones that were each hit hard may be lost in a large, healthy region.

**A copy isn't quite the same as uploading without the column,** because it still compares each uploaded
cell with its own past. In a copy of `checkout` without `device`, a guess at `region=ap` is still `mix`,
where such an upload would call it `worse`. Likewise, an outage on hosts that the normal period never
saw is still `new`. A group has the same figures as in the original, and usually the same verdict: with
fewer groups to try, the test of chance is a little easier. Wherever this page speaks of cells and their
peers, it means those that were uploaded.

The price is that a copy can miss an outage that such an upload would find. If a region's hosts were all
replaced, no cell has both periods, so the region can't be `worse`, even in a copy without `host`. It's
`new` if it fails at over twice the odds of its peers, and a rise from 20% to 33% is `no_evidence`. If you
know that the new hosts serve the same traffic as the old, upload the CSV again without that column.

### When small groups broke
A search doesn't blame a wide group for a few slices of it that are below the minimum size, such as
two small customers in a region. It counts them under `too_small`, doesn't name them, and carries on.
**Extra failures under `too_small` are a reason to upload again with a lower `min`.**

The slices are values of one attribute. They need four fifths of the group's extra failures, and the
rest of the group mustn't be to blame without them. One slice is set aside if the rest was clearly
spared. Several are if each would be blamed but for its size, and together they have under a tenth of
the group's troubled requests.
- Otherwise the wide finding stays, so an outage of a great many small customers has one. It also
  stays if luck gives the rest over a fifth of the extra failures.
- Small groups are only set aside from a group that was about to be blamed. If there's none, they
  stay `unexplained`.
- A few broken small customers who share some labels by luck can get that tiny group named.
- A guess is never narrowed, so one at the wide group can still be `worse` or `new`.

### When cells are thin
A cell is thin if it had under 100 normal requests, and has over ten times as many now. Its normal
rate is then estimated from its peers. Those are the groups around it that had at least 100 normal
requests, and that share one of its labels, or two, or all but one. A group that shares three is a
peer too, if it clearly failed more than the others. So busier traffic isn't blamed for failing as one
of those groups always did, and if it really fails far more, it's blamed as a group.

**Where all of a thin cell's peers failed at about the same rate, its extra failures are measured from
about that rate,** unless its own past stands out above them. Where they disagree, the upload can't
settle it, and **the estimate can be far off,** either way. It then adds up what each of the cell's
labels seems to do. So three labels that failed 5%, 10% and 15%, where other traffic failed 1%, are
expected to fail 28% together, and an outage there that fails 25% isn't blamed.

**A group isn't `new` if it had at least 100 normal requests of its own, and they already failed about
as often.** That means that its odds of failing no more than doubled, and that any rise could be luck,
by the same test of chance that `worse` has to pass. It goes for any number of labels, for a guess by
all that it matches, and for a finding by what it's credited with. A narrower group whose own rate rose
can still be blamed.

Where the normal period saw too little to settle it, the rule is that **a thin cell is taken to be
like its peers, but only its own past can show that it got worse.** That has these limits:
- Traffic that was too rare to be a peer can be blamed as `new`, if it always failed at over twice the
  odds of all its peers.
- Normal requests without a failure excuse nothing, even a hundred of them. So traffic that had none by
  luck can be `new` when it only got busier.
- Groups of four labels aren't peers, in an upload of six attributes or more. Fragile traffic that needs
  four labels to pick it out can show extra failures with no change at all. If it gets busier, it raises
  the rate of a wider group, which can then be blamed as `new`. So before you quote a `new` finding,
  guess at its parts. Uploading just five attributes makes each group of four labels a peer.
- A cell with 100 normal requests is judged by its own past, however much it grew. One that goes from
  1 failure in 100 to 10,000 in 100,000 is `no_evidence`, though with 99 it would be thin, and `new`.
- A real outage is `new`, and not `worse`, if too few of its cells have requests in both periods.
  A rise from 15% to 65% needs them to have had a hundred normal requests or so. Leaving an attribute
  with many values out of the CSV helps, and leaving it out of a copy doesn't.
- Such an outage is missed unless it fails at over twice the odds of its most fragile peers. Peers
  with few failures get more room than that: one failure in 100 allows nearly 6%. Thin cells and the
  rest are tested apart, so an outage of a hundred requests or so can be missed if it has some of each.

## What's proved
These hold for every upload, and every answer that's given. They start from the rows that the CSV
reader gives and the words of a call, and they end at an event, before it's written as JSON. "The four
counts" are the successes and failures of the two periods. Extra failures aren't among them.

**Counts**
- The successes and failures in a guess, in a finding's `matched` and in an upload's total are exactly
  the sums of the uploaded rows that have the labels shown. A guess shows the labels that you gave.
- A finding's `credited` and an exclusion's `removed` are those same sums, without the rows that the
  search had already credited, excluded or set aside. A search in progress never forgets one of those.
  So no failure is credited twice.
- All that goes for lists too, which are in byte order and repeat no value. A guess or a finding has
  `parts` just if it has a list. Each part has the exact counts for its value, within a guess's
  `matched` or a finding's `credited`, and each list's parts add up to that, in each of the four counts.
- In `done` and `canceled`, `explained`, `excluded`, `too_small` and `unexplained` add up to the upload,
  in each of the four counts. `explained` is the sum of the findings' `credited`, and `excluded` is the
  sum of the exclusions' `removed`.

**Exclusions**
- A confirmed exclusion goes to the search that you named, with the labels that you gave, and no later
  finding of that search is credited with a row that has them. No other search changes, and a refused
  exclusion changes none.
- Starting or canceling a search changes no other, and `more` changes nothing but when a search pauses.
  A search that's `done` or `canceled` has ended.

**Copies**
- A copy has its original's rows and minimum size, and just the attributes that weren't left out. So all
  that's proved here holds for it too, and for a copy of it: its counts are exactly the sums of the
  uploaded rows that have the labels shown, and no labels or parts have an attribute that was left out.
- A group in a copy is judged by the evidence of the uploaded cells that are in it. So one whose uploaded
  cells all kept or lowered their rates is never `worse`, even if they differ only in what was left out.

**Blame.** A finding is judged by the cells that it's credited with, and a guess by all that it matches.
A part is judged by its own share of those.
- A group below the minimum size is never called `worse` or `new`.
- Nor is a guess, a finding or a part, unless the extra failures that it shows are above zero. For a
  finding, those are in `credited`.
- A group is `worse` only if its cells, each compared with its own normal period, together have clearly
  more failures than an unchanged rate would give them. The margin is at least about two failures, and
  over 2.4 standard deviations. Only a thin cell can be left out of the sum. A group whose cells all
  kept or lowered their rates is never `worse`, whatever their volumes did.
- A group is `new` only if its thin cells together have more failures than they're allowed, by that same
  margin. Each may fail at twice the normal odds of any group of one or two labels around it that had 100
  normal requests. So a group is never `new` if each of its thin cells is within that.
- A group that had at least 100 normal requests, and whose own failure rate didn't rise, is never `new`.
- A group's own past can't save it from being `new` if it had under 100 normal requests, or if its odds
  of failing more than doubled, so long as it has extra failures. That a guess or a search then reports
  it is only tested.

So a change of mix alone never makes a group `worse`, but **it can still make one `new`,** within the
limits under "When cells are thin".

A search tries many groups, so each incident has a wider margin of its own, and all blame is proved to
clear that too. **That this margin is wide enough, so that luck gets a group blamed under one time in
twenty, is only tested.** The tests draw uploads with up to three fragile groups, whose volumes fall to
as little as a twentieth or rise up to forty times, or with dozens of fragile cells that the normal
period never saw. They don't cover a list that you pick by its counts.

### Checked at run time
- Each member that a finding credits with troubled requests would be blamed by itself.
- Each group that's set aside as `too_small` is below the minimum size, not counting the requests that
  the search had already credited, excluded or set aside.
- An upload that repeats a column's name was refused, so no two attributes have the same name.

If any of those were false, the server would end that connection and not give a wrong answer.

### Only tested
- Splitting the CSV into fields and a request into words, reading `min`, storing and finding an incident
  by its name, passing each verb to its handler, and the JSON. A test checks every reply to generated
  calls against a plain list of the rows.
- That every column but `period`, `successes` and `failures` becomes an attribute. The rules on blame
  depend on it, since a change of mix in a lost column could be called `worse`.
- Reading the words of a `copy`, storing it under its name, and that making or dropping one changes no
  other answer.
- That valid calls are accepted, and that a search finds the real causes and ends. A server that
  blamed nobody would keep the rules on blame. So would one that blamed a wide group for an outage in
  part of it: narrowing a finding to the requests that were hit is only tested, and so is choosing the
  small groups to set aside.
- That a search leaves no group within its depth, with one value for each attribute, that could still be
  blamed for the `unexplained` requests. A test tries every group of drawn uploads.
- The other rules for what a search lists, and that it lists all it can. A test checks drawn outages
  against a slow, plain reading of them.
- The order of `parts`, and that each value has just one.
- The value of `extra_failures`, `new_traffic` and so which thin cells are left out of `worse`, the
  peers that share three labels or all but one, and the choice between `mix` and `no_evidence`.
- That a change of mix adds no extra failures on average, and that they're measured from the rate that a
  thin cell's peers agree on.
- How long a search takes. A test counts its steps, and `slow/customers.py` times the largest size.
- Which rises of up to twice the odds are put down to luck, so that the group isn't `new`.
- That a guess is answered during a search, and how a connection orders its replies and events.
