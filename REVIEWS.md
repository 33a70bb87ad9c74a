# Reviews

## 2027-01-09, at 4860269
I ran the built server on odd CSV and labels, cut-off uploads, bad calls, racing copies, a drop and a new
upload under a paused search, a restart, and uploads of 250,000 cells. I also ran 135,000 searches of drawn
uploads and their copies, at all depths and with lists, and checked the findings against the rows. No count
was wrong, nothing was credited twice, and nothing panicked. Below, counts are successes/failures, as
normal → troubled.

### Bugs
**1. A search takes minutes when a few small customers broke in a large upload.** Upload what this prints
(23 MB), with the default `min`, and run a plain `search`:

    import random
    r = random.Random(1)
    print("customer,a,b,c,d,e,f,g,h,i,j,k,period,successes,failures")
    for n in range(250_000):
        labels = ",".join(str(r.randrange(v)) for v in (4, 5, 3, 6, 10, 3, 20, 3, 50, 8, 200))
        before, during = (sum(r.random() < 0.01 for _ in range(80)) for _ in range(2))
        if n < 100: during = 80
        print(f"c{n},{labels},normal,{80 - before},{before}")
        print(f"c{n},{labels},troubled,{80 - during},{during}")

- Right: `done` in ten seconds or so, with no finding and 8,000 failures under `too_small`. That's the time
  that README.md gives for a finding at the largest size. With 2,000 broken customers in place of 100, the
  search takes 8 s. With `min=80` and `values=5000`, it names all 100 and ends in 6 s.
- Seen: only `working` for **462 s**, and then the right `done`. With 10 broken customers it took 47 s. A
  similar upload with just five attributes took 26 s for 100. Guesses were answered meanwhile.

**2. Groups that were hit exactly alike aren't listed together, if their extra failures are negative.**
This one is minor. Upload this as `i`, and send `copy i j without=version` and `search j values=5`:

    region,version,period,successes,failures
    ap,1,normal,9000,1000
    ap,1,troubled,500,500
    ap,2,troubled,8910,90
    eu,1,normal,9000,1000
    eu,1,troubled,500,500
    eu,2,troubled,8910,90
    us,1,normal,99000,1000
    us,1,troubled,99000,1000

- Right: if they're blamed at all (see the first question below), one finding, `{"region":["ap","eu"]}`.
  The two have the same counts, so each meets all of README.md's conditions for a member. A search of `i`
  does list them, and so does one of `j` if version 2 has 8100/900.
- Seen: two findings, `ap` and `eu`, each `worse` with -410 extra failures.

### For the owner to decide
The rules allow each of these, and README.md or NOTES.md names all but the first. I saw each one, and each
could mislead a postmortem.
1. **Should a finding have negative extra failures?** In bug 2, `ap` is reported as `worse`, though its
   failure rate fell from 10% to 5.9%. Version 1 did get worse there, but the copy can't show that. Adding
   up `credited`, as README.md advises, gives -820 extra failures, where the original gives 800.
2. **A change of mix alone can give many `new` findings.** Take attributes `a` to `d` with 2 values each,
   `e` with 10 and `f` with 12. Cells are 990/10 → 990/10, but the 120 where `a` to `d` are all 1 had one
   normal request each, of which a fifth failed, and now have 800/200 each. No rate changed, but a search
   gives 96 `new` findings, and the total shows 22,060 extra failures. SPEC.md rules out calling that
   "getting worse", and a reader may not see the difference.
3. **A large outage can be `no_evidence`, which says that it could be chance.** No search finds these:
   - A region's hosts were all replaced, and it went 80000/20000 → 67000/33000, or 990000/10000 →
     981000/19000. A copy without `host` doesn't help. This is the open question in NOTES.md, and copies
     are meant for just such uploads.
   - A version went 99/1 → 90000/10000. With one normal success fewer, it's found.
   - Phones, which fail 1% elsewhere, reach `ap` and go to 70000/30000. Its only other traffic is kiosks,
     at 8000/2000 in both periods.
4. **Small groups can still get a wide one blamed,** with nothing under `too_small` to warn of it:
   - Two regions have 100 customers each, at 20/0 → 20/0. Two in `eu` go to 0/20, and `eu` is `worse`. They
     fail every request, but are too small to pass the test of chance alone.
   - 20 racks have 20 slots each, at 50/0 → 50/0. In each rack a different slot goes to 0/50. The finding
     is "everything", though 95% of the traffic had no failure.
5. **Rare traffic can be blamed for having grown.** Kiosks at 4/0 → 8000/2000 are `new`, beside phones at
   1%. Four successes in a row are likely enough, if they always failed 20%.
6. **A picked list can be `worse` by luck.** Of 200 hosts with 1,000 requests a period, all failing at 1%,
   a guess at the ten unluckiest is `worse`, and the reply carries no warning.

## 2027-01-09, at 47f2513
A second look at the same code, so the bugs above still stand. I searched 30,000 drawn uploads with planted
outages, long-tailed traffic and periods of unequal length, and compared the findings with the causes. I
ran 390,000 searches of uploads with extreme counts, with pauses and exclusions at random. I also tried
cells that the normal period barely saw, spreadsheet exports, a client that uploads and leaves, 5,000
pipelined guesses, 160 copies of 250,000 cells on one connection, eight such uploads at once, and a search
left paused for eleven minutes. No success or failure was miscounted, and nothing panicked.

### Bugs
**1. A change of mix can turn every failure into an extra one, and then get a healthy region blamed.** No
rate changes in this upload. Phones get busier in `eu`, and fail 1% there as they did before:

    region,device,period,successes,failures
    us,kiosk,normal,8000,2000
    us,kiosk,troubled,8000,2000
    us,phone,normal,99000,1000
    us,phone,troubled,99000,1000
    eu,kiosk,normal,9900,100
    eu,kiosk,troubled,9900,100
    eu,phone,normal,98,1
    eu,phone,troubled,19800,200

- Right: about 0 extra failures, since README.md says that a shift of traffic adds none on average. It
  can't be over 200: three cells have the same counts in both periods, and the fourth has just 200 failures.
- Seen: **3,300** in the upload's total and in `unexplained`, which is every failure of the troubled
  period. It's the same with no normal row for those phones. With 99/1 in place of 98/1, it's 0.

Now add the rows `eu,tv,normal,90,0` and `eu,tv,troubled,0,90`, and run a plain `search`.
- Right: no finding, and 90 extra failures under `too_small`. The TVs are one small slice, and the rest of
  `eu` was spared. That's the answer with 99/1.
- Seen: **`eu` is `worse`, with 390 extra failures,** and `too_small` is empty.

**2. A search misses an outage that a guess blames, and shows it as negative extra failures.** Upload this,
and run a plain `search`:

    region,device,plan,period,successes,failures
    us,phone,paid,normal,9900,100
    us,phone,paid,troubled,9900,100
    eu,phone,paid,normal,9000,1000
    eu,phone,paid,troubled,9000,1000
    us,kiosk,paid,normal,9000,1000
    us,kiosk,paid,troubled,9000,1000
    us,phone,free,normal,9000,1000
    us,phone,free,troubled,9000,1000
    eu,kiosk,free,troubled,7500,2500

- Right: one `new` finding, for the last row. It fails 25% of 10,000 requests, and no normal traffic failed
  over 10%. That's three times the odds of its most fragile peers, and README.md asks for twice.
- Seen: `done` with no finding, and **-296** extra failures in the total and in `unexplained`. Yet a guess at
  `region=eu device=kiosk plan=free` is `new`, with -296 extra failures.

### For the owner to decide
1. **Should 100 normal requests without a failure count as knowing a group well?** In each of four regions,
   phones have 100,000 requests a period and fail 0.1%. Kiosks always fail 1%, and grow from 25 requests to
   25,000. With failures drawn at random, a search blamed something in 352 of 1,000 uploads, though only the
   mix changed. Kiosks at 100/0 → 99000/1000 are `new`, and at 99/1 they aren't. A test shows that this is
   meant, but README.md's limits don't give it, and it speaks of luck blaming under one time in twenty.
2. **A column that records the outcome hides any outage.** With `status` as an attribute, where 200 always
   succeeds and 500 always fails, a region that goes 9900/100 → 5000/5000 is `mix`, with 0 extra failures
   and no finding. A copy without `status` says the same. Logs often have such a column, and nothing warns
   against it.
3. **README.md's way to upload fails silently if the file doesn't end in a line break.** The `.` joins the
   last row, so the upload never ends. After a minute the connection closes, with no reply and no `error`.
