# Reviews
The owner has since settled all nine questions below. Questions 1, 2 and 7 became the faults that README.md describes, and the rest stay as built.

## 2027-01-09, at f38333e
**No bug was found.**

### What was tried, on the built server
- A separate model controller, written for this review, on 900 random plans of 2 to 16 phases, with and without patterns, stuck detectors and `next=`, and with `waited=` often understated. None of its 270,000 reports got an error, and every change came within its bounds.
- Requests: odd spellings of times and counts, overflows, numbers of 60,000 digits, stray bytes, no padding, and 100,000 garbled requests. Each garbled one got a reply with its ID, of at most three times its size.
- Plans files: hundredths of a second, repeated and misspelled keys, nulls, a file that's cut short, doubled, linked or replaced while in use, and 100,000 intersections, which load in under a second.
- 32 testers at once, a flood of 200,000 datagrams from a sender that then left, a second server on the same port, and a restart. No reply went astray, and memory stayed under 3 MB.

### For the owner to decide
Each of these is what README.md or NOTES.md describes, but could mislead a technician. The worst is first, and each request begins `ask 1 elm-oak`.

1. **Should a pedestrian's long wait be a fault when the green isn't resting?** `phase=elm elapsed=900 walking=none calls=elm-walk pushed=elm-walk:600` gets an error, that the walk is 600 seconds overdue. Add one car, with `calls=elm-walk,oak-north waited=1`, and it gets `ok`. So does `phase=oak elapsed=4 walking=none calls=oak-walk pushed=oak-walk:900`, though the plan's limit is 113.5 seconds. Oak never rests, so `pushed=` can never show that oak-walk is being passed over. The same wait in `waited=`, sent during another phase, is an error.
2. **Should a pattern's clock be used to show a skipped phase, or a green that was cut short?** Each of these gets `ok` with `pattern=am`, though no signal that follows am could send it. Rule 5 in NOTES.md reads as if the first would be reported.
   - `clock=10 phase=oak elapsed=4 walking=none stuck=elm-left`. Oak began just as elm's red ended, so turn was skipped, though its detector is stuck.
   - `clock=7 phase=turn interval=yellow elapsed=0`. Turn had 1 second of green at most, and its minimum is 5.
   - `clock=7 phase=oak interval=red elapsed=1`. Oak's yellow must have begun during elm's.
3. **Should `waited=` tighten the earliest end of a green that a stuck detector holds?** This is the open question in NOTES.md. `phase=elm elapsed=60 waited=5 walking=none calls=oak-north stuck=elm-east` says that the green may end now. If `waited=5` is exact, it can't end for 40 seconds. The bound is safe, but it's the sort of time that the ticket says the signal can't meet.
4. **Should a reply say when it relied on a field that was left out?**
   - `phase=elm elapsed=900 walking=none calls=oak-north` has no `waited=`, so it gets `ok` and a latest end of 45 seconds, however long oak has waited, and however often it's asked.
   - `phase=elm interval=yellow elapsed=1 calls=elm-left,oak-north` has no `next=`, so elm-left is promised its green in 5 seconds at the latest. If the controller has already chosen oak, it takes 39.5 to 85.5.

## 2027-01-09, a second review, at 2cdadf3
**No bug was found.** The four questions above are still open.

### What was tried, on the built server
- Whole replies, compared with a separate calculation from README.md and the tickets. That covers what the first review's model didn't: likely times, `because`, and each fault's order and seconds. All 450,000 reports on 3,000 plans matched, and 204,000 of them were faulty. The plans had many ties, clearances of 0, and times of up to an hour.
- Every state that a controller can reach on 1,200 tiny plans, a million in all, with the true shortest and longest time to each change. None got an error, or fell outside its bounds. The bounds were exact, but for two known cases: a walk in a resting green with no pattern, and question 3 above.
- 100,000 requests with no `stuck=`, sent to this build and to the one before that ticket. Only the error that lists the fields differed.
- 1,892 patterns, many of them a tenth either side of a rule's edge. Each was accepted or refused as README.md says. Two patterns on one plan, and names such as `none`, `ask` and `stuck`, work too.
- Plans files with a byte-order mark, in UTF-16, through a pipe, inside one another, or with values of the wrong type or huge exponents.
- The exact size that `pad` asks for, the largest IPv6 datagram, senders forged as port 0 and as the server itself, a 35-second suspension, and two idle minutes. Only loopback addresses were tried.

### For the owner to decide
Each of these follows README.md or NOTES.md, but could mislead a technician. The worst is first, and each request begins `ask 1 elm-oak`.

5. **Should a pattern allow for a clock that's read slightly wrong?** `clock=` and `elapsed=` have to agree to the tenth, and README.md doesn't warn of that. Take a sound signal, with `pattern=am`, and a tester that reads its clock in whole seconds.
   - `clock=1.4 phase=elm interval=yellow elapsed=1.4` gets `ok`. With `clock=1`, or even `clock=1.5`, it gets `phase elm is out of step with pattern am`.
   - `clock=0.4 phase=elm elapsed=60 walking=none calls=oak-north`, for a car that has just come, gives oak-north 105.6 to 119.6 seconds. With `clock=0` it's promised its green within 20.
6. **Should a plan that has patterns make the tester say whether one is running?** This is question 4 for another field, and here a sound signal can be called faulty.
   - `phase=elm elapsed=60 waited=60 walking=none calls=oak-north` gets `phase elm green should have ended at least 15.0 seconds ago`. With `pattern=am clock=80` it gets `ok`.
   - With `elapsed=20 waited=20`, oak-north is promised its green within 47 seconds. If am is running and its clock reads 40, it takes 66 to 80.
7. **Should `walking=none` be believed of a `with_phase` or `recall` crosswalk?** Make oak-walk `with_phase`. Then `phase=oak elapsed=3 walking=none` gets `movement oak-walk green`, though the tester has just said that no walk has begun. With `elapsed=23` it gets `ok`, since that walk excuses a green that's 3 seconds past its maximum. There's no way to report that such a walk never came.
8. **Should a walk that begins while another phase waits be a fault at once?** The plan never starts one, but `phase=elm elapsed=44 waited=44 walking=elm-walk:0 calls=oak-north` gets `ok`, and a green that ends in 18 seconds. If the signal then does just as forecast, the report 1.1 seconds later gets `phase elm green should have ended at least 0.1 seconds ago`.
9. **Should the earliest time allow for a call that goes away?** `phase=elm elapsed=10 walking=none calls=elm-left,oak-north` gives oak-north 20 seconds at the earliest. If the turning car leaves and its call lapses, oak can be green in 11. The same goes for a detector that comes free: with `calls=oak-north stuck=elm-left`, the earliest is 27.
