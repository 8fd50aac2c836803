# Reviews

## 2027-01-09, at f38333e
**No bug was found.**

### What was tried, on the built server
- A separate model controller, written for this review, on 900 random plans of 2 to 16 phases, with and without patterns, stuck detectors and `next=`, and with `waited=` often understated. None of its 270,000 reports got an error, and every change came within its bounds.
- Requests: odd spellings of times and counts, overflows, numbers of 60,000 digits, stray bytes, no padding, and 100,000 garbled requests. Each garbled one got a reply with its ID, of at most three times its size.
- Plans files: hundredths of a second, repeated and misspelled keys, nulls, a file that's cut short, doubled, linked or replaced while in use, and 100,000 intersections, which load in under a second.
- 32 testers at once, a flood of 200,000 datagrams from a sender that then left, a second server on the same port, and a restart. No reply went astray, and memory stayed under 3 MB.

### For the owner to decide
Each of these is what README.md or NOTES.md describes, but could mislead a technician. The worst is first, and each request begins `ask 1 elm-oak`.

1. **Should a pedestrian's long wait be a fault when the green isn't resting?** `phase=elm elapsed=900 walking=none calls=elm-walk pushed=elm-walk:600` gets an error, that the walk is 600 seconds overdue. Add one car, with `calls=elm-walk,oak-north waited=1`, and it gets `ok`. So does `phase=oak elapsed=4 walking=none calls=oak-walk pushed=oak-walk:900`, though the plan's limit is 113.5 seconds. Oak never rests, so `pushed=` can never show that oak-walk is being passed over. The same wait in `waited=`, sent during another phase, is an error.
2. **Should a pattern's clock be used to show a skipped phase, or a green that was cut short?** Each of these gets `ok` with `pattern=am`, though no signal that follows am could send it. Rule 5 in NOTES.md reads as if the first would be reported.
   - `clock=10 phase=oak elapsed=4 walking=none stuck=elm-left`. Oak began just as elm's red ended, so turn was skipped, though its detector is stuck.
   - `clock=7 phase=turn interval=yellow elapsed=0`. Turn had 1 second of green at most, and its minimum is 5.
   - `clock=7 phase=oak interval=red elapsed=1`. Oak's yellow must have begun during elm's.
3. **Should `waited=` tighten the earliest end of a green that a stuck detector holds?** This is the open question in NOTES.md. `phase=elm elapsed=60 waited=5 walking=none calls=oak-north stuck=elm-east` says that the green may end now. If `waited=5` is exact, it can't end for 40 seconds. The bound is safe, but it's the sort of time that the ticket says the signal can't meet.
4. **Should a reply say when it relied on a field that was left out?**
   - `phase=elm elapsed=900 walking=none calls=oak-north` has no `waited=`, so it gets `ok` and a latest end of 45 seconds, however long oak has waited, and however often it's asked.
   - `phase=elm interval=yellow elapsed=1 calls=elm-left,oak-north` has no `next=`, so elm-left is promised its green in 5 seconds at the latest. If the controller has already chosen oak, it takes 39.5 to 85.5.
