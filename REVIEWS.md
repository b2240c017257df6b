# Reviews

## 2027-01-08, of ec425a9
Each case starts from the sample runs, on SA-01 unless it says otherwise. All were seen on the built server, and the bugs in Chromium. The signal was spoiled by a proxy between the two.

### Bugs, worst first
**1. On a poor signal, Approve signs for dimensions that the approver has never been shown.**
- Input: Finn asks for 600 × 350 (6.2 Pa), and Dana opens it. Her live connection goes silent, and Finn alters it to 600 × 200 (21.4 Pa). She presses Approve. The first try takes 3 seconds, the page's own retry is answered, and then every request is dropped. She's told "this has changed since you saw it. Please check it and try again", under a notice that the page couldn't be brought up to date. Her screen still has 600 × 350 and 6.2 Pa. She presses Approve again, and the signal comes back 3 seconds later.
- Right answer: nothing is signed until her screen has 600 × 200. Rule 6 in NOTES.md says that nobody signs for dimensions that they haven't seen.
- What it did: 600 × 200 was approved in her name, took 21.4 Pa, and said "OK to build". It was also signed when her presses got through and only the page's queries were dropped or left hanging.

**2. After a reload or Back, a report's form mixes its sizes with someone else's report, and Send isn't stopped.**
- Input: Finn's 600 × 350 is approved. He presses "Built differently", and lowers the height to 300. The admin reports 650 × 350 with two 90° bends. Finn's page is reloaded, as when a phone drops the tab, or he presses Runs and then Back. He presses Send, and "Report it".
- Right answer: the form still has 600 × 300 and no bends, and his first Send is stopped. NOTES.md says so of a form that someone else's report overtakes, and it does that if he stays on the screen.
- What it did: under "You typed this earlier", the form had 650 × 300 with two 90° bends, which neither of them had given. That replaced the admin's report at the first Send, and held 14.9 Pa in place of 2.6. The question before it's sent does list the mixed sizes.

**3. With no signal, "OK to build" comes back if the phone's clock is set back.** This is rare, and brief.
- Input: Finn has his approved request open, and loses his signal. The admin withdraws it. 25 seconds later his screen rightly says "Check before you build". His phone's clock is then set back 30 seconds (here, by shifting the page's `Date.now`).
- Right answer: it goes on saying "Check before you build". Rule 14 allows "OK to build" only on what the server read in the last 10 seconds.
- What it did: it showed a green "OK to build" for about 12 seconds, for a withdrawn change and still with no signal.

### For the owner to decide
- **A raise also covers a duct that's to be taken out, and that pressure is then left for others.** On RA-01 (35.0 Pa), Finn sends 800 × 150 as "Already built" (50.8 Pa), and Dana orders rework. Fay asks for 800 × 450 (4.7 Pa), and the button raises the allowance to 55.5. Finn puts his right, and 50.8 Pa is left, on a run that began with 35.0. That's the ticket's sum, but the question doesn't say that the raise is all for a duct under a rework order. Should it?
- **A fitter can close a rework order by himself, and nobody is told.** In that case, "It's been put right" freed the 50.8 Pa with no mail, and Dana had nothing to sign. README.md says that it's taken on trust. Should whoever ordered the rework be mailed?
- **A fitter's first screen grows with the square of his approved changes on one run,** until he marks them as built. Its reply, before compression, is 0.3 MB at 100, 2.5 MB at 300, and 27 MB at 1,000 (0.35 s). The test with 8,000 requests has only 20 approved. Will a run ever have hundreds?

### Tried, with nothing wrong
- Visitors' and a fitter's calls to what isn't theirs, joining with no invitation, and inviting an address that has an account.
- Thirty final approvals at once, of which just the nine that fit were saved. A call that's repeated after the server is killed. A data file that's cut short, which stops the server from starting.
- A double click on Approve after an alteration, on the raise button and on "Got it".
- The page's estimate against the server's at the extreme sizes and airflows. Commas in numbers. A place with line breaks, a NUL or 120 emoji.
- Photos that are 15 MB, a byte more, empty, an SVG and sent twice, and then a restart.
- A mail relay that puts off one person's mail. The others' went at once, and hers came after it recovered.
