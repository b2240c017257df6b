# Reviews

## 2027-01-08, of ec425a9
Each case starts from the sample runs, on SA-01 unless it says otherwise. All were seen on the built server, and the bugs in Chromium. The signal was spoiled by a proxy between the two.

### Bugs, worst first
**1. On a poor signal, Approve signs for dimensions that the approver has never been shown.**
- Input: Finn asks for 600 × 350 (6.2 Pa), and Dana opens it. Her live connection goes silent, and Finn alters it to 600 × 200 (21.4 Pa). She presses Approve. The first try takes 3 seconds, the page's own retry is answered, and then every request is dropped. She's told "this has changed since you saw it. Please check it and try again", under a notice that the page couldn't be brought up to date. Her screen still has 600 × 350 and 6.2 Pa. She presses Approve again, and the signal comes back 3 seconds later.
- Right answer: nothing is signed until her screen has 600 × 200. Rule 6 in NOTES.md says that nobody signs for dimensions that they haven't seen.
- What it did: 600 × 200 was approved in her name, took 21.4 Pa, and said "OK to build". It was also signed when her presses got through and only the page's queries were dropped or left hanging.

**2. After a reload or Back, a report's form mixes its sizes with someone else's report, and Send isn't stopped.**
- Input: Finn's 600 × 350 is approved. He presses "Built differently", and lowers the height to 300. The admin reports 650 × 350 with two 90° bends. Finn's page is reloaded, as when a phone drops the tab, or he presses Runs and then Back. He presses Send, and "Report it".
- Right answer: the form still has 600 × 300 and no bends, and his first Send is stopped. NOTES.md says so of a form that someone else's report overtakes, and it does that if he stays on the screen.
- What it did: under "You typed this earlier", the form had 650 × 300 with two 90° bends, which neither of them had given. That replaced the admin's report at the first Send, and held 14.9 Pa in place of 2.6. The question before it's sent does list the mixed sizes.

**3. With no signal, "OK to build" comes back if the phone's clock is set back.** This is rare, and brief.
- Input: Finn has his approved request open, and loses his signal. The admin withdraws it. 25 seconds later his screen rightly says "Check before you build". His phone's clock is then set back 30 seconds (here, by shifting the page's `Date.now`).
- Right answer: it goes on saying "Check before you build". Rule 14 allows "OK to build" only on what the server read in the last 10 seconds.
- What it did: it showed a green "OK to build" for about 12 seconds, for a withdrawn change and still with no signal.

### For the owner to decide
- **A raise also covers a duct that's to be taken out, and that pressure is then left for others.** On RA-01 (35.0 Pa), Finn sends 800 × 150 as "Already built" (50.8 Pa), and Dana orders rework. Fay asks for 800 × 450 (4.7 Pa), and the button raises the allowance to 55.5. Finn puts his right, and 50.8 Pa is left, on a run that began with 35.0. That's the ticket's sum, but the question doesn't say that the raise is all for a duct under a rework order. Should it?
- **A fitter can close a rework order by himself, and nobody is told.** In that case, "It's been put right" freed the 50.8 Pa with no mail, and Dana had nothing to sign. README.md says that it's taken on trust. Should whoever ordered the rework be mailed?
- **A fitter's first screen grows with the square of his approved changes on one run,** until he marks them as built. Its reply, before compression, is 0.3 MB at 100, 2.5 MB at 300, and 27 MB at 1,000 (0.35 s). The test with 8,000 requests has only 20 approved. Will a run ever have hundreds?

### Tried, with nothing wrong
- Visitors' and a fitter's calls to what isn't theirs, joining with no invitation, and inviting an address that has an account.
- Thirty final approvals at once, of which just the nine that fit were saved. A call that's repeated after the server is killed. A data file that's cut short, which stops the server from starting.
- A double click on Approve after an alteration, on the raise button and on "Got it".
- The page's estimate against the server's at the extreme sizes and airflows. Commas in numbers. A place with line breaks, a NUL or 120 emoji.
- Photos that are 15 MB, a byte more, empty, an SVG and sent twice, and then a restart.
- A mail relay that puts off one person's mail. The others' went at once, and hers came after it recovered.

## 2027-01-08, second review, of dfd9a84
This looked where the review above didn't. The code hasn't changed since, so its three bugs still stand. Each case starts from the sample runs, on SA-01 unless it says otherwise, and was seen on the built server, with the page in Chromium.

### Bugs, worst first
**1. On a slow signal, six photos on a request stop Approve and "OK to build" for minutes.**
- Input: Finn asks for 600 × 350, and adds six photos of 4 MB. Dana has a steady 1 Mbit/s, and reaches the server with no TLS proxy, as README.md allows on a local network. She opens the request, scrolls to Approve and presses it.
- Right answer: it's approved in a second or so, as it was with five such photos. The server is up and her signal is unbroken, and NOTES.md lets anyone add photos of up to 15 MB, which can't be removed.
- What it did: it said "The server isn't answering". After 184 seconds, as the photos finished loading, it said "That didn't get through, and wasn't saved", and the request was still unsigned. When Finn opened such a request, already approved, and scrolled to its buttons, it said "Check before you build" for 3 minutes. At 10 Mbit/s, Approve took 8 seconds. This wasn't tried behind a proxy that speaks HTTP/2.

**2. With a slow mail relay, "was approved" can reach a fitter after "was withdrawn".**
- Input: Dana approves Finn's 600 × 350, and the relay takes 12 seconds to greet that one connection. The admin withdraws the request 5 seconds after her approval.
- Right answer: the last mail that Finn gets says that it was withdrawn. README.md says that mail that's held up says how its request stands when it's sent.
- What it did: the relay was given "Duct request 1 was withdrawn" at once, and "Duct request 1 was approved" 7 seconds later. That one does have the earlier Date, and tells him to check before building.

**3. After a reload or Back, Send isn't stopped on a run that has been redrawn, and it sends a width that the fitter never chose.** This is like bug 2 above, but in the form for a new request.
- Input: Finn lowers the height to 350, so his form has 600 × 350. Dana corrects the run's width to 900. His page is reloaded, and he presses Send.
- Right answer: his first Send is stopped. NOTES.md says so if a run's tag, fan, size or airflow changes while he's asking, and it is if he stays on the screen.
- What it did: the form had 900 × 350, with no word of the redrawing, and that was saved at the first press. When she also made it SA-09 on AHU-2, and he pressed Runs and then Back, it was saved under SA-09.

**4. A place in Arabic or Hebrew swaps the width and the height in the history.**
- Input: Finn asks for 600 × 250, with the place `بجانب الدرج` ("by the stairs").
- Right answer: the history shows 600 × 250. It's the only record of a request's earlier sizes (rules 10 and 18).
- What it did: it showed "Steel beam, 250 × 600", then the place, and then "for 1000 mm". With `ליד המדרגות`, 500 × 400 showed as 400 × 500. The saved sizes and the table above the history are right. The mail has the same line, but wasn't opened in a mail reader.

**5. On a phone that's 320 pixels wide, the fitter can't read the sizes that he's setting.**
- Input: on SA-03, Finn presses "Height: less" and "Width: more".
- Right answer: the fields show 550, 1050 and 1000, as they do at 360 pixels. They're the only place where the form shows his sizes in figures.
- What it did: they showed "5…", "1…" and "1…". At 344 pixels, only a length of five digits is cut. A phone's own font may move those widths a little.

**6. A withdrawn request still has green ticks.** This is minor.
- Input: Dana and Cole approve Finn's two 90° bends, and the admin withdraws the request. Finn opens it.
- Right answer: nothing on it is green, since NOTES.md says "Only a banner is green".
- What it did: under a gray "Don't build", both signatures had a tick in a circle, in the green of "OK to build".

### For the owner to decide
- **A bar overstates many small changes on a phone.** Thirty of 0.4 Pa use 30% of the allowance, and fill 38% of the run's bar. Eighty-five use 85% and fill 99%, and a further change that's 15.4 Pa over is then only a sliver. The figures stay right. Will a run have that many?
- **The register finds a size only if it's typed with "×".** "600 x 250" and "600x250" find nothing. Should they?

### Tried, with nothing wrong
- Data that two earlier releases (f6410fb and 5d86fbd) really wrote, opened by this one after a kill, and then reported on, raised and signed. A page that's left open through an upgrade stops saying "OK to build".
- A lost reply to Send or "Already built", and then a reload or a closed tab. Leaving the screen during a Send. Jumping back from one report's form to another's.
- A double tap, by touch, where a question's "yes" comes up under the finger, for Mark as built, Withdraw, "It's been put right" and the raise.
- Presses before the page's script has come, which do nothing. A sign-in then doesn't put the password in the address.
- Two admins who disable each other at once, and a restart with the disabled one's ADMIN_EMAIL. Invitations that were canceled, disabled or replaced. A demoted designer, a fitter who's disabled with his screen open, and a phone that two people share.
- A raise while the run's form is open with another allowance. The register's sorting, and addresses of things that don't exist.
- A 4 MB photo sent at 25 KB a second, and one whose reply is lost, which was saved once.

Backups weren't tried, since `stet deploy docker` doesn't run with this copy of Stet, and so there was no out/backup.
