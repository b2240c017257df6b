# Notes

## Open questions
None.

## Rules that always hold
1. The approved changes on a run never use more than its allowance, even when two final approvals arrive together, the allowance is lowered, or something larger is reported.
2. Only an approved or built change uses allowance, and it keeps that while a report on it is open. One that's waiting, refused or withdrawn uses none.
3. The designer signs first. The coordinator signs after that if the duct takes up new space, and nothing is approved without the signatures that it needs.
4. Nobody decides their own request, a report on it or a report that they made, and nobody gives both signatures, even if their role has changed.
5. People sign only in their own name, and only for the role that they have.
6. Altering a dimension clears the signatures already given, and nobody approves, refuses, orders rework or raises an allowance on dimensions that their screen hasn't shown, whatever the signal does.
7. A request's or a report's pressure is the project's estimate for its dimensions. Nobody types it in.
8. Only the person who asked can alter a request. Only they or an admin can withdraw it, mark it as built, report on it or say that it's been put right. Only an approver whose turn it is can refuse a request, or order rework on a report.
9. A withdrawn change is final, and so is a built one, unless a report on it is fully signed. No request is ever deleted.
10. Everything that happens to a request goes in its history as it happened, and that's never rewritten. A place that's written from right to left can make the history show a size the wrong way round.
11. Only a designer adds, changes or removes a run, though an admin may load the samples on a site that has none. A request stays under the tag and fan that it was sent for: once a run has one, at any stage, its tag, fan, drawn size and airflow are fixed, and it can't be removed.
12. Apart from the samples, every new allowance is a designer's. A new run's record begins with who added it, when, and its first allowance, and one that was saved without that entry never gets it. Each change of its allowance, or of what it serves, goes on that record, with the old and the new, who made it and when. That's never rewritten.
13. A gauge shows the same totals that an approval is measured against.
14. A screen says "OK to build" only for an approved request with no open report, and only on what the server read in the last 10 seconds, going by the phone's clock. If that's set back, it can say so for longer.
15. A request that someone else withdraws, at any stage, stays at the top of its requester's first screen until he presses "Got it". Nobody else can dismiss it. Dismissing it changes neither the request nor its history, and sends no mail.
16. A run's held pressure is exactly the extra that its open reports need, and no signature gives it to another change. Nothing is signed unless the run would be within its allowance with it, counting everything held once, apart from a report that needs no extra. An allowance isn't lowered below approved plus held.
17. A report is never turned away for lack of pressure. It's made on an approved or built request, or as a new one that's "Already built", and differs from both the drawn duct and any approved one. Reporting again replaces it, and clears its signature or rework order.
18. Reported dimensions become approved only by fresh signatures for those dimensions, and the history keeps what was approved before.
19. An open report closes only when it's fully signed or put right. It can't be refused, or signed after a rework order, and its request can't be altered, withdrawn or marked as built. Putting it right leaves the request built as approved, or withdrawn if nothing was approved.
20. "Raise the allowance and approve" saves the raise and that one signature together, or neither.
21. That button sets an allowance only to the figure that was confirmed, which is the least at which the signature fits: approved plus held for a report, and its own pressure as well for a request. It saves nothing if the request or either figure has changed since the question was shown.
22. Leaving a form and coming back never gets round a stop that staying would have met.
23. Nobody is mailed older news of a request after newer, and one person's slow mail holds up nobody else's.

### Who may see and do what
People join by invitation, and a visitor sees nothing. Everyone who is signed in sees every run and request, since they all draw on the same fans. Only an admin sees email addresses.

| | Fitter | Ventilation designer | Site coordinator | Admin |
|-|-|-|-|-|
| Ask for a change, and alter, withdraw or finish their own | yes | yes | yes | yes |
| Report what was built on their own, or that it's been put right | yes | yes | yes | yes |
| Approve or refuse someone else's | | first | second | |
| Sign someone else's report, or order rework | | first | second | |
| Withdraw someone else's, mark it as built, report on it or say that it's been put right | | | | yes |
| Add or remove a run | | yes | | |
| Edit a run or its allowance | | yes | | |
| Raise the allowance and approve in one step | | on their turn | | |
| Load the sample runs, invite people and give roles | | | | yes |

## Other rules
- A request that's over what's left can be sent, since the designer may find more allowance. Nobody can sign it until it fits. If the run itself is over, its banner tells everyone that it needs a larger allowance.
- A form says what other requests are waiting for, and only says that they won't all fit once it has a change.
- "Raise the allowance and approve" is offered only when nothing but lack of pressure stops that person's signature. It asks first, with the run, its fan and both figures. If the allowance would be above 1,000 Pa, or it's a coordinator's turn, the screen says so in its place, and gives the limit if both apply.
- The run's record shows that raise like any other, and the request's history and mail are as for Approve. The raise stays if the request is then refused, altered or withdrawn. A report that waits for its second signature still has its extra held.
- Only a banner and a signature's tick are green, and the ticks stay on a withdrawn request. The register shows "Approved" in blue, since it keeps what it last showed when there's no signal.
- A withdrawal on the first screen is red, and says not to build, who withdrew it and when. If there are several, the newest request is first, and each has its own "Got it". That clears it on all his devices, and a second press does nothing. His own withdrawals need no press, and nor do those from before the app kept them.
- A report gives only dimensions, so the obstacle and the place stay as they were. The page asks before it sends one, since it can't be taken back. A length at the new size doesn't count as a difference if the size is as drawn.
- A report belongs to whoever made it last. An "Already built" request that's put right shows the dimensions that it was first sent with, and its history has the rest.
- A report under a rework order is nobody's turn, so it leaves the approvers' lists, as a refused request does. It's still in the register, and its pressure is still held.
- A gauge shows a figure for held pressure only while there is some, or if it's a report's. On a run that's over, it says in red how far, and the allowance can still be raised and the run edited.
- A refusal or a rework order needs a reason. Altering a refused request sends it to the designer again.
- People sign for the obstacle and the place too, so altering those also clears the signatures. A request can't be sent again unless it reads differently.
- If a request is altered or reported on while an approver has it open, their next decision is stopped, and so is every other until the change has reached their screen. After that they're stopped once more at most.
- If a request, or a run's tag, fan, size or airflow, has changed since a fitter opened his form, his next Send or "Already built" is stopped, and he can press again. A report's form keeps just his own sizes. In the others, a size that he hasn't touched follows the change.
- A form that he's edited is the same form until he sends or cancels it, however he comes back. One that he hasn't touched is the same after a reload or Back, and begins afresh from a link or in a new tab.
- If a run has been edited since a designer opened its form, her typing isn't put back after a reload or Back, but is quoted for her to enter again.
- A request keeps the pressure that it was sent with until it's altered, even if a later release would estimate it differently, and so does a report. Its screen then says so.
- No change gives pressure back, even one that makes the duct larger.
- Anyone can add a remark or a photo to any request, at any stage. These leave its signatures alone, and can't be removed. A photo may be 15 MB, and each person has room for 2 GB.
- The history has a button for each photo, and no thumbnail. A photo is fetched, as it was sent, only while it's enlarged, so photos never hold up the buttons or the banner.
- Everyone who can sign a request or a report is mailed when it reaches them. Its requester is mailed when someone else approves, refuses, withdraws or reports on it, or orders rework. A report's mail says who made it, and gives the reported and the approved sizes. As with marking it as built, he isn't mailed when an admin says that it's been put right as approved.
- A sketch's caption mentions yellow only if the section is wider or taller than drawn, and bends only if there are some.
- A run's screen shows its record, oldest first, which goes with it if it's removed. A change of what it serves is recorded even before it has requests. A change of tag, fan or size isn't.
- A run can't be given a tag that another has, and the refusal names that run. Tags are the same if they differ only in case, spaces, invisible characters, or the kind of hyphen, dash or minus sign. A soft hyphen counts as invisible. Runs that were saved with the same tag keep it, and take requests and edits that leave it alone.
- Ducts are rectangular, from 100 to 3,000 mm a side. One request has at most 8 bends of each kind, 30 m at its new size and 30 m of added length.

### Decided by the owner
- A duct takes up new space when it's wider or taller than drawn, or has any added bend or length. That's worked out from the dimensions and isn't saved, so changing this rule would change which saved requests count as approved.
- An approved change can be altered or withdrawn until it's marked as built or reported on, and its pressure goes back to the run. The app can't tell if it was built and never marked, so it warns first.
- A waiting request holds no pressure. The first to get its final approval has it, and approvers are warned when the waiting requests won't all fit.
- A phone that can't confirm an approval says "Check before you build" in place of "OK to build". So does a page that has just been loaded, until it has reached the server.
- The estimate's factors, in share/estimate.stet, stay as they are, labeled as the project's own rule.
- A built or reported change that really went in as drawn keeps its approved pressure, as README.md's limits say.
- Saved runs with lookalike tags stay as they are, as README.md's limits say.
- Only a designer may "Raise the allowance and approve". Rules 11 and 12 stand.
- A raise covers a duct that's under a rework order, and stays once that's put right.
- "It's been put right" mails no approver.
- A run won't have hundreds of approved changes, so the first screen and the bar stay as they are. So does the register's search.
- The faults with a clock that's set back, a place written from right to left, a phone 320 pixels wide and the green ticks stay, as README.md's limits say.
- An admin is trusted with invitations and roles.
- A new approver isn't mailed about what's already waiting, and finds it on their first screen.
- There's no limit on how many requests or remarks one person sends.
- Photos keep their location, which everyone who is signed in can read.
