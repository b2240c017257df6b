# Notes

## Rules that always hold
1. **The allowance.** A run's approved changes never use more than its allowance, even when two final approvals arrive together, the allowance is lowered, or something larger is reported.
   - Only an approved or built change uses allowance, and it keeps that while a report on it is open. One that's waiting, refused or withdrawn uses none and holds none, so the first to get its final approval has the pressure.
   - A run's held pressure is exactly the extra that its open reports need, and no signature gives it to another change.
   - Nothing is signed unless the run would be within its allowance with it, counting everything held once, apart from a report that needs no extra. An allowance isn't lowered below approved plus held.
   - A gauge shows the same totals that an approval is measured against.
2. **Pressure.** A request's or a report's pressure is the project's estimate for its dimensions, and nobody types it in. It keeps the figure that it was sent with until it's altered, even if a later release would estimate it differently, and its screen then says so.
3. **Signatures.** The designer signs first, and then the coordinator if the duct takes up new space. Nothing is approved without the signatures that it needs.
   - People sign only in their own name, and only for the role that they have.
   - Nobody decides their own request, a report on it or a report that they made, and nobody gives both signatures, even if their role has changed.
   - Altering a dimension, the obstacle or the place clears the signatures already given.
4. **Being stopped.** Nobody approves, refuses, orders rework or raises an allowance on dimensions that their screen hasn't shown, whatever the signal does. Leaving a form and coming back never gets round a stop that staying would have met.
   - If a request is altered or reported on while an approver has it open, their next decision is stopped, and so is every other until the change has reached their screen. After that they're stopped once more at most.
   - A raise saves nothing if the request or either figure has changed since its question was shown.
   - If a request, or a run's tag, fan, size or airflow, has changed since a fitter opened his form, his next Send or "Already built" is stopped, and he can press again. A report's form keeps just his own sizes. In the others, a size that he hasn't touched follows the change.
   - A form that he's edited is the same form until he sends or cancels it, however he comes back. One that he hasn't touched is the same after a reload or Back, and begins afresh from a link or in a new tab.
   - If a run has been edited since a designer opened its form, her typing isn't put back after a reload or Back, but is quoted for her to enter again.
5. **Raising.** "Raise the allowance and approve" saves the raise and that one signature together, or neither. It sets the allowance only to the figure that was confirmed, which is the least at which the signature fits: approved plus held for a report, and its own pressure as well for a request.
6. **Reports.** A report is never turned away for lack of pressure. It's made on an approved or built request, or as a new one that's "Already built", and differs from both the drawn duct and any approved one.
   - Reporting again replaces it, and clears its signature or rework order.
   - Reported dimensions become approved only by fresh signatures for those dimensions.
   - An open report closes only when it's fully signed or put right. It can't be refused, or signed after a rework order, and its request can't be altered, withdrawn or marked as built.
   - Putting it right leaves the request built as approved, or withdrawn if nothing was approved.
7. **A request's history.** Everything that happens to a request goes in its history as it happened, including what was approved before a report, and that's never rewritten. No request is ever deleted. A withdrawn change is final, and so is a built one, unless a report on it is fully signed.
8. **A run and its record.** Apart from the samples, every run and every allowance is a designer's.
   - A request stays under the tag and fan that it was sent for. Once a run has one, at any stage, its tag, fan, drawn size and airflow are fixed, and it can't be removed.
   - A new run's record begins with who added it, when, and its first allowance. One that was saved without that entry never gets it.
   - Each change of its allowance, or of what it serves, goes on the record with the old and the new, who made it and when, even before it has requests. A change of tag, fan or size doesn't.
   - The record is never rewritten. The run's screen shows it oldest first, and it goes with the run if that's removed.
9. **"OK to build".** A screen says so only for an approved request with no open report, and only on what the server read in the last 10 seconds, going by the phone's clock. A phone that can't confirm an approval says "Check before you build", and so does a page that has just been loaded, until it has reached the server.
10. **Withdrawals.** A request that someone else withdraws, at any stage, stays at the top of its requester's first screen until he presses "Got it". Nobody else can dismiss it. Dismissing it changes neither the request nor its history, and sends no mail.
11. **Mail.** Nobody is mailed older news of a request after newer, and one person's slow mail holds up nobody else's.
12. **Who may see and do what.** People join by invitation, and a visitor sees nothing. Everyone who is signed in sees every run and request, since they all draw on the same fans. Only an admin sees email addresses. An approver decides only on their turn, and nobody may do more than this table says.

| | Fitter | Ventilation designer | Site coordinator | Admin |
|-|-|-|-|-|
| Ask for a change, and alter, withdraw or finish their own | yes | yes | yes | yes |
| Report what was built on their own, or that it's been put right | yes | yes | yes | yes |
| Approve or refuse someone else's | | first | second | |
| Sign someone else's report, or order rework | | first | second | |
| Withdraw someone else's, mark it as built, report on it or say that it's been put right | | | | yes |
| Add, edit or remove a run, or change its allowance | | yes | | |
| Raise the allowance and approve in one step | | on their turn | | |
| Load the sample runs on a site that has none, invite people and give roles | | | | yes |

## Other rules
### Asking
- A duct takes up new space when it's wider or taller than drawn, or has any added bend or length. That's worked out from the dimensions and isn't saved, so changing this rule would change which saved requests count as approved.
- Ducts are rectangular, from 100 to 3,000 mm a side. One request has at most 8 bends of each kind, 30 m at its new size and 30 m of added length. There's no limit on how many requests or remarks one person sends.
- No change gives pressure back, even one that makes the duct larger.
- A request that's over what's left can be sent, since the designer may find more allowance. If the run itself is over, the request's banner tells everyone that it needs a larger allowance.
- A form says what other requests are waiting for, and only says that they won't all fit once it has a change. Approvers get the same warning.
- An approved change can be altered or withdrawn until it's marked as built or reported on.
- A request can't be sent again unless it reads differently. Altering a refused one sends it to the designer again.

### Deciding
- A refusal or a rework order needs a reason.
- "Raise the allowance and approve" is offered only when nothing but lack of pressure stops that person's signature. It asks first, with the run, its fan and both figures. If the allowance would be above 1,000 Pa, or it's a coordinator's turn, the screen says so in its place, and gives the limit if both apply.
- The run's record shows that raise like any other, and the request's history and mail are as for Approve.

### Reports
- A report gives only dimensions, so the obstacle and the place stay as they were. The page asks before it sends one, since it can't be taken back. A length at the new size doesn't count as a difference if the size is as drawn.
- A report belongs to whoever made it last. An "Already built" request that's put right shows the dimensions that it was first sent with, and its history has the rest.
- A report that waits for its second signature still has its extra held.
- A report under a rework order is nobody's turn, so it leaves the approvers' lists, as a refused request does. It's still in the register, and its pressure is still held.

### Runs
- A run can't be given a tag that another has, and the refusal names that run. Tags are the same if they differ only in case, spaces, invisible characters, or the kind of hyphen, dash or minus sign. A soft hyphen counts as invisible. Runs that were saved with the same tag keep it, and take requests and edits that leave it alone.
- A run that's over can still be edited, or given a larger allowance.

### Screens
- Only a banner and a signature's tick are green. The register shows "Approved" in blue, since it keeps what it last showed when there's no signal.
- A gauge shows a figure for held pressure only while there is some, or if it's a report's. On a run that's over, it says in red how far.
- A withdrawal on the first screen is red, and says not to build, who withdrew it and when. If there are several, the newest request is first, and each has its own "Got it". That clears it on all his devices, and a second press does nothing. His own withdrawals need no press, and nor do those from before the app kept them.
- A sketch's caption mentions yellow only if the section is wider or taller than drawn, and bends only if there are some.

### Remarks, photos and mail
- Anyone can add a remark or a photo to any request, at any stage. These leave its signatures alone, and can't be removed. A photo may be 15 MB, and each person has room for 2 GB.
- The history has a button for each photo. That fetches it just as it was sent, so photos never hold up the other buttons or the banner.
- Everyone who can sign a request or a report is mailed when it reaches them. A new approver isn't mailed about what's already waiting, and finds it on their first screen.
- A requester is mailed when someone else approves, refuses, withdraws or reports on his request, or orders rework. He isn't mailed when an admin marks it as built, or says that it's been put right as approved.
- A report's mail says who made it, and gives the reported and the approved sizes.
