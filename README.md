# Duct Change Sign-Off

A fitter who finds a beam in the way picks the run on his phone, and uses glove-sized buttons to ask for another section or more bends. Everyone sees how much of the run's spare fan pressure that would use, beside what earlier changes have taken. The ventilation designer signs first, and then the site coordinator if the duct takes up new space. His screen says who has the request, and whether he may build. If someone else withdraws it, his first screen says so until he presses "Got it". Each request keeps its history, remarks and photos, and approvers are mailed when it's their turn.

If a duct doesn't go in as approved, he presses "Built differently" and gives its real dimensions, or sends a new request as "Already built". Any extra pressure that this report needs is held at once, even if that puts the run over. It stays open until the approvers have signed it afresh, or the duct has been put right. They can't refuse it, but can order rework. He's mailed if someone else reports on his request.

When only lack of pressure stops the designer's signature, she can press "Raise the allowance and approve". It asks first, and then raises the run's allowance just far enough and signs. A coordinator can't change an allowance, so his screen gives the figure to ask her for.

The pressure is estimated by **this project's own rule** (share/estimate.stet), which isn't a standard or a measurement. NOTES.md has the rules, and says who may do what.

## Trying it
It's written in Stet, and needs Node 22.15 or later.

    ADMIN_EMAIL=you@example.com ADMIN_PASSWORD=choose-one stet run

Open http://127.0.0.1:8080, sign in, and press **Load the sample runs**. Under **People**, invite a fitter, a designer and a coordinator. Their invitations are printed in the terminal, so open each link in a browser profile of its own.

    stet prove --thorough              # proves the rules
    stet test --thorough --scripts     # runs the tests, a few of them in Chromium
    stet accept                        # records the saved types, after they change

## What's proved
The proofs are mostly about the server. **That the page sends what's on the screen, and draws what it's sent, is only tested,** apart from what's said of it below. The limits have the cases where it's known to go wrong.

**These hold for every change that the server saves,** even by code that's added later.
- A run's approved total is the sum of its approved and built changes, and is never over its allowance. A change still counts while a report on it is open. A waiting, refused or withdrawn one counts for nothing.
- A run's held pressure is exactly the extra that its open reports need. Nothing raises the approved total or lowers the allowance if approved plus held would then be over.
- Nobody signs their own request or gives both signatures, even after a change of role. The designer signs first, and people sign only in their own name and role.
- Only its requester can alter a request, and that clears its signatures. Each alteration or report makes a new version of the request.
- Only the approver whose turn it is can refuse a request, and that's never its requester or whoever signed first.
- Only its requester or an admin can withdraw a request, or mark an approved one as built. A withdrawn one is final, a built one changes only by a report, and none is deleted.
- Only its requester or an admin reports on a request, and only if it's approved, built, reported already or being sent as "Already built". Each report starts with no signature or rework order, and leaves what was approved alone.
- Only the approver whose turn it is signs a report or orders rework. That's never its requester, whoever made it or whoever signed it first. After a rework order, it's nobody's turn.
- An open report closes in only two ways. The designer signs it, and then the coordinator if it takes new space, and the request is built as reported. Or its requester or an admin puts it right, and the request is built as approved, or withdrawn if nothing was approved.
- A request's or a report's pressure is the estimate for its dimensions, as of when they were sent, altered or reported.
- Each change to a request adds one entry to its history, which records just what was done, by whom and when. No entry is edited or removed.
- Only a designer adds, edits or removes a run, except that an admin can load the samples on a site with no runs. A run that has requests keeps its tag, fan, size and airflow, and isn't removed.
- A new run's record begins with who added it, when, and its first allowance. Each change of allowance, or of what it serves, is added with the old and the new, who made it and when. That record isn't rewritten while the run exists.
- When someone else withdraws a request, who did it and when is kept for its requester. Only he can dismiss that, and dismissing it changes no request or history.

**These are proved of the buttons that there are now.**
- **Approve** is accepted just when it's that person's turn, the page names the request's current version and stage, and the change fits beside what's approved and held. A report that needs no extra always fits. The signature is then saved.
- **Approve, Refuse and Order rework** never name a later revision than the page had when they were pressed. So an Approve that's accepted was pressed on the current dimensions. That the page draws those is only tested, and so is the same rule for the raise.
- **Raise the allowance and approve** is accepted just when only lack of pressure stops a designer's Approve, and the page sends the current allowance and the least at which it would fit, up to 1,000 Pa. That figure and that one signature are saved together or not at all, and no other run or request changes. Nothing is left to spare, apart from the pressure of a request that still needs its second signature.
- **Built differently** is accepted just when that person may report, the page names the current version and stage, and the dimensions differ from the drawn duct and any approved one. Which ones count as differing from the approved duct is only tested.
- **Already built** is accepted just when the page names the run's current tag, fan, size and airflow, and the duct isn't as drawn. Both kinds of report save the dimensions that they're given, however little pressure is left.
- **Got it** is accepted just from the requester, and dismisses that withdrawal and no other.
- **The other buttons,** if they're accepted, save what they say. Send and Alter save the dimensions that they're given, and Send only on the run, tag and fan that the page named. Refuse, Order rework, Withdraw, Mark as built and "It's been put right" each save that outcome. It's only tested that these are accepted when they should be, that Send is stopped by a new size or airflow, and that the rest are stopped if the request has changed.

**These are proved of what a screen is told.**
- A request comes with its own number, dimensions, reported dimensions and run's tag. It's called approved just when it has every signature that it needs, and hasn't been refused, withdrawn, built or reported on. Its other stages, such as refused or built, are only tested.
- The page chooses the green "OK to build" just for an approved request whose news it takes to be current. It never takes news to be current unless it reckons it under 10 seconds old. That reckoning trusts the phone's clock, and comparing that with the server's is only tested.
- Someone's first screen is given each withdrawal that they haven't dismissed.
- A gauge is given its run's allowance, how far over it is, its approved and held totals, and one block for each approved or built change. A request that's shown beside those is left out of the totals and blocks, for the page to add back.
- A waiting request or report is said to fit just when Approve would find room. A raise is offered just when it would be accepted, and anyone else who lacks only pressure is given a reason, whose words are only tested.
- Each part of the estimate is exactly the rule in share/estimate_rule.stet, rounded up to 0.1 Pa. The pressure is their sum, which is above zero for any real change. That the rule and its factors are the ones that the page describes is only tested.

The proofs are about calls that end without a panic. They trust Stet's store to keep its rows and save changes one at a time, and its sign-in to say who is calling.

## What's checked as it runs
- The rules that hold for every change are also checked before each save.
- Rows that an earlier release saved aren't covered by the proofs. When a new release starts, it checks their totals and allowances, that nobody has signed their own request or signed twice, and that the designer signed first.
- That only an admin sets someone else's name, and that no run is given a tag that another has, are checked before each save, and aren't proved.

## What's only tested
- The estimate's rule, against sums done by hand and the page's wording in floating point.
- What the screens draw, including the history's words and order, the pressure that's waiting, the register, who is named as having a request, and which requests are on the first screen.
- That the banner stops saying "OK to build" with no signal or no server, also after Back, a spell in a pocket, a late reply or a change to the server's clock. That it doesn't say so before the page's script has come.
- That the page stops a decision on dimensions that changed while it was open, however often it's pressed on a poor signal, and lets it through once they're shown. That it asks before it ends an approval.
- That a form's first Send is stopped if its request or its run's drawing has changed, also after a reload, Back, a link, a closed tab or a move to another tab. That a report's form keeps its own sizes, and that a run's form doesn't bring typing back over someone else's edit.
- That Approve and the banner work in Chromium at 1 Mbit/s, with twelve photos of 4 MB on the request.
- That the page asks before a raise, that canceling changes nothing, and that it says so if the request or a figure changed meanwhile.
- That the server answers each screen within two seconds with 8,000 requests on one run, of which 20 are approved and 2,000 have open reports.
- That an earlier release's runs open with their records and nothing held, and that a request's screen says when it keeps a figure that differs from today's estimate.
- Who is mailed, and what the mail says. That "Got it" sends none. That each person's mail stays in order with a slow relay, and holds up nobody else's.
- That a run that's over can still be edited, or given a larger allowance.
- That only a designer is offered a way to add or remove a run.
- Which tags count as the same, and that a request has to change something.
- That visitors and people who have left are refused, and that only an admin sees email addresses.
- An approval that arrives together with another, an alteration, a report or a lower allowance. A raise that arrives with another, an alteration, a report or a withdrawal. A report that's signed, made again and put right at once. Lost replies, crashes and restarts.

## Limits
- The rules go by account. An admin can't sign, but could invite a second address of their own as an approver, and as a designer choose allowances too. Admins can also demote or disable each other.
- A run that was saved before its record said who added it has no such entry. Two that were saved with tags such as SA-01 and "SA -01" each keep their allowance.
- The app only knows what it's told. Altering or withdrawing an approved change frees its pressure even if it's been built, so the page asks first. "It's been put right" is taken on trust, needs no signature and mails no approver, even one who ordered rework.
- A built or reported change that really went in as drawn keeps its approved pressure, since it can't be withdrawn and a report has to differ from the drawing. That errs on the safe side.
- A raise for a request's first signature isn't held for it, so another change can take that pressure before the coordinator signs. The raise also stays if the request is then refused, altered or withdrawn.
- A raise covers all that's held, even for a duct under a rework order. It stays once that's put right, so other changes can then take that pressure.
- A mistyped tag or fan stays once its run has a request, even if that's refused or withdrawn.
- Sending needs a signal. Without one, the form keeps its sizes and says that it wasn't sent. An open screen follows other people's decisions within about two seconds.
- A screen that loses its signal can go on saying "OK to build" for about 10 seconds after the server last confirmed it, and then says "Check before you build". Only the banners do that. Gauges and the register keep what they last showed, under a notice that can be dismissed.
- A mail says how its request stands as it sets out for the relay. So a slow one can be out of date when it comes, though it doesn't come after a newer one, and after an outage the same news can come twice. Each person's mail goes one at a time, so the relay may get a connection for each person at once.
- A photo has no thumbnail, and loads only while it's enlarged. It's shown once it has all come, which takes about half a minute for 4 MB at 1 Mbit/s.
- Photos are kept as they came, with any location that's in them, and everyone who is signed in can see them. No table is private, since the whole site shares them all.
- A run isn't expected to have hundreds of approved changes. With those a fitter's first screen is slow, and on a phone the bar overstates dozens of small ones, though its figures are right.
- The register finds a size only if it's typed with "×", as in "600 × 250".

These faults are known.
- If a phone with no signal has its clock set back, "OK to build" can briefly come back, even for a change that has since been withdrawn.
- A place that's written from right to left, as in Arabic or Hebrew, can make the history show 600 × 250 as 250 × 600. The saved sizes and the table above the history are right.
- On a phone 320 pixels wide, the form's sizes are cut off, as in "5…". They fit at 360.
- A withdrawn request keeps the green ticks beside its signatures. Go by the banner.

## Finding your way
Start with src/request.stet and src/run.stet, which are the data. src/state.stet names the rules, src/rules.stet spells them out, and src/access.stet says who may do what. share/ has what both sides use, and the page starts in site/src/app.stet.

The page uses Stet's look, data table, dialogs, menus, toasts, uploads, zoomable and icons. It leaves out the uploads' drop zone, since photos come from a phone, and the menus' select, since a run or an obstacle has to be one large target for a gloved thumb. It stays light in dark mode, because of the glare.

## Putting it online
Stet's pages are experimental, and `stet doc KNOWN.pages` lists their known bugs.

For a hosting service, run `stet release --verify --target x86_64-linux-gnu` and then `stet deploy docker`, which adds a Dockerfile and out/backup. Ship everything in out/, and give it these settings. `stet doc DEPLOY BACKUPS` has the rest.
- HOST=0.0.0.0 serves other machines, and PORT is 8080 by default. HOSTS lists the names that people call it by, separated by commas, such as notes.example.com or a router's nas.lan or nas.fritz.box. The server refuses any other, apart from an address or a local name such as localhost.
- STET_BEHIND_PROXY=https says that a proxy in front of it handles TLS. With no proxy, as on a local network, set it to `none`. Passwords and cookies then travel unencrypted.
- DATA is the folder that it saves in, which has to be on a disk that lasts. After the first start, set DATA_THERE=1, so that it won't start empty if that disk is missing. Back it up with `out/backup --from FOLDER --to NEW_FOLDER`, and never with cp. Do that before each upgrade too, since an earlier release may not start on what a later one has saved.
- ADMIN_EMAIL and ADMIN_PASSWORD add an admin. Use an address that's yours, since its mail can reset the password. If no admin can sign in, a new address adds another.
- SMTP is the mail relay's HOST:PORT, and SMTP_LOGIN is user:password@HOST if it needs a login. MAIL_FROM is the sender's address, and SITE_URL is where a mail's links lead. Nobody can be invited without these. To try a built server on your own machine, set SMTP=log, which prints the mail.
