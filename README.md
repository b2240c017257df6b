# Duct Change Sign-Off

This is a web app for a building site. When a duct fitter finds a beam in the way, he uses it on his phone to ask for a flatter section or extra bends, and it tells him whether he may build.

Each run of duct has some spare fan pressure, which is called its allowance. The app shows how much of that a change would use, beside what earlier changes have taken, so that small detours can't add up to a starved room. The ventilation designer approves first, and then the site coordinator if the duct takes up new space. If a change doesn't fit, the designer can raise the allowance and approve it in one step.

If a duct didn't go in as approved, the fitter reports what he really built. Any extra pressure that it needs is held at once, even if that puts the run over. The report stays open until the approvers sign it or the duct is put right. They can't refuse it, but they can order rework.

The pressure is estimated by **this project's own rule** (share/estimate.stet), which isn't a standard or a measurement. NOTES.md has the rest of the rules, and says who may do what.

## Your first approval
You need Stet, and Node 22.15 or later. Start the app from this folder, and leave it running.

    ADMIN_EMAIL=admin@example.com ADMIN_PASSWORD=choose-one stet run

1. Open http://127.0.0.1:8080, and sign in as admin@example.com with the password `choose-one`.
2. Press **Load the sample runs**.
3. Open **People**. Invite Finn at finn@example.com as a fitter, and Dana at dana@example.com as a ventilation designer. No mail is sent, and each invitation's link is printed in the terminal.
4. Open each link in a browser profile of its own, since a profile holds one sign-in. Choose a password, press **Set password** and **Sign in with it**, and sign in with that person's address.
5. As Finn, press **Ask for a change** and pick **SA-01**, which is drawn at 600 × 400 and has 40.0 Pa to spare. Press the minus beside **Height** once, to make it 600 × 350. The gauge says that this change uses **6.2 Pa**.
6. Press **Send to the designer**. Finn's screen says "Don't build yet", and that it's with Dana.
7. As Dana, open the request under **For you to sign**, and press **Approve**. The duct takes no new space, so it needs no coordinator.
8. Within a few seconds, Finn's screen says **OK to build**, and the gauge has **33.8 Pa** left.

Press Ctrl-C to stop the app. It keeps everything in the folder data/, so delete that to start again.

## What's proved
Stet proves the rules below for every input. They're mostly about the server. It's only tested that the page sends what's on the screen, and draws what it's sent. The proofs cover calls that end without a panic. They trust Stet's store to keep its rows and save changes one at a time, and its sign-in to say who is calling.

### Every change that the server saves
These hold even for code that's added later, and they're also checked before each save.

**A run's approved changes never use more than its allowance.** Its total is the sum of its approved and built changes, including any with an open report, so a waiting, refused or withdrawn one counts for nothing. Its held pressure is exactly the extra that its open reports need. Nothing raises the total or lowers the allowance if the total and the held pressure would then be over. Each pressure is the estimate for its dimensions, as of when they were sent, altered or reported.

**Nobody signs their own request or gives both signatures,** even after a change of role. The designer signs first, and people sign only in their own name and role. Only the approver whose turn it is can refuse a request. Only its requester can alter it, and that clears its signatures. Each alteration or report makes a new version of it.

**Only its requester or an admin can withdraw a request, mark an approved one as built, or report on it.** A withdrawn request is final, a built one changes only by a report, and none is deleted. If someone else withdraws it, who did so and when is kept until its requester dismisses that, which changes no request or history.

**A report starts unsigned, and leaves what was approved alone.** It's only made on a request that's approved, built or already reported on, or as a new one that's "Already built". Only the approver whose turn it is can sign it or order rework, and that's never its requester, its maker or its first signer. After a rework order it's nobody's turn. It closes only when it's fully signed, or when its requester or an admin says that it's been put right.

**No entry in a history or a run's record is rewritten.** Each change to a request adds one entry to its history, which says just what was done, by whom and when. A new run's record begins with who added it and its first allowance, and gains each change of its allowance or of what it serves.

**Only a designer adds, edits or removes a run,** though an admin can load the samples on a site that has none. A run that has requests keeps its tag, fan, size and airflow, and isn't removed.

### The buttons
**Approve** is accepted just when it's that person's turn, the page names the request's current version and stage, and the change fits beside what's approved and held. A report that needs no extra always fits. The signature is then saved. The page never sends Approve, Refuse or Order rework for a later revision than it had when the button was pressed.

**Raise the allowance and approve** is accepted just when only lack of pressure stops a designer's Approve, and the page names the current request, the current allowance and the least that would do, up to 1,000 Pa. That figure and that signature are saved together or not at all, and no other run or request changes. That the page only asks about dimensions that it has shown is only tested.

**A report is never turned away for lack of pressure.** It's accepted just when that person may make it, the page names the current request or drawing, and the duct differs from the drawn one and from any approved one. Which dimensions count as differing from the approved ones is only tested.

**Got it** is accepted just from the requester, and dismisses only that withdrawal. If Send, Alter or a report is accepted, it saves the dimensions that it was given, and Send saves them only under the run, tag and fan that the page named. Refuse, Order rework, Withdraw, Mark as built and "It's been put right" each save that outcome. For those five, and for Send and Alter, it's only tested that they're accepted and stopped when they should be.

### What a screen is told
A request comes with its own number, dimensions, reported dimensions and tag. It's called approved just when it has every signature that it needs, and hasn't been refused, withdrawn, built or reported on. The page chooses **OK to build** just for an approved request whose news it takes to be current, and never takes news to be current unless it reckons it under 10 seconds old. That reckoning trusts the phone's clock.

A gauge is given its run's true allowance and totals, and one block for each approved or built change. A request that's shown beside those is left out of them, for the page to add back. A waiting request or report is said to fit just when Approve would find room, and a raise is offered just when it would be accepted. A first screen is given each withdrawal that its owner hasn't dismissed.

Each part of the estimate is exactly the rule in share/estimate_rule.stet, rounded up to 0.1 Pa. Their sum is above zero for any real change.

## What's only checked as it runs
Two rules are checked before each save, and aren't proved: only an admin sets someone else's name, and no run is given a tag that another has. The proofs don't cover rows that an earlier release saved. When a new release starts, it checks their totals and allowances, that nobody has signed their own request or signed twice, and that the designer signed first.

## What's only tested
- The estimate's rule is compared with sums done by hand, and with the page's wording of it.
- Tests read back what the screens draw, such as the history, the register, a request's other stages, who has it, and which dimensions and buttons are shown.
- The banner stops saying "OK to build" when there's no signal or no server, also after Back, a spell in a pocket, a late reply or a change to the server's clock.
- A decision or a raise is stopped if the request changed while it was open, however poor the signal. The page asks before it raises an allowance or ends an approval.
- A form's first Send is stopped if its request or its run's drawing has changed, however its owner left it and came back. A run's form doesn't bring typing back over someone else's edit.
- The right people are mailed, each person's mail stays in order, and a slow relay holds up nobody else's.
- Visitors and people who have left are refused, and only an admin sees email addresses.
- Tags that look alike count as the same, a request has to change something, and a run that's over can still be edited.
- Approvals, raises, alterations and reports that arrive together come out right, and so do lost replies, crashes and restarts.
- An earlier release's runs, requests and half-filled forms still open.
- The server answers each screen within two seconds with 8,000 requests on one run, of which 20 are approved and 2,000 have open reports. Approve and the banner work in Chromium at 1 Mbit/s, with twelve photos of 4 MB on the request.

## Limits
**The app trusts its admins.** The rules go by account. An admin can't sign, but could invite a second address of their own as an approver, and as a designer could choose allowances too. Admins can also demote or disable each other.

**It only knows what it's told.** Altering or withdrawing an approved change frees its pressure even if it's been built, so the page asks first. "It's been put right" is taken on trust, needs no signature and mails no approver, even one who ordered rework. A built or reported change that really went in as drawn keeps its approved pressure, which errs on the safe side.

**A raise stays,** even if its request is then refused, altered or withdrawn. It isn't held for that request, so another change can take the pressure before the coordinator signs. It also covers all that's held, even for a duct under a rework order, and other changes can take that once the duct is put right.

**Some mistakes in a run stay too.** A mistyped tag or fan can't be mended once the run has a request, even a refused or withdrawn one. Two runs that an earlier release saved with tags such as SA-01 and "SA -01" each keep their allowance. The record of a run from an earlier release may not say who added it.

**Sending needs a signal.** Without one, the form keeps its sizes and says that it wasn't sent. An open screen follows other people's decisions within about two seconds. One that loses its signal can go on saying "OK to build" for about 10 seconds, and then says "Check before you build". Gauges and the register keep what they last showed, under a notice that can be dismissed.

**A slow mail can be out of date when it comes,** though it doesn't come after a newer one. After an outage the same news can come twice. The relay may get a connection for each person at once.

**Photos are kept as they came,** with any location that's in them, and everyone who is signed in can see them. No table is private, since the whole site shares them all. A photo has no thumbnail, and loads only while it's enlarged. It's shown once it has all come, which takes about half a minute for 4 MB at 1 Mbit/s.

**A run isn't expected to have hundreds of approved changes.** With those a fitter's first screen is slow. On a phone the bar overstates dozens of small ones, though its figures are right.

**The register finds a size only if it's typed with "×",** as in "600 × 250".

### Known faults
1. If a phone with no signal has its clock set back, "OK to build" can briefly come back, even for a change that has since been withdrawn.
2. A place that's written from right to left, as in Arabic or Hebrew, can make the history show 600 × 250 as 250 × 600. The saved sizes and the table above the history are right.
3. On a phone 320 pixels wide, the form's sizes are cut off, as in "5…". They fit at 360.
4. A withdrawn request keeps the green ticks beside its signatures, so go by the banner.

## Putting it online
Stet's pages are experimental. For a hosting service, run `stet release --verify --target x86_64-linux-gnu` and then `stet deploy docker`, which adds a Dockerfile and out/backup. That second step and backups haven't been tried with this app. Ship everything in out/, and give it these settings.

| Setting | What to give it |
|-|-|
| HOST, PORT | HOST=0.0.0.0 serves other machines. The port is 8080 by default. |
| HOSTS | List the names that people call it by, such as ducts.example.com or nas.lan, with commas between them. The server refuses any other, apart from an address or a local name such as localhost. |
| STET_BEHIND_PROXY | Set it to `https` if a proxy in front of it handles TLS. With no proxy, as on a local network, set it to `none`. Passwords and cookies then travel unencrypted. |
| DATA, DATA_THERE | DATA is the folder that it saves in, which has to be on a disk that lasts. After the first start, set DATA_THERE=1, so that it won't start empty if that disk is missing. |
| ADMIN_EMAIL, ADMIN_PASSWORD | These add an admin. Use an address that's yours, since its mail can reset the password. If no admin can sign in, a new address adds another. |
| SMTP, SMTP_LOGIN | SMTP is the mail relay's HOST:PORT, and SMTP_LOGIN is user:password@HOST if it needs a login. To try a built server on your own machine, set SMTP=log, which prints the mail. |
| MAIL_FROM, SITE_URL | These are the sender's address, and where a mail's links lead. Nobody can be invited without them and SMTP. |

Back it up with `out/backup --from FOLDER --to NEW_FOLDER`, and never with cp. Do that before each upgrade too, since an earlier release may not start on what a later one has saved.

## Finding your way
The server is in src/. Start with request.stet and run.stet, which are the data. state.stet names the rules, rules.stet spells them out, and access.stet says who may do what. The page starts in site/src/app.stet, and share/ has what both sides use. AGENTS.md has advice for changing the code.

    stet prove --thorough              # proves the rules
    stet test --thorough --scripts     # runs the tests, a few of them in Chromium
    stet accept                        # records the saved types, after they change

The page uses Stet's look, data table, dialogs, menus, toasts, uploads, zoomable and icons. It leaves out the uploads' drop zone, since photos come from a phone, and the menus' select, since a run or an obstacle has to be one large target for a gloved thumb. It stays light in dark mode, because of the glare.
