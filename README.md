# Duct Change Sign-Off

A fitter who finds a beam in the way picks the run on his phone, and uses glove-sized buttons to ask for another section or more bends. Everyone sees how much of the run's spare fan pressure that would use, beside what earlier changes have taken. The ventilation designer signs first, and then the site coordinator if the duct takes up new space. His screen says who has the request, and whether he may build. Each request keeps its history, remarks and photos, and approvers are mailed when it's their turn.

The pressure is estimated by **this project's own rule** (share/estimate.stet), which isn't a standard or a measurement. NOTES.md says who may do what, and has the open questions.

## Trying it
It's written in Stet, and needs Node 22.15 or later.

    ADMIN_EMAIL=you@example.com ADMIN_PASSWORD=choose-one stet run

Open http://127.0.0.1:8080, sign in, and press **Load the sample runs**. Under **People**, invite a fitter, a designer and a coordinator. Their invitations are printed in the terminal, so open each link in a browser profile of its own.

    stet prove --thorough              # proves the rules
    stet test --thorough --scripts     # runs the tests, a few of them in Chromium
    stet accept                        # records the saved types, after they change

## What's proved
These hold for every mutation, including any that's added later.
- A run's total is the sum of its approved and built changes, and no approval takes that over its allowance. A waiting, refused or withdrawn change counts for nothing.
- A change is approved just when it has the designer's signature, has the coordinator's if it takes new space, and hasn't been refused, withdrawn or built.
- People sign only in their own name and role.
- Altering a request clears its signatures, and only its requester can alter it.
- Only the approver whose turn it is can refuse a request, and only its requester or an admin can withdraw it or mark it as built. Only an approved change is marked as built, and a built or withdrawn one is final.
- A request's pressure is the estimate for its dimensions, which is above zero for any real change.
- Each change to a request adds to its history, and no entry is edited or removed.
- Only a designer edits a run, and one that has requests keeps its size and airflow.

It's also proved that the check which Approve and Refuse make lets through exactly the approver whose turn it is, and never the requester or someone who has already signed. As a backstop, the saved types are checked on every call: a request can't hold its requester's signature, and a run's allowance can't be lowered below its total.

## What's only tested
- The estimate's figures, against sums done by hand and the same rule in floating point.
- That nobody signs for dimensions that have changed since they saw them.
- Everything that the screens and mails show, including the gauge, the history's words and who is named as having a request.
- That visitors and people who have left are refused, and that only an admin sees email addresses.
- Approvals that arrive together, lost replies, no signal, crashes and restarts. The proofs trust Stet's store to save changes one at a time.

## Limits
- The rules go by account. An admin can't sign, but could invite a second address of their own as an approver. Admins can also demote or disable each other.
- Sending needs a signal. Without one, the form keeps its sizes and says that it wasn't sent. An open screen follows other people's decisions within about two seconds.
- Photos are kept as they came, with any location that's in them, and everyone who is signed in can see them. No table is private, since the whole site shares them all.

## Finding your way
Start with src/request.stet and src/run.stet, which are the data. src/state.stet names the rules, src/rules.stet spells them out, and src/access.stet says who may do what. share/ has what both sides use, and the page starts in site/src/app.stet.

The page uses Stet's look, data table, dialogs, menus, toasts, uploads, zoomable and icons. It leaves out the uploads' drop zone, since photos come from a phone, and the menus' select, since a run or an obstacle has to be one large target for a gloved thumb. It stays light in dark mode, because of the glare.

## Putting it online
Stet's pages are experimental, and `stet doc KNOWN.pages` lists their known bugs.

For a hosting service, run `stet release --verify --target x86_64-linux-gnu` and then `stet deploy docker`, which adds a Dockerfile and out/backup. Ship everything in out/, and give it these settings. `stet doc DEPLOY BACKUPS` has the rest.
- HOST=0.0.0.0 serves other machines, and PORT is 8080 by default. HOSTS lists the names that people call it by, separated by commas, such as notes.example.com or a router's nas.lan or nas.fritz.box. The server refuses any other, apart from an address or a local name such as localhost.
- STET_BEHIND_PROXY=https says that a proxy in front of it handles TLS. With no proxy, as on a local network, set it to `none`. Passwords and cookies then travel unencrypted.
- DATA is the folder that it saves in, which has to be on a disk that lasts. After the first start, set DATA_THERE=1, so that it won't start empty if that disk is missing. Back it up with `out/backup --from FOLDER --to NEW_FOLDER`, and never with cp.
- ADMIN_EMAIL and ADMIN_PASSWORD add an admin. Use an address that's yours, since its mail can reset the password. If no admin can sign in, a new address adds another.
- SMTP is the mail relay's HOST:PORT, and SMTP_LOGIN is user:password@HOST if it needs a login. MAIL_FROM is the sender's address, and SITE_URL is where a mail's links lead. Nobody can be invited without these. To try a built server on your own machine, set SMTP=log, which prints the mail.
