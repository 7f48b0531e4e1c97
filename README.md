# Who Holds Both Keys

An internal control questionnaire for a revenue agency. It finds people who can both do and approve the same work, including when they cover for an absent colleague.

Employees tick their duties, name a main stand-in, and can hand any duty to another colleague or to nobody. Auditors list the duties and the forbidden pairs, review the cases, see who else could stand in and a safe way to split the cover, record dated exceptions, and renew in one go those that are ending soon. What they change is kept in a record that all of them can read. [NOTES.md](NOTES.md) has the rules, and the questions that are still open.

## Starting it

    ADMIN_EMAIL=you@example.com ADMIN_PASSWORD=choose-a-password stet run --watch

Sign in at http://127.0.0.1:8081 as that lead auditor. Under Duties, start from the standard list, and under People, invite the staff. Each invitation's link is printed in place of a mail. The server also starts with no settings, but then nobody can sign in.

`stet prove` proves the claims, and `stet test --scripts` runs the tests. They need Node 22.15 or later, Chromium and Python 3.9 or later.

## What's proved

The proofs are about what the server sends and saves. None covers the page: what a screen shows or says, what it sends, or what it leaves in the browser.

### What auditors are sent
These go from the saved data to the server's reply. src/meaning.stet says what that data means.

- **Every conflict is a case, and nothing else is.** An auditor gets one case for each person and forbidden pair that the saved forms put together, every day or during one absence. It has the right names, and exactly the absences that bring it about.
- **A stand-in inherits only the absent person's own duties.** Each goes to just the colleague whom they chose for it, or to nobody if they chose nobody or that colleague has left.
- **A case is marked as excepted just when that person has an exception for that pair,** through its last day, that hasn't been withdrawn or replaced.
- **Everyone in the office has an absence, and nobody else does.** It shows who takes which duties, which go to nobody, and the pairs that each stand-in would gain, marked with that stand-in's own exceptions. It also shows the pairs that each colleague would gain by taking all of the duties. Someone with no form has no stand-ins, no count of duties and no such list. The count itself, and the stand-ins' own duties on that screen, are only tested.
- **An absence looks safe only if** every duty is covered, every pair that's gained is excepted, and the forms of the absent person and of everyone who takes a duty are up to date. A possible stand-in looks safe only if both people's forms are up to date, and every pair that they would gain is excepted. A pair that a stand-in already holds every day isn't gained, so it doesn't count here. If every absence looks safe, everyone's form is up to date.
- **An absence's outcome is the first that fits,** in the order that NOTES.md gives. The reply says whose form is missing or out of date.
- **A suggestion never gives anyone a forbidden pair,** even one that they have an exception for, and rests on no form that's missing or out of date. There's one just when the outcome is "Conflict", "Nobody covers" or "Under an exception", and the absent person's form is up to date. It lists each of their duties. Given the rest of the suggestion, a duty leaves its present stand-in only if they aren't safe for it, and goes to nobody only if nobody is.
- **A form's history comes in order, at most 25 versions at a time,** each with the time, ticks, main stand-in and note that were sent, and whom each duty went to. The sentences on what changed are only tested.
- **The register lists every exception.** Whether one is in force or ending soon on a given day is proved too. That the register goes by today's date is only tested, as are its other columns.
- **The list for renewal has just the exceptions that are ending soon,** each with its person, pair, reason and last day. One is left out just when its case has gone, or it's the auditor's own. Their order is only tested.
- **The record of changes comes newest first, 25 entries at a time,** with none left out, and each as it was saved. An entry is marked just when one of the cases that it ended was its author's.

### What employees are sent
- **People are shown their own saved answers,** and nobody else's. The only other function that hands out a saved form refuses anyone but an auditor.
- **The server's replies to an employee don't depend on a colleague's form, past or present, on any pair or exception, even their own, or on the record of changes.** So no reply tells them who has handed them a duty, or what's suggested. That covers reading their own account, their form and the list of colleagues, and sending their form, including refusals. It doesn't cover timing, signing in, passwords, or a query that's added later and isn't listed in src/privacy.stet.

### What's saved
These hold for every change, including those that are added later.

- **Only its owner can change a form,** and nobody can delete one. It records when it was sent, and which version of the questionnaire it answered. Each stand-in that it names, for one duty or for the rest, is someone else in the office.
- **A form's history has each version that was replaced, unchanged, and no others.** Nobody sends more than 50 forms in 24 hours.
- **Only an auditor can change the duties or the pairs.** A pair is two duties that are on the form. Adding or restoring a duty, or rewording one that's on the form, puts every form out of date until it's sent again.
- **Only an auditor can change the list of people,** though a new account may add itself, as the first lead does. Nobody is removed.
- **No change gives someone a name that's taken,** by a colleague in the office or by a leaver who has sent a form. Which names count as the same is only tested, and some that look identical get through (REVIEWS.md).
- **Only an auditor can record or withdraw an exception,** in their own name and never for their own account. Its terms are never rewritten, and it's never deleted.
- **No change to a duty, a pair or the list of people, and no new round, is saved without its entry,** apart from a new account that adds itself. Roles are checked on every save instead. Addresses, invitations' links and whether an account can sign in are in Stet's own tables, so what the record says of them is only tested.
- **Nobody can alter or delete an entry.** A new one has the time, the auditor who made the change, and what the duty, pair or person was before and after, under the names of the time.
- **An entry names just the cases that its change ended.**

These hold for the requests that the app has today.

- **A form is saved with the main stand-in, note and listed duties that were entered,** and with the choice for each ticked duty and no other. Taking those from the request, and refusing one from an out-of-date screen, are only tested.
- **An exception is recorded only for a real case,** with today's date and the terms that were given, and changes no other person's or pair's. That a valid one is accepted is only tested.
- **A renewal replaces just the exceptions in its request,** each with one for the same person, pair and reason, from today to the new last day, in the auditor's name. It says how many. Nobody's exception ends sooner for it, and nobody is let off who wasn't already. That the request has just what was shown and ticked is only tested.
- **A renewal is accepted just when** it has at least one exception, and each is ending soon, still has its case, is someone else's, ends before the new last day, and has duties that are still called what the request says. One that's refused changes nothing, and once one is saved, the same request is always refused.
- **A new or renewed exception records only the names of duties that its request gave.** That those are the names on the auditor's screen is only tested.
- **An invitation changes nobody who is already on the list of people.** That it leaves their roles alone is only tested.
- **An auditor can't change the name or description of a duty that they have an exception in force for.** That other rewordings are accepted is only tested.
- **Withdrawing an exception ends just that one,** and works whenever it's in force and is someone else's.

### Where the proofs stop
They take Stet's store, its sign-in and its time zones on trust, including that only an auditor reaches a route that's for auditors. They say nothing of a request that panics or is refused as too large, or of rows that an earlier release saved in breach of a newer rule.

The compiler also refuses the library's calls that would skip a rule's proof, make a change in another's name, set an existing account's password or address, or give the code in a mailed link to any module but src/account_mail.stet. package.stet lists those, and refuses any other call that the library marks as weakening a check.

## What's checked on every save

An exception doesn't end before it's recorded. It's recorded, withdrawn or replaced on a date within a day of the server's clock. A person has at most one in force for a pair, and no two duties have the same name, whatever its case. Nobody rewords a duty that they have an exception for, if that ends after today in UTC. No role is given without an entry that names the person and the role.

## What's only tested

- That people can do what they're allowed to, and that duties, pairs and people are saved as they were entered.
- That an employee is refused by every route that's for auditors, and that no route at all tells them of a colleague's forms or address, a pair, an exception or an entry in the record. These tests find new routes by themselves.
- That nothing of a form is in a browser's storage, its tabs or the pages behind Back once its owner has signed out, or someone else has signed in. test/shared_browser.py looks in Chromium alone.
- That a form says it has unsent changes just when its screen differs from what was sent, on random steps.
- That each table's search finds each row by the words that it shows.
- Which names read the same, and that a duty is refused such a name.
- Who may invite, rename, disable and give roles, and that a disabled account counts as having left.
- That renaming someone, changing a role, rewording a duty or a pair, or starting a new round ends no case and no exception.
- Whether a form is shown as out of date, or as having lost a stand-in, to its owner and under Forms, and the stand-ins that Forms lists.
- Which safe colleague a suggestion picks, and the order in which it takes the duties.
- The order of "Who else could stand in", and its count of duties in common.
- That forms from before cover could be split give the cases that they did, on data that the earlier release wrote.
- That a request which is refused, or changes nothing, adds no entry, and that an entry has the right earlier role.
- The rows and figures on each screen, and the spreadsheets, against answers worked out by hand.
- Out-of-date screens, two people acting at once, lost replies, crashes, and midnight in three time zones.
- The built server's cases, absences, suggestions, ended cases and a renewal for a random office of 200 people, against a separate model in test/large_office.py.

## What it can't do

It knows only what people say about themselves.

A suggestion can miss a split that exists, since it takes the duties in turn and never goes back on a choice. Say that Ann prepares and approves refunds and names nobody, Bo has no duties, and Cy grants system access, which is forbidden with approving. It gives preparing to Bo, who comes first by name, and then finds nobody safe to approve. Giving preparing to Cy and approving to Bo would have worked. The screen says "Nobody safe was found" even then, so look for a split before you record an exception. It doesn't weigh anyone's workload either.

It's sized for an office, and not a whole agency. If someone ticks all of 60 duties, with 150 pairs, the screen for their absence loads 6 to 9 MB among 200 people, and is refused as too large among 4,000. At 6 MB it was drawn in half a second, with the browser on the server's machine. With six duties each, it takes under a fifth of a second. A page of the record grows with the cases that its entries ended: 25 removals of pairs that everyone held come to 1 MB among 200 people, and 21 MB among 4,000.

The dialog for renewing doesn't say how a pair is held, so an exception that was given for one absence can be renewed for someone who now holds the pair every day. The case's own screen says which.

An invitation that can't be delivered shows only in the server's log. People goes on listing that person as invited.

Someone who walks away without signing out leaves their form open to the next person. Signing out erases their unsent changes, though the browser decides when it overwrites the erased bytes on its disk.

The dialog for renewing draws all of its rows, so that no ticked one is on another page. It opens in under half a second with 200 exceptions, and in 4 to 8 seconds with 2,400, which the server renews in about a tenth of a second.

### What an auditor can still get away with
The record shows what was done, and prevents none of it. Nobody is alerted, so it only helps if another auditor reads it. It has no search, so an entry can be pushed many pages back by harmless changes.

- **End their own case,** by removing its pair, or by marking as having left the employee whose absence causes it. That entry is marked.
- **End their own case unmarked,** by unticking one of its duties, removing the pair and ticking the duty again. The record has the removal, and their form's history has the rest.
- **Keep a case from arising, or play it down.** They can remove a pair before they tick its duties, lower its risk, or reword a duty that they have no exception for. Each has an entry, which isn't marked. A pair that's never forbidden has none.
- **Leave a duty off their own form,** as anyone can. Unticking one shows in the form's history, and not in the record.
- **Invite a second account of their own,** under a new name, one with lookalike letters, or one that they've freed by renaming its owner. The entry shows the address. A lead auditor can make that account an auditor, and use it to record their own exception or reword its duties.
- **Swap names with an employee,** so that their own case and signature show as that person's. Each renaming has an entry, which isn't marked.
- **Agree with another auditor** to record each other's exceptions, and reword each other's duties.
- **Demote or disable the other auditors,** if they're a lead, which leaves nobody else to read the record.

Whoever runs the server can add a lead auditor by its settings, or restore an older backup, and neither has an entry.

### Known bugs
REVIEWS.md has the steps for these. The others there have been fixed.

- A name with the blank U+2800 in it, or written backwards after U+202E, passes as new though it looks like one that's taken.
- A form whose stand-in has left is counted as missing or out of date under Cases. If it really is out of date, Forms and the form itself mention only the stand-in.
- "Start a new round" is disabled if every current form has lost a stand-in.
- A space before a name puts that person first in a suggestion, in "Who else could stand in" and in the list for renewal.
- Correcting only the capitals of an area that several duties share is dropped without a word.

## Reading the code

Start with src/conflicts.stet, which finds the conflicts, and src/suggestion.stet, which looks for a safe split. src/state.stet, src/saved_exception.stet and src/saved_entry.stet have the saved data, src/meaning.stet says what it means, src/rules.stet says how it may change, and src/access.stet says who may see it. src/privacy.stet is only a proof. The other files in src/ export what the screens in site/src/ call.

The page uses Stet's data table, dialogs, menus, tabs, toasts, tooltips and combobox. Three parts that might have fitted were left:
- The grid of pairs isn't an extra/data_table, since it's a triangle with its headings on the diagonal, and has no rows to sort or filter.
- A form's history and the record of changes don't use extra/diff_view, which compares documents and code. A change of ticks, or of a name, reads better as a sentence.
- Duties aren't an extra/sortable list, since a form groups them by area and a suggestion takes them in the order that they were added.

The dialog for renewing has its own checkboxes in place of the data table's, since a row that's left out mustn't have one. The thanks for a form aren't a toast, since they have to go at the next change.

## Putting it online
Stet's pages are experimental.

For a hosting service, run `stet release --verify --target x86_64-linux-gnu` and then `stet deploy docker`, which adds a Dockerfile and out/backup. Ship everything in out/, and give it these settings. `stet doc DEPLOY BACKUPS` has the rest.
- HOST=0.0.0.0 serves other machines, and PORT is 8080 by default. HOSTS lists the names that people call it by, separated by commas, such as keys.example.com. The server refuses any other, apart from an address or a local name such as localhost.
- STET_BEHIND_PROXY=https says that a proxy in front of it handles TLS. With no proxy, as on a local network, set it to `none`. Passwords and cookies then travel unencrypted.
- DATA is the folder that it saves in, which has to be on a disk that lasts. After the first start, set DATA_THERE=1, so that it won't start empty if that disk is missing. Back it up with `out/backup --from FOLDER --to NEW_FOLDER`, and never with cp. A release from before the record of changes won't start on data that has an entry, and one from before split cover won't once a form has been sent since.
- ADMIN_EMAIL and ADMIN_PASSWORD add a lead auditor. Use an address that's yours, since its mail can reset the password. If no lead auditor can sign in, a new address adds another.
- SMTP is the mail relay's HOST:PORT, and SMTP_LOGIN is user:password@HOST if it needs a login. MAIL_FROM is the sender's address, and SITE_URL is where a mail's links lead. Nobody can be invited without them. SMTP=log prints each mail instead, which lets whoever reads the log use its link.
- TZ is the office's time zone, such as Europe/Berlin, and decides when an exception's last day ends. Without it, the machine's zone is used.
