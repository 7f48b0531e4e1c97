# Notes

## Open questions

- **Does a name stay taken once its owner has been renamed?** Today only the name that someone has now is taken. So an auditor can rename Ann, before or after she leaves, and then invite a new "Ann". Each step is in the record of changes. Instead, every name that a form's sender has ever had could stay taken, and so would a name that was entered for the wrong person.
- **May someone be let back in under a name that they share with a leaver?** Today they can, since people who already share a name stay as they are. That includes an account which was given the name, and disabled, before the leaver first sent a form. Instead, it could have to be renamed first.

## Rules that must always hold

### Who may see and do what
- **A visitor** can only sign in, or choose a password by a mailed link. Everyone joins by invitation.
- **An employee** sees the list of duties, their colleagues' names and job titles, and their own form, which they can send again, up to 50 times in 24 hours. They see nobody else's form, and so not who has named them. They see no pair, case or exception.
- **An auditor** also lists duties and forbidden pairs, reads every form, sees the cases and the record of changes, records and withdraws exceptions, and invites and disables employees.
- **A lead auditor** is an auditor who also gives out roles, and can disable other auditors.

### Forms
- Only I can fill in or change my form. An auditor can't, and nobody can delete it.
- What I sent before is kept as I sent it, with the time that I sent it. My history has nothing that I didn't send.
- No other employee can find out what's on my form.
- I name one stand-in or nobody, and I can't be my own.

### Cases
- If I hold both duties of a forbidden pair, the auditor sees a case.
- If one colleague's absence would leave me holding both, the auditor sees a case that names that colleague.
- There are no other cases. In particular, a stand-in inherits only the absent person's own duties, and never those that the absent person covers for others.
- Only an auditor can change the duties or the pairs.
- An absence never looks safe on the strength of a form that's missing or out of date.

### Exceptions
- An exception applies to one person and one pair, however they hold it: every day, or in any absence. It doesn't pass to that person's stand-in.
- It applies through the whole of its end date, by the server's time zone, and not a day longer.
- Only an auditor can record or withdraw one, in their own name, and never for themselves. Auditors have forms too, and decide each other's exceptions.
- An exception is never backdated, rewritten or deleted. It can only be withdrawn or replaced, once, and that isn't backdated either.
- A person has at most one exception in force for a pair.
- An auditor can't change a duty's name or description while they have an exception in force for a pair that includes it, even a pair that's no longer forbidden. They can move it to another area, and any other auditor can reword it.

### The record of changes
- No auditor's change to duties, pairs or people is saved without its entry. That includes roles, invitations, departures and new rounds.
- Nobody can alter or delete an entry. It says when, who, and what changed from what to what, with the names as they were then.
- An auditor may end their own case, but never unseen. An entry names each case (person and pair) that its change ended, and is marked if one was that auditor's own.
- Every auditor can read the record, and employees learn nothing from it.

## Other rules
- Two people in the office can't have the same name, since stand-ins are picked by name. The first lead auditor is called "Lead auditor" until they change that under People. One whom the settings add later gets a number after it, if that name is taken.
- Once someone has sent a form, their name stays taken after they leave. It's refused in an invitation, and in renaming anyone, even a leaver, who could be let back in. People who already share a name keep it.
- Names that differ only in case, in runs of spaces or in invisible characters count as the same. Letters of different alphabets that look alike don't.
- An address can be invited only once. Until its owner accepts, an auditor can send a new link, which changes nothing else, or withdraw the invitation.
- Two duties can't have the same name. A duty is retired and never deleted, and only once it's in no forbidden pair, so that retiring it can't hide a case.
- Adding, restoring or rewording a duty puts every form out of date until its owner sends it again. Moving a duty to another area doesn't. A form that's out of date still counts, and each tick keeps the name that the duty had when it was ticked.
- Someone whose stand-in has left is treated as having none, and is asked to name another.
- An auditor can start a new round, which puts every form out of date. Nobody is mailed about that.
- A case is one person and one pair, and lists every absence that brings it about. A pair that someone holds every day isn't listed again for an absence.
- A stand-in who hasn't sent a form still inherits duties. The form of someone who has left doesn't count.
- An exception can be recorded only for a case that exists, needs a reason, and starts on the day that it's recorded. There's no longest exception. A new one replaces the old. It stays in force if its case goes away and comes back.
- A downloaded spreadsheet has the rows that match the table's search and filters.
- Rewording a duty keeps its pairs and exceptions, so an auditor who means different work should add a new duty. The register shows the names that the duties had when each exception was recorded.
- The record of changes has the newest entry first, 25 to a page. Loading the standard list is one entry, and sending an invitation again is one too. A request that's refused, or changes nothing, adds none. Nor does a lead auditor whom the settings add, or an exception, which is in the register. Data from before there was a record opens with an empty one.
- The register points out an exception from 14 days before its last day.
- An absence or a possible stand-in is "Not known", in place of "No new conflict" or "Under an exception", if the absent person's form or the stand-in's is missing or out of date, and the screen says whose. A form isn't out of date just because its own stand-in has left.
- In the list of absences, someone whose up-to-date form ticks nothing is "No new conflict", whoever stands in.
