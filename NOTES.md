# Notes

## Open questions

None.

## Rules that must always hold

### Who may see and do what
- **A visitor** can only sign in, or choose a password by a mailed link. Everyone joins by invitation.
- **An employee** sees the list of duties, their colleagues' names and job titles, and their own form, which they can send again, up to 50 times in 24 hours. They see nobody else's form, and so not who has named them or handed them a duty. They see no pair, case, exception or suggestion.
- **An auditor** also lists duties and forbidden pairs, reads every form, sees the cases and the record of changes, records, renews and withdraws exceptions, and invites and disables employees.
- **A lead auditor** is an auditor who also gives out roles, and can disable other auditors.

### Forms
- Only I can fill in or change my form. An auditor can't, and nobody can delete it.
- What I sent before is kept as I sent it, with the time that I sent it. My history has nothing that I didn't send.
- No other employee can find out what's on my form.
- Once I've signed out, or someone else has signed in, the next person at that browser can learn nothing of my form from it.
- My form never says that I've sent answers which I haven't.
- I name one main stand-in or nobody, and can hand any duty that I tick to another colleague or to nobody. I can't name myself or a leaver for either.

### Cases
- If I hold both duties of a forbidden pair, the auditor sees a case.
- If one colleague's absence would leave me holding both, the auditor sees a case that names that colleague.
- During an absence, each of the absent person's own duties goes to just the one colleague whom they chose for it, or to nobody. Nothing else is inherited, and so never a duty that they cover for others.
- There are no other cases.
- Only an auditor can change the duties or the pairs.
- An absence never looks safe on the strength of a form that's missing or out of date.
- A suggestion never gives anyone a forbidden pair, even one that they have an exception for, and never rests on a form that's missing or out of date. It saves nothing.

### Exceptions
- An exception applies to one person and one pair, however they hold it: every day, or in any absence. It doesn't pass to that person's stand-in.
- It applies through the whole of its end date, by the server's time zone, and not a day longer.
- Only an auditor can record, renew or withdraw one, in their own name, and never for themselves. Auditors have forms too, and decide each other's exceptions.
- An exception is never backdated, rewritten or deleted. It can only be withdrawn or replaced, once, and that isn't backdated either.
- A person has at most one exception in force for a pair.
- A renewal changes only the exceptions that the auditor saw and ticked, and never shortens one.
- A new or renewed exception records only the names of duties that its auditor was shown.
- A renewal is saved whole or not at all, and sending it twice renews nothing twice.
- An auditor can't change a duty's name or description while they have an exception in force for a pair that includes it, even a pair that's no longer forbidden. They can move it to another area, and any other auditor can reword it.

### The record of changes
- No auditor's change to duties, pairs or people is saved without its entry. That includes roles, invitations, departures and new rounds.
- Nobody can alter or delete an entry. It says when, who, and what changed from what to what, with the names as they were then.
- An auditor may end their own case, but never unseen. An entry names each case (person and pair) that its change ended, and is marked if one was that auditor's own.
- Every auditor can read the record, and employees learn nothing from it.

## Other rules
- Two people in the office can't have the same name, since stand-ins are picked by name. The first lead auditor is called "Lead auditor" until they change that under People. One whom the settings add later gets a number after it, if that name is taken.
- Once someone has sent a form, their name stays taken after they leave. It's refused in an invitation, and in renaming anyone, even a leaver, who could be let back in. People who already share a name keep it, and can be let back in under one that they share with a leaver. Only the name that someone has now is taken, so renaming them frees the old one.
- Names that differ only in case, in runs of spaces or in invisible characters count as the same. Letters of different alphabets that look alike don't.
- An address can be invited only once. Until its owner accepts, an auditor can send a new link, which changes nothing else, or withdraw the invitation.
- Two duties can't have the same name. A duty is retired and never deleted, and only once it's in no forbidden pair, so that retiring it can't hide a case.
- Adding, restoring or rewording a duty puts every form out of date until its owner sends it again. Moving a duty to another area doesn't. A form that's out of date still counts, and each tick keeps the name that the duty had when it was ticked.
- Whenever the answers on its screen differ from those last sent, a form says that it has unsent changes, at the top and beside its button, and stops saying that it has been sent. Its other warnings stay. Half a name in a stand-in's field is a change, and so is any answer on a form that has never been sent. The blank that a leaver makes isn't one, and has its own warning.
- Unsent changes to a form stay in the browser through a reload or a closed tab. They're lost when their owner signs out or someone else signs in there, and may be once the session has expired.
- A ticked duty goes to the main stand-in unless it's handed elsewhere, so a form from before cover could be split hands everything to its one stand-in. A duty that's handed to the main stand-in by name stays with them if the main stand-in changes.
- Sending a form with a duty unticked drops its choice, whoever that was. A form that hands one duty to two people is refused.
- If a duty's stand-in leaves, it goes to nobody, and not to the main stand-in. Its owner is asked to name another, as they are if their main stand-in leaves. The choice counts again if the leaver is let back in before the form is sent again.
- Forms lists a person's main stand-in, and then everyone else whom they've handed a duty. Each version in their history says who took each duty.
- An auditor can start a new round, which puts every form out of date. Nobody is mailed about that.
- A case is one person and one pair, and lists every absence that brings it about. A pair that someone holds every day isn't listed again for an absence.
- A stand-in who hasn't sent a form still inherits duties. The form of someone who has left doesn't count.
- An exception can be recorded only for a case that exists, needs a reason, and starts on the day that it's recorded. There's no longest exception. A new one replaces the old. It stays in force if its case goes away and comes back.
- A table's search finds a row by any name, duty, status, label or explanation that it shows. It needn't find a date, a number or a button.
- A downloaded spreadsheet has the rows that match the table's search and filters.
- Rewording a duty keeps its pairs and exceptions, so an auditor who means different work should add a new duty. The register shows the names that the duties had when each exception was recorded.
- The record of changes has the newest entry first, 25 to a page. Loading the standard list is one entry, and sending an invitation again is one too. A request that's refused, or changes nothing, adds none. Nor does a lead auditor whom the settings add, or an exception, which is in the register. Data from before there was a record opens with an empty one.
- An exception is ending soon if it's in force, and its last day is at most 14 days from today. The register points those out, and has "Renew those ending soon" whenever there's one, whatever its search and filters.
- That dialog lists them by last day, then by name whatever the case or accents, and they start ticked. It leaves out one whose case has gone, and the auditor's own, and says why. Its list stays as it was when it opened.
- A renewal replaces each ticked exception with one for the same person and pair, from today to the one new last day, with the old reason and in the renewing auditor's name. Like any new exception, it has today's names for its duties. The dialog shows those, and the old ones if they differ.
- A renewal is refused if nothing is ticked, if the new last day isn't later than every ticked one's, or if a ticked one has expired, been withdrawn or replaced, or lost its case, or has a duty whose name is no longer the one in the dialog. So is a request for one that the dialog wouldn't have offered. A case that has only changed, as from an absence to every day, doesn't stop it, and nor does a duty's new area or description.
- Absences lists everyone whom Forms lists. Someone who hasn't sent a form is "Not known", with their stand-ins and count of duties blank. Their absence says that they haven't sent one, and has no suggestion and no "Who else could stand in".
- An absence's outcome is the first of these that fits. "Conflict": someone gains a pair with no exception. "Nobody covers": some duty goes to nobody, and the screen says which. "Not known": the form of the absent person, or of anyone who takes a duty, is missing or out of date, and the screen says whose. "Under an exception": someone gains a pair. Otherwise it's "No new conflict". A form isn't out of date just because one of its own stand-ins has left.
- An absence's stand-ins are those who take a duty. Someone who ticks nothing is shown with their main stand-in, whose form makes no difference to the outcome.
- "Who else could stand in" tries each colleague with all of the duties, and leaves out only a stand-in who has them all already. Within an outcome, those who already perform more of the duties come first, and then it goes by name.
- An absence that's "Conflict", "Nobody covers" or "Under an exception" has a suggestion, which marks what differs from the form. If the absent person's form is out of date, it says that instead.
- A colleague is safe for a duty if their form is up to date, and the duty makes no forbidden pair with one of their own, or with one that the suggestion has already given them. So someone who holds a pair every day isn't safe for either of its duties.
- A suggestion takes the duties in the order that they were added. First it leaves each with its present stand-in, if they're safe. Then it gives each of the rest to a safe colleague: one who performs it, else one who performs a duty in its area, else anyone. Ties go by name, in alphabetical order whatever the case or accents. If there's none, it says that nobody safe was found.
