# Reviews

## 9 January 2027, at aa75294

I read the server and the page, and then used the built server by requests and in Chromium. I tried strangers and employees on auditors' routes, double clicks, two leads demoting each other at once, a server killed under an open renewal, stand-ins who leave or are renamed while a form is open, a shared browser, odd names, dates, addresses and settings, and an office of 200 people with 15 renewals of its 1,015 exceptions. I found no wrong case, no wrong date on an exception, no lost data and no panic.

### Bugs, worst first
Each starts afresh with the standard list. The others are employees unless it says so.

1. **The next person at a browser can read a colleague's form.**
   - Input: Ann has sent "Assess tax" and "Decide appeals", with the note "I also sign for Bo". She ticks "Post payments", adds a full stop to the note, and chooses "Sign out" without sending. Cy signs in on that browser, and types `localStorage` in its console.
   - Right: nothing of Ann's is there. SPEC.md says that employees see only their own forms, NOTES.md that "No other employee can find out what's on my form", and the form that only she and the auditors can read it.
   - Seen: it has the note and the ticks that she had sent, and her unsent changes, in plain text under her id. Cy's own queries give the names for those ids. His screens show none of it, and nothing is left if she sends before she signs out.

2. **A renewal signs the auditor's name to duties that they weren't shown.**
   - Input: Ann prepares and approves refunds, and has an exception that ends in three days, because "Flo checks each refund". Ida opens "Renew those ending soon". Jo, an auditor, rewords the two duties to "Enter write-offs" and "Authorize write-offs". Ida renews to 30 June.
   - Right: Ida sees the new names before it's saved. NOTES.md says that the dialog shows the names that the new exception will have. Recording a single exception is refused after such a change.
   - Seen: the dialog still said "Prepare refunds" and "Approve refunds", and she was told "1 exception was renewed." The register has an exception in her name for "Enter write-offs" and "Authorize write-offs", because "Flo checks each refund". It can be withdrawn, but never removed.

3. **Absences leaves out anyone who hasn't sent a form, and doesn't say so.**
   - Input: Ann assesses tax and names Bo, who sends an empty form. Cy and Ida send none. Ida opens Absences.
   - Right: Cy's and Ida's absences are "Not known", or at least the screen warns of them, as Cases does. NOTES.md gives that outcome when "the form of the absent person … is missing or out of date, and the screen says whose".
   - Seen: two rows, both "No new conflict", and no warning. Cy's own absence gives "That person has left, or hasn't sent a form."

4. **Searching Cases for a status finds nothing.**
   - Input: with two open cases and one that's excepted, type "Open" or "Excepted" in the search.
   - Right: the rows that show that word. "High" and "Every day" work there, as does a status under Exceptions, Absences and Forms.
   - Seen: "No results", for both.

5. **An invisible character still gets past the rules on names.**
   - Input: Al, an auditor, marks Ann Lee as having left after she has sent a form. He invites "Ann Lee" followed by U+2800, a blank, at his own address, and sends an empty form from it.
   - Right: it's refused, as plain "Ann Lee" is. NOTES.md says that names which differ only in invisible characters count as the same.
   - Seen: it's accepted, and so is a second duty "Approve refunds" with that blank. So is U+202E followed by a colleague's name written backwards. With both tricks, People showed three rows that read "Max Roy".

6. **Cases says that a form is missing or out of date when none is.**
   - Input: everyone has sent a form, and Ann names Bo. Bo is marked as having left.
   - Right: no such warning. NOTES.md says "A form isn't out of date just because one of its own stand-ins has left", and Absences treats hers as up to date.
   - Seen: "There may be more cases, since 1 form is missing or out of date", and "Forms up to date 3 of 4". It goes wrong the other way too. After a new round her form is out of date, but Forms says only "Stand-in has left", and her own form doesn't mention the update.

7. **Correcting an area's capitals is dropped without a word.**
   - Input: add two duties in the area "vat". Under Reword, change the area of each to "VAT", and save.
   - Right: the area becomes "VAT", or the auditor is told why not.
   - Seen: each dialog closes as if it had saved. Both duties are still in "vat", and the record has no entry.

### For the owner to decide
README.md or NOTES.md names each of these gaps. I tried them, and they could hurt someone.

- **Should the renewal dialog say how a pair is held now?** Ed had an exception, "Only while Di is away", and then ticked both duties himself. The dialog showed only that reason, with his row ticked, and renewed it to 30 June. Renewing in one go skips the case's screen, where the auditor would have seen "Every day".
- **Should a lead auditor be able to except themselves?** One invited a second account as an auditor, and used it to record their own exception until the year 9999. The record has only an unmarked invitation. A lead can also demote the other auditors, who then can't read the record.
- **Should an auditor be able to end their own case unmarked?** Al unticked one of his two duties, removed the pair and ticked the duty again. His case was gone, and the entry wasn't marked. His form's history is the only other trace.
- **Should "Nobody safe was found" say that a safe split may still exist?** README.md's example does miss one, and the screen doesn't warn of that. An auditor could record an exception that wasn't needed.

The other named gaps are as described. The limits on size did no harm here. With the longest descriptions of harm, one absence among 200 people is 36 MB, and not the 6 to 9 MB that README.md gives, but was drawn in 1.3 s. The register is sent whole: 16,240 exceptions are 13 MB, and were drawn in 0.6 s.

## 9 January 2027, a second look, at b1364f2

The program is the same as above, so those bugs are still open, and aren't repeated here. I read the server and the page, and used the built server by requests and in Chromium, where the first review hadn't:
- **The form:** unsent edits after a closed tab, a second device, a retired duty or a departure; accented and padded names; 60 handed duties among 400 people; requests with 20,000 choices.
- **Sessions:** Back and a second tab after signing out, and a demotion or an ended session under an open screen or dialog.
- **Accounts:** a leaver's reset link, restarts with other ADMIN_EMAILs, and a mail relay that's down across a restart or refuses an address.
- **The rest:** each table's search, both spreadsheets, bad page numbers, a phone's width, another time zone, a journal cut short, and two servers on one folder.

The server gave no wrong case or date, lost nothing that it had saved, and didn't panic. I couldn't try out/backup, since `stet deploy docker` needs a tool that isn't installed.

### Bugs, worst first
Each starts afresh with the standard list. The first two can each leave a conflict unreported, while its holder believes that they've reported it.

1. **A form says "You sent this" over ticks that were never sent.**
   - Input: Ann has sent "Prepare refunds". She ticks "Approve refunds", and closes the tab without sending. She opens the app again in that browser, to check her answers.
   - Right: the top of the form says that it has unsent changes, or it shows only what she sent.
   - Seen: a green "You sent this on Jan 9, 2027. If your work changes, send it again.", with both duties ticked just below. The auditor has no case. "You typed this earlier, and it hasn't been saved" is under the note, two screens down in a window 650 pixels high, and doesn't say what.

2. **A quick correction isn't sent, while the screen says that the form has been.**
   - Input: in a window of 1366 by 650, or 1280 by 900, Bo ticks "Prepare refunds" and sends his form. Within five seconds, while the thanks are still showing, he ticks "Approve refunds" and clicks the middle of "Send my form".
   - Right: the second form is sent, and he has a case. That's what happens at 1440 by 780, and at 1920 by 950.
   - Seen: the button's words are in view, but the click does nothing. The first "Thank you. Your form has been sent." is still beside it, both duties stay ticked, and there's no warning. The server has only "Prepare refunds", and no case.

3. **Searching finds nothing for words that are in the rows, on five more screens.** The first review saw this under Cases.
   - Input: Bo prepares and approves refunds, and names nobody. In his absence, search "Who else could stand in" for "Prepare refunds". Search Forms for "Nobody", to find who has no stand-in.
   - Right: the rows that show those words.
   - Seen: "No results", though three rows and two rows showed them. It's the same for "Has a note" under Forms, for "Has left" and "Ends in" under Exceptions, for "Retired" under Duties, and under Absences for a duty that nobody covers, "hasn't sent" and "out of date".

4. **A space before a name puts that person first in a suggestion.**
   - Input: invite Ann, Bo and " Zoe", whose name was pasted with a space before it. Ann assesses tax and names nobody, and the others send empty forms. Open Ann's absence.
   - Right: "Assess tax" goes to Bo. NOTES.md says that ties go by name, in alphabetical order, and no screen shows the space.
   - Seen: it goes to Zoe, who is also above Bo in "Who else could stand in". The list for renewal puts such a name first too.

5. **A new round can't be started if every form that's current has lost a stand-in.**
   - Input: Ann and Bo have sent the only forms, and both name Cy. Cy is marked as having left. Ida opens Forms.
   - Right: she can start one. NOTES.md says that an auditor can, and that a form isn't out of date just because its stand-in has left.
   - Seen: "Start a new round" is disabled, with no reason given.

### For the owner to decide
- **Should an auditor be able to swap names with an employee?** Jo, an auditor with an open case, renamed Cy to "x", herself to "Cy", and him to "Jo". Cases then showed her case as Cy's, and the register said that Cy had recorded an exception that she had. The record has the three renamings, unmarked. NOTES.md allows each step, but README.md doesn't list this among what an auditor can get away with.
- **Should an auditor be told that an invitation can't be delivered?** The relay refused a mistyped address for good. The invitation was accepted like any other, and People's list went on giving that person as invited, so they look like someone who is slow to answer.
