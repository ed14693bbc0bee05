# Reviews

## 2027-01-09, of fcb304e

I found four small bugs. None moves a rate, or shows a recruiter another country or a sealed school.

### What I tried

All on the built server, with its page in Chromium, but for the lost replies, which were in a scene.

- 12,000 random steps and corrections by the agency, a recruiter and another country's recruiter, against a model of my own. The refusals, cards, histories, counts, reasons and the chart's last day all matched.
- Six people correcting one school at once, 100 times, and then a kill and a restart. A double click, and a lost, late or offline save. Just one correction was saved each time.
- A visitor, a methodologist who is demoted with a form open, Back after signing out, and a recruiter who signs in at the agency's expired tab.
- Samples that are cut short, doubled, too large or in UTF-16, with odd weights, quotes and separators. The largest, of 36,256 places, shown and invited from the page.
- Values at their limits, formulas, invisible characters, punctuation in filters, accents in searches, pages out of range, and two people editing the standard.

### Bugs, worst first

**1. Correcting a name or a town that has a line break runs its words together.**
- Input: upload and release the row `3,0,Ash-3,"Ash Upper⏎Secondary Scool","Old⏎Ashton",Office`, where ⏎ is a line break in the cell, as from Alt+Enter in Excel. The card reads "Ash Upper Secondary Scool" and "Old Ashton". The agency opens "Correct details", types the missing h, and saves with a note.
- Right: the form starts with the school's present details (TICKET.md), and only the h is added.
- Seen: the form starts with "Ash UpperSecondary Scool" and "OldAshton". The name is saved as "Ash UpperSecondary School", and that's in the spreadsheet that letters are addressed from. Typing only a space after the town, which case 4 says is refused, is accepted and makes it "OldAshton". A field that isn't touched keeps its value.

**2. A note that the form promised to keep is lost on a reload, or on leaving the place.**
- Input: Ann opens "Add a note" at place 1 and types "Long call". The agency logs a note there. Ann's is refused, with "Look at it again first" and "Cancel to see how, and your note will be kept". She cancels, reloads the page or goes to the book and back, and opens "Add a note".
- Right: the form has "Long call". NOTES.md says that the note is "kept for the next form at that place, as it is after Escape".
- Seen: the form is empty, and nothing warned her. The same happens after Escape, Back and Forward. The note is kept only while she stays on the page.

**3. A correction that only adds a space is accepted, if the contact was uploaded with CR LF in it.**
- Input: a contact of `"Office␍␊555 0100"`. Ann opens "Correct details", types a space at its end, and saves with a note.
- Right: refused, since spaces around a value are dropped and a correction that changes nothing is refused (TICKET.md).
- Seen: it's accepted. The history has, for good, an entry whose old and new contacts read exactly the same.

**4. Turkish names and ids that differ only in case count as different.**
- Input: invite "İpek Yılmaz" and then "İPEK YILMAZ". Or upload a sample with the ids `IŞIK-1` and `ışık-1`.
- Right: the second is refused. README.md says that an id's case makes no difference, and NOTES.md that names are compared as ids are (rule 13).
- Seen: both accounts are made, and the sample is loaded. "STRASSE" after "Straße" is refused, as it should be.

### For the owner to decide

README.md or NOTES.md names these gaps. I saw each one happen.

- **May a recruiter be stopped by a correction that they can't see?** The agency corrects a sealed substitute. Ann's open form there is refused, or her whole batch of invitations if that place is ticked. She's told to look again, and finds nothing new. If only the second substitute is sealed, she can tell which school it was. Rule 14 says that she learns nothing.
- **Should a note be able to name a sealed school?** Ann reads the agency's "Try Birch 5 next" while Birch 5 is sealed. Her request's note that names Birch 6 stays readable after the grant seals it again. Nobody can erase either.
- **Should the agency be able to give an original its substitute's name and town?** Ash 1 was corrected to "Birch 1" of Birchton with no warning. Its agreement then raised the rate for original schools.
- **Is one school under two ids acceptable?** A place with the same name under 007 and 7 is loaded with no warning.
- **Should other columns be ignored silently?** A sample with "Strata" and "wgt" loads with no strata and with weights of 1. The question before a release mentions only the weights.
- **Is 5,000 notes enough, now that corrections count?** A recruiter at the limit can't correct a contact or take a step back, and is told to leave out a note that the form requires.
- **Is the Activity's search fast enough?** With 256,000 full-length notes it took 6.7 of the 10 seconds that a request has. With no search it took 0.4.

These aren't named anywhere, and could be what you want.

- **Should the book find a school by its contact?** The ticket says that new details show "in the book and its search". The book neither shows nor searches contacts, which are all that a recruiter can correct. After a correction to "Head Zebedee 555 0199", "Zebedee" finds nothing.
- **Should the spreadsheet have apostrophes?** The contacts `+47 22 55 01 00` and `555-0100` and the id `007` are each written with a ' in front, so that Excel leaves them alone. A mail merge, or a match on ids, gets the ' too.
- **Should what can't be seen count as text?** A left-to-right mark (U+200E) alone is accepted as a correction's note and as an account's name. Adding a zero-width space to a name or a contact is accepted as a change.
