# Reviews

## 2027-01-09, of fcb304e

I found four small bugs. None moves a rate, or shows a recruiter another country or a sealed school.

### What I tried

All on the built server, with its page in Chromium, but for the lost replies, which were in a scene.

- 12,000 random steps and corrections by the agency, a recruiter and another country's recruiter, against a model of my own. The refusals, cards, histories, counts, reasons and the chart's last day all matched.
- Six people correcting one school at once, 100 times, and then a kill and a restart. A double click, and a lost, late or offline save. Just one correction was saved each time.
- A visitor, a methodologist who is demoted with a form open, Back after signing out, and a recruiter who signs in at the agency's expired tab.
- Samples that are cut short, doubled, too large or in UTF-16, with odd weights, quotes and separators. The largest, of 36,256 places, shown and invited from the page.
- Values at their limits, formulas, invisible characters, punctuation in filters, accents in searches, pages out of range, and two people editing the standard.

### Bugs, worst first

**1. Correcting a name or a town that has a line break runs its words together.**
- Input: upload and release the row `3,0,Ash-3,"Ash Upper⏎Secondary Scool","Old⏎Ashton",Office`, where ⏎ is a line break in the cell, as from Alt+Enter in Excel. The card reads "Ash Upper Secondary Scool" and "Old Ashton". The agency opens "Correct details", types the missing h, and saves with a note.
- Right: the form starts with the school's present details (TICKET.md), and only the h is added.
- Seen: the form starts with "Ash UpperSecondary Scool" and "OldAshton". The name is saved as "Ash UpperSecondary School", and that's in the spreadsheet that letters are addressed from. Typing only a space after the town, which case 4 says is refused, is accepted and makes it "OldAshton". A field that isn't touched keeps its value.

**2. A note that the form promised to keep is lost on a reload, or on leaving the place.**
- Input: Ann opens "Add a note" at place 1 and types "Long call". The agency logs a note there. Ann's is refused, with "Look at it again first" and "Cancel to see how, and your note will be kept". She cancels, reloads the page or goes to the book and back, and opens "Add a note".
- Right: the form has "Long call". NOTES.md says that the note is "kept for the next form at that place, as it is after Escape".
- Seen: the form is empty, and nothing warned her. The same happens after Escape, Back and Forward. The note is kept only while she stays on the page.

**3. A correction that only adds a space is accepted, if the contact was uploaded with CR LF in it.**
- Input: a contact of `"Office␍␊555 0100"`. Ann opens "Correct details", types a space at its end, and saves with a note.
- Right: refused, since spaces around a value are dropped and a correction that changes nothing is refused (TICKET.md).
- Seen: it's accepted. The history has, for good, an entry whose old and new contacts read exactly the same.

**4. Turkish names and ids that differ only in case count as different.**
- Input: invite "İpek Yılmaz" and then "İPEK YILMAZ". Or upload a sample with the ids `IŞIK-1` and `ışık-1`.
- Right: the second is refused. README.md says that an id's case makes no difference, and NOTES.md that names are compared as ids are (rule 13).
- Seen: both accounts are made, and the sample is loaded. "STRASSE" after "Straße" is refused, as it should be.

### For the owner to decide

README.md or NOTES.md names these gaps. I saw each one happen.

- **May a recruiter be stopped by a correction that they can't see?** The agency corrects a sealed substitute. Ann's open form there is refused, or her whole batch of invitations if that place is ticked. She's told to look again, and finds nothing new. If only the second substitute is sealed, she can tell which school it was. Rule 14 says that she learns nothing.
- **Should a note be able to name a sealed school?** Ann reads the agency's "Try Birch 5 next" while Birch 5 is sealed. Her request's note that names Birch 6 stays readable after the grant seals it again. Nobody can erase either.
- **Should the agency be able to give an original its substitute's name and town?** Ash 1 was corrected to "Birch 1" of Birchton with no warning. Its agreement then raised the rate for original schools.
- **Is one school under two ids acceptable?** A place with the same name under 007 and 7 is loaded with no warning.
- **Should other columns be ignored silently?** A sample with "Strata" and "wgt" loads with no strata and with weights of 1. The question before a release mentions only the weights.
- **Is 5,000 notes enough, now that corrections count?** A recruiter at the limit can't correct a contact or take a step back, and is told to leave out a note that the form requires.
- **Is the Activity's search fast enough?** With 256,000 full-length notes it took 6.7 of the 10 seconds that a request has. With no search it took 0.4.

These aren't named anywhere, and could be what you want.

- **Should the book find a school by its contact?** The ticket says that new details show "in the book and its search". The book neither shows nor searches contacts, which are all that a recruiter can correct. After a correction to "Head Zebedee 555 0199", "Zebedee" finds nothing.
- **Should the spreadsheet have apostrophes?** The contacts `+47 22 55 01 00` and `555-0100` and the id `007` are each written with a ' in front, so that Excel leaves them alone. A mail merge, or a match on ids, gets the ' too.
- **Should what can't be seen count as text?** A left-to-right mark (U+200E) alone is accepted as a correction's note and as an account's name. Adding a zero-width space to a name or a contact is accepted as a change.

## 2027-01-09, of 2dba7d7

The code is the same as in the review above, so I looked where that didn't. I found four more small bugs. None moves a country's rates, or shows a recruiter another country or a sealed school.

### What I tried

All on the built server, with its page in Chromium, but for the lost replies and the passing of days, which were in scenes.

- Random steps on three earlier releases (c0292ca, ad96b6a and c8e1e63), each started on the data of the one before, and then on this one. Each upgrade kept the cards, histories, strata, chart and spreadsheets, and every step could still be taken back.
- Each data file cut short, with a bit changed, or missing, and a second server on the same folder. The server either had all its data or refused to start.
- Two admins demoting each other at once, 200 times. Replaced, withdrawn and disabled invitations, a methodologist acting above their rank, and a recruiter who is moved or disabled with a page open. A mail relay that's down, hangs or refuses some addresses.
- Ticked rows, a grant and a release that someone else overtakes. A slow or offline upload, and lost replies to a batch and to an invitation.
- Tabs left open over the last day and the tenth quiet day, impossible dates, time zones, a phone's width, plain HTTP on a local name, right-to-left text, and 12,001 places of nearly the largest weight.

### Bugs, worst first

**1. One stratum is reported as two, if its name is spaced in two ways.**
- Input: upload and release two places, with the strata `Urban North` and `Urban␣␣North`, where ␣␣ is two spaces. Place 1's original agrees. A no-break space splits a stratum too.
- Right: one stratum of 2 places at 50.0%, or else a refused sample. The names look the same on the page, and a school's id is already compared without regard to such spaces (README.md).
- Seen: no warning. "By stratum" has two rows that both read "Urban North", at 100.0% and 0.0%, and the book's filter offers that name once for each spelling. A stratum can't be corrected after the release.

**2. Searching the overview for "Still possible" finds no country.**
- Input: Norway and Italy are "Still possible", Chile is "Not met", and another country is "Not released". The agency types each of those in the overview's search.
- Right: each finds the countries whose row says so, as "Not met" and "Met with substitutes" do.
- Seen: "Still possible" and "Not released" give "No results". "within reach", which no row says, finds Norway and Italy.

**3. A sample is refused if two columns that aren't read have the same heading.**
- Input: a valid sample with the headings `place,order,school_id,name,Phone,Phone`. `Phone,phone` does the same.
- Right: it's loaded, as it is with `Phone,Mobile`. README.md says "Other columns are ignored".
- Seen: "The file isn't valid CSV: two columns have the same name, on line 1." It doesn't say which columns.

**4. An author's name in Arabic splits the date of each of their entries.**
- Input: a recruiter called ليلى حسن logs a step on 9 January. Open that place in a browser that's set to British English.
- Right: the name, and then "9 Jan 2027, 10:55".
- Seen, from left to right: "9", a dot, the name, and "Jan 2027, 10:55". The entry seems to have no day.

### For the owner to decide

README.md or NOTES.md names these gaps. I saw each one happen.

- **Should a recruiter lose a note that they wrote while a comeback waited?** Ash has refused, and Ann asks that it come back. She adds the note "Ash can only do 3 May". The form files it under Birch, with no choice, and says that recruiters can read it. The grant seals Birch, and her note is gone from her history. Only the agency still has it.
- **Should the Activity's search find the words that its rows show?** With "Ash refused: the dates don't suit" listed, "refused" and "dates" find nothing. Nor do "invited", "agreed" or "withdrew" find their entries. The search knows the kinds only by names such as "Refusals", and doesn't read reasons.
- **Should a weight like 1.234 be refused in a file with tabs too?** It's refused with semicolons, since it could mean 1234. With tabs, weights of `1.234` and `950` load as 1.234 and 950, with no warning. So do `1,234` and `950` with semicolons.
- **Should the agency be told of a place that an early release marked ineligible after its original dropped out?** One came through all three upgrades, and stayed out of both rates.
- **May two recruiters have names that look the same?** "аnn", with a Cyrillic а, was invited beside "ann".
- **Is the Activity's limit on memory acceptable?** With 184,000 notes, and the longest names for the schools and the author, it was refused with "ask for less at a time", though only its first page was asked for. The places, the book, the report and other countries still opened.

These aren't named anywhere, and could be what you want.

- **May two countries have the same name?** BFL and BFR were both added as "Belgium". The invitation form then offers "Belgium" twice with no code, so a recruiter can be given the wrong one's schools.
- **Should the agency be told when an invitation can't be delivered?** The relay refused one address for good. The server had taken that invitation like any other, and only the server's log says that it failed.
- **Should ticks last through a search?** Ann finds and ticks Ash 17, and then Ash 23. The first tick is dropped without a word, and the button says "Log 1 invitation".
- **Should "Weighted" carry over from the overview?** A country that's opened from the weighted overview shows its unweighted rates and verdict.
