# The School and Its Substitutes

A recruiting book for an international school survey. The agency uploads each country's sample, in which every place has an original school and two substitutes. National recruiters log invitations, agreements, refusals and withdrawals, and see a substitute only once the school ahead of it has dropped out. They can ask the agency to let a school come back, or to mark a place ineligible, and the agency decides those from its list under Requests. On a place's page they can correct a school's contact, and the agency its name and town too. The methodologist sees each country's participation among original schools and with substitutes, weighted or not, by stratum and over time. NOTES.md has the rules, and the questions that the brief left open.

## Starting it

    ADMIN_EMAIL=you@example.com ADMIN_PASSWORD=a-long-password stet run --watch

That needs Node 22.15 or later. Open http://127.0.0.1:8081 and sign in, and then:

1. Add a country, upload its sample and release it. site/public/example-sample.csv is one to try.
2. Under People, invite a recruiter to that country. `stet run` prints the mail with their link.

Nobody can join without an invitation. Methodologists invite and disable recruiters. Admins also give roles, and can demote or disable each other.

A sample is a CSV file in UTF-8, of up to 2 MB, with a row for each school.

| Column | What it holds |
|-|-|
| place | The place's number, which its three schools share |
| order | original, first or second, or else 0, 1 or 2 |
| school_id, name | No id may come twice. Its case, the width of its spaces and invisible characters make no difference |
| town, contact | Optional |
| stratum | Optional. Strata are compared as ids are, and each is spelled everywhere as the original school of its lowest-numbered place has it. A substitute's is blank, or the same as its original's |
| weight | Optional, but then every original school needs one. A substitute's is ignored. It may have any number of decimals, and is rounded to four, with a half going up. It then has to be from 0.0001 to 100000000. It has no mark for thousands. In a file with semicolons a comma is a decimal mark, and a weight like 1.234 is refused, since it could mean 1234 |

Other columns are ignored. But if none is headed "weight", a heading that contains that word in any case, such as "School_Weight", refuses the sample. That misses one like "wgt", so the question before a release also says when every place weighs 1.

## What's proved

A school has *dropped out* once it has refused or withdrawn, until it comes back. A substitute is *sealed*, or hidden from recruiters, unless every school ahead of it has dropped out, or it was invited in its turn and that invitation hasn't been taken back.

Of every change to the saved data (src/rules.stet). These are also checked as each change is saved.

- A place's schools are invited and answer one at a time, in order. However often they come back, at most one is invited or taking part, and every school ahead of it has dropped out.
- Only a country's recruiters log its invitations and answers and make its requests, and only until 12:00 UTC on the day after its last day of recruiting.
- Only the agency can undo a drop-out, take back a comeback, or mark a place ineligible.
- A request moves no school and no rate unless the agency grants it, and is settled at most once. While it waits, its place takes only notes and corrections.
- A note that's added while a request waits is about a school that the grant leaves unsealed.
- A school that comes back has agreed. A substitute behind it that's invited or agreed is stood down, and no other school moves.
- Taking back undoes the latest step that moved a school and hasn't been taken back. All three schools are then as they were just before that step, and no request is reopened.
- Once an original school has dropped out, its place can't be marked ineligible until that drop-out is taken back or the school comes back, so it stays in both rates.
- A released sample keeps its places, schools, strata and weights, and each school keeps its id.
- A released school's name, town and contact change only by a correction, whose entry has the true old and new values. It changes no status, request or rate, and no other school's details.
- Only the agency changes a school's name or town. A recruiter changes a contact only in their own country, and never a sealed school's.
- Every step goes in the history with its author and time, and no entry is changed or removed.
- Someone who has logged a step keeps their name, and only the agency sets anyone else's. That a step's author has a name to begin with is checked on every call.
- No account is given a name that another has.
- No change takes a recruiter past 5,000 notes. Counting their notes is only tested.
- Only the agency changes the survey's settings, its countries, their samples and who recruits where.

Of logging, correcting and uploading (src/steps.stet, src/corrections.stet and src/samples.stet):

- A step is accepted exactly when it's in order, this person may take it, it has the reason or note that it needs, any note is within their limit, and nothing has been logged at that place since they looked. That step is the one that's saved, and no other place moves. Requests, cancellations and decisions are steps too.
- A new note is about the school in question while a request waits, and otherwise about the one whose turn it is.
- A correction is accepted exactly when this person could add its note at that place, sees the school, changes something and only what they may, and gives a name and no value over 200 characters. The school then has the values that the server was sent, without the spaces around them. Any other difference counts as a change, even one that can't be seen.
- If a batch of invitations is accepted, each one was allowed and is saved.
- If an upload is accepted, it replaces the draft with just the places that were read from the file, and no place number or school id comes twice among them. Nor is any stratum spelled in two ways. Reading the right cells and numbers, leaving no row out, and which spelling a stratum gets are only tested.

Of who sees what (src/access.stet and src/privacy.stet):

- Each person can get just the countries, places, schools and history entries that NOTES.md allows. A recruiter gets no draft, no sealed substitute, no entry about one and none of its answers. The compiler checks that the server reads schools and entries in no other way, except to count each person's entries and notes.
- Whatever screen, search or page a recruiter asks for, the reply or refusal doesn't depend on another country, a draft's places, a sealed school or what its entries say. There are two exceptions. They can tell how many entries a place has, including hidden ones, and the time of its "Last entry", which a sealed school's correction doesn't move. The proof doesn't cover how long a reply takes, or what someone writes in a note. A script checks that it leaves out no query that a recruiter can call.
- A country's book has one row for each place, with the school whose turn it is and the names of any that are stood down.
- The agency's list of requests is made from all that are waiting, each once, oldest first. The overview has each country's number of them.
- A history shows each entry as it was saved, under its author's name, apart from a sealed school's answers. Its school has the name that it had until then, so renaming one changes no earlier entry's.
- If a page of a place's history opens, it has the right entries. Together the pages have every entry that the reader may see, newest first.
- The Activity's search is run on every entry that the reader may see, and gives each one that it finds once.
- The rows that are made for a country's spreadsheet have each school's present details and no sealed substitute, even for the agency.

Of the figures (share/, src/participation.stet, src/report.stet and src/sheets.stet):

- In the overview, the report's totals and strata, and the rows of the spreadsheet of rates, each eligible place counts once in each rate, as 1 or for its own weight. No substitute's answer moves the rate for original schools.
- A rate is rounded down. Each of the four verdicts is given exactly when it's due, and "Not met" is right about what's out of reach.
- Once a country is "Not met" with recruiting still open, nothing that its recruiters log can save it without the agency.

The proofs are about the server, and stop before the page and before a spreadsheet's rows become a file. They take the word of Stet's libraries for storing rows and for who is signed in, and say nothing of a call that panics. The rules on changes don't look back at what an earlier release saved. So a place that it marked ineligible after a drop-out stays that way until the agency makes it eligible again.

## What's only tested

- That a valid sample or batch of invitations is accepted, and that a place's page opens for those who may see it.
- That a place's three cards, and the agency's Sample tab, have each school in its right position.
- Telling when two names, two school ids or two strata are the same, and when a school's name is blank.
- That the reply or refusal to a change tells a recruiter nothing that's hidden, and that no reply tells them how many requests other countries have made.
- Who may invite people and give out roles, and that only the agency gets the lists of people and of requests.
- Which entries the Activity's search and filters find, and their order. Cutting the Activity and the list of requests into pages, and each request's details in that list.
- That a correction's entry shows just the values that changed.
- The chart and the count of reasons, which are compared with a plain model. The flags, and each place's stage.
- Turning a spreadsheet's rows into a file, with its headings and nothing else.
- That data from an earlier release opens, with each note about the same school and the same strata.
- People acting at once, lost replies, crashes, and the largest sample with all the notes that one recruiter can write.
- That every query answers once ten recruiters have each written 5,000 of the longest notes at one place, that the agency's list opens with 50,000 such requests waiting, and that a history opens with 50,000 of the longest corrections.
- Accounts, the name that a new admin gets, and the whole page, including what its forms send, the notes that it keeps and how it draws the figures.

## Its limits

- A server has one survey.
- Nothing can tell a true refusal from an invented one. A quick one is flagged, and the agency can read who logged what, and when.
- Nothing stops someone from remembering a school that was sealed again. If the agency names a sealed school in a note, despite the warning, recruiters read it and nobody can erase it. The same goes for a request's note, and for a note that's added while the request waits. Each is about the school in question, so it stays readable even if it names a substitute that the grant seals.
- If a page is reloaded or left with a form open, Stet also quotes what was typed in a notice, which stays until it's dismissed. And if that happens while a note is being sent from a later page of the history, the next form has the note even if it was logged.
- The app doesn't record whether a school that's stood down has been told. Someone can say so in a note.
- Once a request or a correction has been made, a release from before those existed won't start on the data. Nor will one that filed every note under the school whose turn it was, once a note has been added while a request waits.
- When the agency corrects a sealed substitute, any form that's open at that place goes out of date. A recruiter can tell from that, or from the place's number of entries, that something hidden was logged, though not what. They can tell which substitute it was about only if just one is sealed.
- Nothing can tell a renamed school from another one that's given its id. The history has both names, and who changed it.
- A school that's in a sample under two ids, such as 007 and 7, isn't noticed. It can count twice, or be seen in one place while it's sealed in another.
- Two accounts that an earlier release gave the same name both keep it, and their steps still look the same.
- Different letters that look alike, such as a Latin A and a Cyrillic А, make different names, ids and strata.
- A sample that an earlier release saved keeps its strata, even two that look the same. Uploading a draft again joins them.
- A recruiter who has written 5,000 notes needs a new account to write more.
- A history is sent a page at a time, but the server goes through all of it for each page. A country's Activity has opened with 900,000 entries, in 2 seconds. With the longest possible names for schools and authors, it opened with 120,000 and ran out of memory with 180,000. A search of 50,000 full-length notes takes about 2 seconds, so one of about 250,000 would pass a request's limit of 10.

## The code

    stet test                           # checks the code and runs its tests
    stet prove --thorough               # this and the next have to pass before a change lands
    stet test --thorough --scripts      # also runs the built server, with Python and Chromium
    stet accept                         # records the saved types, after they change

- share/ has the rules on plain values. Start with progress.stet, course.stet and tally.stet.
- src/ is the server. state.stet has the tables, rules.stet what every change has to keep, and access.stet who may see and do what. privacy.stet is only proof.
- site/ is the page, which starts in site/src/app.stet.

The page uses Stet's look, data tables, dialogs, menus, tabs, toasts, tooltips and drop zone. It leaves three parts that might fit. A country is chosen in a plain select and not a combobox, since the list is short and fixed. A sample skips the upload queue, since it's one small file whose refusal lists several problems. An unsent note is in the tab's session storage and not a draft, which would stay on the device after a sign-out. Stet has no part for charts, so the bars and the chart are drawn here.

## Putting it online
Stet's pages are experimental.

For a hosting service, run `stet release --verify --target x86_64-linux-gnu` and then `stet deploy docker`, which adds a Dockerfile and out/backup. Ship everything in out/, and give it these settings. `stet doc DEPLOY BACKUPS` has the rest.
- HOST=0.0.0.0 serves other machines, and PORT is 8080 by default. HOSTS lists the names that people call it by, separated by commas, such as notes.example.com or a router's nas.lan or nas.fritz.box. The server refuses any other, apart from an address or a local name such as localhost.
- STET_BEHIND_PROXY=https says that a proxy in front of it handles TLS. With no proxy, as on a local network, set it to `none`. Passwords and cookies then travel unencrypted.
- DATA is the folder that it saves in, which has to be on a disk that lasts. After the first start, set DATA_THERE=1, so that it won't start empty if that disk is missing. Back it up with `out/backup --from FOLDER --to NEW_FOLDER`, and never with cp.
- ADMIN_EMAIL and ADMIN_PASSWORD add an admin. Use an address that's yours, since its mail can reset the password. If no admin can sign in, a new address adds another.
- SMTP is the mail relay's HOST:PORT, and SMTP_LOGIN is user:password@HOST if it needs a login. MAIL_FROM is the sender's address, and SITE_URL is where a mail's links lead.
