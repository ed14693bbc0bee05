# The School and Its Substitutes

This is a web app for recruiting schools to an international survey. An agency picks schools in each country, and names two similar substitutes for each. Recruiters in that country ask the schools to take part, and log what they answer. A recruiter sees a substitute only once the school ahead of it has said no, so nobody can pass over a hard school for an easy one. The agency then reads how many schools take part, with the substitutes and without them.

## The words that it uses

A *recruiter* works in one country. The *agency*, which sees every country, is made up of *methodologists* and *admins*. Everyone joins by invitation. Methodologists invite and disable recruiters, and admins also give out roles, and can demote or disable each other.

A country's *sample* is a list of *places*. Each place has an *original school*, a first substitute and a second, which are approached in that order. A place may also have a *weight*, which says how much it counts for, and a *stratum*, which is a group such as "Rural". A sample is a *draft* until the agency *releases* it to the recruiters, whose list of its places is their *book*. The book shows each place's *stage*, such as "To invite", and recruiters can tick its rows to log a *batch* of invitations. The agency can give them a *last day* of recruiting.

A *step* is something that's logged at a place, such as an invitation, an agreement, a refusal, a withdrawal or a note. Each becomes an *entry* in the place's *history*, and the *Activity* lists a whole country's entries. A step that was a mistake can be *taken back*. A *correction* is a step that changes a school's name, town or contact.

A school has *dropped out* once it has refused or withdrawn, and it's then the *turn* of the first school that hasn't. A substitute is *sealed*, or hidden from recruiters, unless every school ahead of it has dropped out, or it was invited in its turn and that invitation hasn't been taken back.

A recruiter can make a *request*, which the agency grants or declines. One kind asks that a school which dropped out *come back*, after which it counts as having agreed. A substitute that was invited or had agreed in its place is then *stood down*. The other kind asks that a place be marked *ineligible*, as when its school has closed. The *school in question* is the one that would come back, or else the original.

A country has two *rates*, both out of its eligible places. The *rate for original schools* counts the places whose original school has agreed, and the *rate with substitutes* counts those where any school has. A *verdict*, such as "Not met", says whether they reach the levels that the agency has set. The agency's *overview* shows these for every country.

NOTES.md has the rules in full.

## Trying it

Start the server with its first admin. This needs Node 22.15 or later.

    ADMIN_EMAIL=you@example.com ADMIN_PASSWORD=a-long-password stet run

Open http://127.0.0.1:8080, and sign in with that address and password. An admin can do all that a methodologist can, so you'll be the methodologist here.

1. Press "Add a country", enter the name Norway and the code NOR, and press "Add".
2. Upload site/public/example-sample.csv, which has 12 places. Press "Release to recruiters", and then "Release".
3. Under "People", press "Invite someone". Enter Ann and ann@example.com, choose Norway as their country, and press "Invite".
4. The server prints Ann's mail in your terminal. Open its link in a private window, set a password, and sign in as ann@example.com. Her book lists the 12 original schools.
5. As Ann, open Brookcrest School. Press "Log invitation", and then "Log it", as you will in each form.
6. Press "Log refusal", and give the reason "Not enough staff". Once that's logged, the first substitute appears. It's Springdale Community School.
7. Log Springdale's invitation, and then its agreement.
8. Press "Norway" to return to the book. Open Fernhill Secondary School, and log its invitation and its agreement too.
9. In the first window, press "Countries".

Norway's row shows **8.3%** under "Original schools", since Fernhill fills 1 place of the 12. It shows **16.6%** under "With substitutes", since Springdale fills a second. "Weighted" counts each place for its weight, and gives 10.9% and 18.1%. A test in src/main.tests takes these same steps.

## A sample's file

A sample is a CSV file in UTF-8, of up to 2 MB, with a row for each school.

| Column | What it holds |
|-|-|
| place | The place's number, which its three schools share |
| order | original, first or second, or else 0, 1 or 2 |
| school_id, name | No id may come twice. Its case, the width of its spaces and invisible characters make no difference |
| town, contact | Optional |
| stratum | Optional. Strata are compared as ids are, and each is spelled everywhere as the original school of its lowest-numbered place has it. A substitute's is blank, or the same as its original's |
| weight | Optional, but then every original school needs one. A substitute's is ignored. It may have any number of decimals, and is rounded to four, with a half going up. It then has to be from 0.0001 to 100000000. It has no mark for thousands. In a file with semicolons a comma is a decimal mark, and a weight like 1.234 is refused, since it could mean 1234 |

Other columns are ignored. But if none is headed "weight", a heading that contains that word in any case, such as "School_Weight", refuses the sample. That misses one like "wgt", so the question before a release also says when every place weighs 1.

## What's proved

These statements are proved of the server, for every input. The first two groups are rules on every change to the saved data (src/rules.stet), and are also checked as each change is saved.

**Schools are approached in order, by those who may.** A place's schools are invited and answer one at a time. However often they come back, at most one is invited or taking part, and every school ahead of it has dropped out. Only a country's recruiters log its invitations and answers and make its requests, and only until 12:00 UTC on the day after its last day. Only the agency can undo a drop-out, take back a comeback, or mark a place ineligible, and it can't mark one while its original school is a drop-out. Taking back undoes the latest step that moved a school and hasn't been taken back. All three schools are then as they were just before that step, and no request is reopened.

A request moves no school and no rate unless the agency grants it, and is settled at most once. While it waits, its place takes only notes and corrections, and a note is about a school that the grant leaves unsealed. A school that comes back has agreed, a substitute behind it that's invited or agreed is stood down, and no other school moves.

**The sample and the history can be trusted.** Only the agency changes the survey's settings, its countries, their samples and who recruits where. A released sample keeps its places, schools, ids, strata and weights. A school's other details change only by a correction, whose entry has the true old and new values, and which changes no status, request or rate, and no other school. A recruiter can correct only a contact, and only that of an unsealed school in their own country.

Every step goes in the history with its author and time, and no entry is changed or removed. Someone who has logged a step keeps their name, only the agency sets anyone else's, and no account is given a name that another has. That a step's author has a name to begin with is checked on every call. No change takes a recruiter past 5,000 notes, though counting their notes is only tested.

**What's accepted is what's saved** (src/steps.stet, src/corrections.stet and src/samples.stet). A step other than a correction is accepted exactly when it's in order, this person may take it, it has the reason or note that it needs, any note is within their limit, and nothing has been logged at that place since they looked. That step is the one that's saved, and no other place moves. A note is about the school in question while a request waits, and otherwise about the one whose turn it is. If a batch of invitations is accepted, each one was allowed and is saved.

A correction is accepted exactly when this person could add its note at that place, sees the school, changes something and only what they may, and gives a name and no value over 200 characters. The school then has the values that the server was sent, without the spaces around them. If an upload is accepted, it replaces the draft with just the places that were read from the file. No place number or school id comes twice among them, and no stratum is spelled in two ways.

**A recruiter is told nothing that's hidden** (src/access.stet and src/privacy.stet). Each person can get just the countries, places, schools and entries that NOTES.md allows. A recruiter gets no draft, no sealed substitute, no entry about one and none of its answers. The compiler checks that the server reads schools and entries in no other way, except to count each person's entries and notes.

Whatever screen, search or page a recruiter asks for, the reply or refusal doesn't depend on another country, a draft's places, a sealed school or what its entries say. There are two exceptions. They can tell how many entries a place has, including hidden ones, and the time that the book shows as its "Last entry", which a sealed school's correction doesn't move. The proof doesn't cover how long a reply takes, or what someone writes in a note. A script checks that it leaves out no query that a recruiter can call.

**The lists are complete.** A book has one row for each place, with the school whose turn it is and the names of any that are stood down. The agency's list of requests is made from all that are waiting, each once, oldest first, and the overview has each country's number of them. The rows that are made for a country's spreadsheet have each school's present details and no sealed substitute, even for the agency.

A history shows each entry as it was saved, apart from a sealed school's answers, under its author's name and the name that its school had until then. If a page of a place's history opens, it has the right entries, and together the pages have every entry that the reader may see, newest first. The Activity's search is run on every entry that the reader may see, and gives each one that it finds once.

**The figures are right** (share/, src/participation.stet, src/report.stet and src/sheets.stet). In the overview, a country's totals and strata, and the rows of the spreadsheet of rates, each eligible place counts once in each rate, as 1 or for its own weight. No substitute's answer moves the rate for original schools, and a rate is rounded down. Each of the four verdicts is given exactly when it's due, and "Not met" is right about what's out of reach. Once a country is "Not met" with recruiting still open, nothing that its recruiters log can save it without the agency.

The proofs stop before the page, and before a spreadsheet's rows become a file. They take the word of Stet's libraries for storing rows and for who is signed in, and say nothing of a call that panics. The rules on changes don't look back at what an earlier release saved.

## What's only tested

- **The whole page is only tested.** That includes what its forms say and send, the notes that it keeps, and how it draws the figures.
- **Accounts are only tested.** That covers signing in, who may invite people and give out roles, the name that a new admin gets, and that only the agency gets the lists of people and of requests.
- **Reading and comparing text is only tested.** That covers reading a sample's cells and numbers, leaving no row out, and which spelling a stratum gets. It also covers telling when two names, ids or strata are the same, and when a name is blank.
- **Some successes are only tested.** Tests show that a valid sample or batch of invitations is accepted, and that a place's page opens for those who may see it.
- **Some of privacy is only tested.** Tests show that the reply or refusal to a change tells a recruiter nothing that's hidden, and that no reply tells them how many requests other countries have made.
- **The lists' details are only tested.** Those are the positions of a place's three schools, its stage in the book, the flag on a drop-out that quickly follows its invitation, and the values that a correction's entry shows. So are what the Activity finds and in what order, each waiting request's details, cutting those two lists into pages, and turning a spreadsheet's rows into a file. The chart of the rates over time and the count of reasons for dropping out are compared with a plain model.
- **Failures and upgrades are only tested.** Tests have people act at once, lose replies and crash the server. They also open data that earlier releases saved.
- **Large data is only tested.** Scripts use the largest sample, and 50,000 of the longest notes, waiting requests and corrections.

## Its limits

A server has one survey.

**It can't tell what's true.** An invented refusal looks like a real one, though a quick one is flagged, and the agency can read who logged what, and when. A renamed school looks like another that's given its id, though the history has both names. A school that's in a sample under two ids, such as 007 and 7, can count twice, or be seen in one place while it's sealed in another. The app doesn't record whether a school that's stood down has been told.

**A sealed school can still become known.** Someone may remember one that was sealed again. A note may name one, as when the agency ignores the form's warning, or a request names the substitute that its grant seals. Recruiters can read that note, and nobody can erase it. When the agency corrects a sealed substitute, any form that's open at that place goes out of date. A recruiter can tell from that, or from the number of entries, that something hidden was logged, and which substitute it was about if just one is sealed.

**Some text is mishandled.** Turkish names and ids that differ only in case, such as IŞIK and ışık, count as different. So do letters that look alike, such as a Latin A and a Cyrillic А. Invisible characters count as text in a note or an account's name, and as a change in a correction. An author's name in Arabic splits the date beside it. A sample is refused if two ignored columns have the same heading. The spreadsheet puts an apostrophe before a value such as 007 or +47 22 55 01 00, so that Excel leaves it alone, and a mail merge gets that too.

**The agency isn't warned of everything.** Two countries can have the same name, and the form for inviting someone then can't tell them apart. If someone's invitation can't be delivered, only the server's log says so.

**The page has some gaps.** The book doesn't search contacts, and a search drops the ticks on rows that it hides. "Weighted" doesn't carry over from the overview to a country. If a page is reloaded or left with a form open, a notice quotes what was typed until it's dismissed. If that happens while a note is being sent from a later page of the history, the next form has the note even if it was logged.

**Old data stays as it was.** An earlier release may have given two accounts one name, saved two strata that look the same, or marked a place ineligible after its original school dropped out. The first stays for good, the second unless a draft is uploaded again, and the third until the agency makes the place eligible. An older release won't start on data that has something it didn't know, which may be a request, a correction, or a note that was added while a request waited.

**A history can grow too long.** A recruiter who has written 5,000 notes needs a new account to write more. A history is sent a page at a time, but the server goes through all of it for each page. A country's Activity has opened with 900,000 entries, in 2 seconds. With the longest possible names for schools and authors, it opened with 120,000 and ran out of memory with 180,000. A search of 50,000 full-length notes takes about 2 seconds, so one of about 250,000 would pass a request's limit of 10.

## The code

    stet run --watch                    # serves the page at http://127.0.0.1:8081, and follows your edits
    stet test                           # checks the code and runs its tests
    stet prove --thorough               # this and the next have to pass before a change lands
    stet test --thorough --scripts      # also runs the built server, with Python and Chromium
    stet accept                         # records the saved types, after they change

- share/ has the rules on plain values. Start with progress.stet, course.stet and tally.stet.
- src/ is the server. state.stet has the tables, rules.stet what every change has to keep, and access.stet who may see and do what. privacy.stet is only proof, and testing/ has the helpers that tests share.
- site/ is the page, which starts in site/src/app.stet.
- test/ has the scripts that run the built server.

The page uses Stet's look, data tables, dialogs, menus, tabs, toasts, tooltips and drop zone. It leaves three parts that might fit. A country is chosen in a plain select and not a combobox, since the list is short and fixed. A sample skips the upload queue, since it's one small file whose refusal lists several problems. An unsent note is in the tab's session storage and not a draft, which would stay on the device after a sign-out. Stet has no part for charts, so the bars and the chart are drawn here.

## Putting it online
Stet's pages are experimental.

For a hosting service, run `stet release --verify --target x86_64-linux-gnu` and then `stet deploy docker`, which adds a Dockerfile and out/backup. Ship everything in out/, and give it these settings. `stet doc DEPLOY BACKUPS` has the rest.
- HOST=0.0.0.0 serves other machines, and PORT is 8080 by default. HOSTS lists the names that people call it by, separated by commas, such as notes.example.com or a router's nas.lan or nas.fritz.box. The server refuses any other, apart from an address or a local name such as localhost.
- STET_BEHIND_PROXY=https says that a proxy in front of it handles TLS. With no proxy, as on a local network, set it to `none`. Passwords and cookies then travel unencrypted.
- DATA is the folder that it saves in, which has to be on a disk that lasts. After the first start, set DATA_THERE=1, so that it won't start empty if that disk is missing. Back it up with `out/backup --from FOLDER --to NEW_FOLDER`, and never with cp.
- ADMIN_EMAIL and ADMIN_PASSWORD add an admin. Use an address that's yours, since its mail can reset the password. If no admin can sign in, a new address adds another.
- SMTP is the mail relay's HOST:PORT, and SMTP_LOGIN is user:password@HOST if it needs a login. MAIL_FROM is the sender's address, and SITE_URL is where a mail's links lead.
