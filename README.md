# Be the Scheduler

A tutor for CPU scheduling, written in Stet. A student picks what runs at each decision and watches the timeline grow. When she slips, she's told why, and which rule she seems to be following instead. It has four policies (first come first served, shortest job first, shortest remaining time first and round robin) and knows twelve confusions.

- **Students** join a class by its code, do its exercises, read a worked example of each policy, and practice in private on made-up problems.
- **Instructors** write exercises beside a live solution that says which confusions they can reveal, and can have each student dealt her own version of one. They see the class's marks, common confusions and hardest decisions, open any attempt, and download the marks.

## Before you count the marks
The app can't keep a solution from a student who gets it in one of these ways.
- **A second account or a classmate can give an exercise's solution away.** Anyone with a class's code may join it, click through an exercise, and be shown each step's solution. One mailbox may open several accounts, with addresses such as ann+1@example.com.
- **"Different numbers for each student" makes that harder, but not impossible.** A classmate with the same version, or enough extra accounts, can still give a solution away. There are at most 20 versions, so a larger class shares them. Another version's solution never earns full marks, but may earn nearly all of them.
- **An instructor may set a problem that's solved elsewhere.** Nothing stops her from setting a worked example, a duplicate or any numbers that she types, even ones that practice can deal. Practice only stays clear of what Suggest makes, and changing a suggestion's numbers can undo that.

## Other limits
- **Older round-robin exercises keep the old order at ties.** Those are the ones that were published before the app put newcomers first, so that no mark moves. To set one in the new order, duplicate it. NOTES.md has the details.
- **"Takes turns" means turns of one unit,** also where the editor says what an exercise reveals. A student who takes longer turns can go unnoticed.
- **A problem that reveals two confusions may not tell them apart.** The results then name just one, which may not be the student's.
- **A disabled instructor's class still takes answers,** and nobody can read its marks until she's enabled.
- **Suggest replaces the whole problem,** including its quantum.

## Starting it

    ADMIN_EMAIL=you@example.com ADMIN_PASSWORD=a-long-password stet run --watch

Open http://127.0.0.1:8081, sign in, and create a class. Students create their own accounts, with a mailed code that `stet run` prints. On the People screen, an admin invites instructors and gives roles. Any admin can demote or disable another, which withdraws the invitations that she has waiting. The server also starts with no settings, but then has no admin. `stet run --watch` and the tests need Node 22.15 or later, the scripts in test/ need Python 3, and the tests of a phone's screen need Chromium.

    stet prove --thorough && stet test --thorough --scripts    # checks everything

## What's proved
The proofs cover the server, and trust Stet's store and its sign-in. They don't rule out a request that crashes, and they don't cover the page, which sends a student's picks and shows her marks. A rule that begins "No request" covers each change to the saved data, so what was saved before that rule existed isn't checked again.

**Scheduling**
- A pick is right exactly when the policy's textbook wording allows it, ties included, and there's always such a pick. The work left, the waits and the round-robin turn that it's judged on are those that the timeline so far shows.
- A right pick never starts a process that hasn't arrived or has finished, and never idles while one is ready.
- Each step takes the clock to the next decision that NOTES.md lists, and no further. No process gets more than its work, and an attempt is finished just when each has had all of it. Every timeline ends.
- The timeline follows a right pick, on either side of a tie.
- The app settles a tie in the same way when it corrects a slip and when it solves a problem. In round robin, a process that hasn't run yet goes first, and of those the earliest letter. Under the other policies, and in round robin's old order, the running process carries on if it may, and otherwise the earliest letter runs. That the editor, the results and the worked examples are sent that solution is only tested.
- No request can make or publish an exercise in the old order, start a round of practice in it, or change the order of a published exercise or a round that's under way. Finding the older ones that keep it is only tested.

**Marks**
- A grade is the number of right picks, out of the steps answered plus those that the corrections would still take. Full marks go to just the finished attempts with no slip.
- A slip costs exactly one mark, compared with picking the correction. It changes neither the rest of the timeline nor what the grade is out of. The other side of a tie can change both, as NOTES.md says.
- Each grade that the server sends for the gradebook, an exercise's results or an opened attempt is that of its student's saved picks, on her own version if there are any. An exercise's average is right to the nearest percent, with halves rounded up.
- An exercise is worth as many marks as the editor's solution has steps, which is the pattern's if it has versions, and each total is made from those worths and her grades, and rounded, as NOTES.md says.
- Nobody's total is below that of a classmate who got no larger a share of her steps right in any exercise. So full marks add the same for everyone, whichever way the ties went, and an attempt with a slip never adds more.
- The gradebook has just the class's students and its published exercises. It's only tested that each is listed once, that a grade has the right name and address beside it, and that a student's coursework and an exercise's results leave nothing out. So is putting the figures in the CSV file.

**Versions**
- No request can save versions that break these rules:
  - There are at most 20. Each has its pattern's policy, quantum, order at ties, number of processes and number of steps, and no arrival or work more than 3 beyond the pattern's largest.
  - Each reveals every confusion that the pattern does. Working out which ones a problem reveals is only tested.
  - No list of picks earns full marks in two of them, or in one and the pattern, whichever way the ties go.
  - In any order of the letters, none has the numbers of the pattern, another version, the worked example or a round that practice can start.
- No request can publish an exercise with "Different numbers for each student" on and fewer than two versions, or change that setting or its versions once it's published.
- No request can publish versions without dealing one to every student of the class, or enroll a student without hers in each published exercise that has them. Nor can one change a student's version, or remove it while its exercise exists.
- A student's board, her coursework, the choices that she may pick from, and the attempt that her instructor opens all come from her version. Her row in the results has its number.
- An exercise's results are sent just when it's published and its instructor asks, and the lookup that gives a route a student's problem is never asked about a draft. What a draft's refusal says is only tested.
- Dealing picks a version that has been dealt the fewest times. Counting an exercise's versions, and how often each was dealt, is only tested.

That the search finds enough versions, and within five seconds, is only tested. So is keeping them when only the title or due date changes, and drawing new ones for a duplicate.

**Confusions**
- A confusion is only blamed for a slip that it would have made, as src/tutor/evidence.stet defines that. A right pick is never blamed.
- In an attempt's count of confusions, a slip that fits any of its policy's confusions counts once, under the likeliest. That a step's verdict names the likeliest is only tested, and nothing checks that it lists all the others that fit.
- A policy's confusions include the other three policies, picking too early and needless idling. Which other confusions each policy has is only tested, and so is the choice between two that are equally likely.
- A list of confusions has each once, the commonest first, with the right count and the right students for the slips that it's given. Gathering those slips from several exercises or students is only tested.

**Answers**
- In an open exercise of her class, the server accepts a student's answer if it's for her next step and is one of the choices, and otherwise refuses it. It's saved as it arrived.
- No request can change or remove an answer. Nor can one save an answer out of order, past the last step, with a pick that wasn't on offer, for someone else, for someone outside the class, or in an exercise that isn't open.
- No request lets an instructor join a class or answer in one, or lets a demoted instructor do so in her own.
- No request can change a round of practice, except for its owner to add one pick that's on offer, or to start a new round with none.
- No request can change a published problem or move it to another class, delete an exercise that has answers, or let anyone but a class's instructor change the class or its exercises.

**Who sees what**
- For a student's attempt, coursework or practice, the server only consults the policy about steps that she has answered, whether it replies or refuses, and whether the exercise is open or closed. Her board has those steps, stops its clock at the next, and lists the choices by letter.
- Any other route that solves a problem only does so for an instructor, apart from the fixed worked examples and making up a problem or its versions. A new route can't use the tutor's solutions until src/main.stet lists it. A hint that's worked out without the tutor, such as in a question's wording, is only tested for.
- No request can start a round of practice with arrivals and amounts of work that Suggest can make, in any order of the letters, and under any policy or quantum.
- Saved answers can only be read for their student and the class's instructor, while she still is one. Practice can only be read for its owner. Other code on the server could still count answers or test a guess at one, so it's only tested that no reply does.

## What's checked at run time
Every rule about saved data is checked again on each change, which saves nothing if it breaks one. Two are checked in that way alone: only an admin can set someone else's name, and every deal is to a student of the class, in a published exercise, and keeps its versions evenly dealt.

## What's only tested
Besides the parts named above:
- The explanations, the length of a board's time axis, the hardest decisions and situations, a student's main confusion, and which confusions an exercise can reveal.
- That a made-up problem reveals all of its policy's confusions, that practice problems are about as small and as varied as suggestions, and that Suggest makes what it always has.
- That no reply gives away a draft, another class or the fact that someone has answered, and that nothing else that's sent to a student has the pattern, another version or who shares hers.
- That data from before there were versions, or before round robin put newcomers first, opens with the marks, worths and totals that it had. test/samples/ has some that the older servers saved.
- That a whole round-robin solution is the chart that a textbook's queue gives.
- That disabling or demoting an admin withdraws her waiting invitations, and those from before senders were recorded, and no others.
- That each screen draws a name apart from everything else, and that the students under a confusion have their own addresses.
- A class's code, accounts and all of the page, including stale screens, races, lost replies and restarts. That each verdict is in view is tested in Chromium, on a screen of 390 by 800.
- That right picks never cost a mark, which is tried at random paces and on a slow or broken network. That the notice of an ignored pick is in view, and that no tap on a choice dismisses it, is tested in Chromium.

## Finding your way
NOTES.md has the rules. src/tutor/ is the scheduling, marking and diagnosis, as pure functions. Its timeline.stet and evidence.stet are only for proofs. Its version_search.stet proposes versions, versions.stet decides which will do, and src/dealing.stet deals them. src/state.stet has the saved data and its rules, src/access.stet says who sees what, and the rest of src/ is what the screens in site/src/ call.

The page uses Stet's look, data tables, tabs, menus, dialogs, toasts, tooltips and shortcuts. In three places, it leaves out a part that might fit. The notice of an ignored pick isn't a toast, which would lie over the choices or the verdict, or a dialog, which would take the focus, so that a pick could dismiss it. The editor's dozen numbers are plain fields and not data_table's grid, so that they're one draft with the rest of the form. The timeline isn't zoomable, so that its whole length fits as it grows, and a bar's tooltip has its times.

## Putting it online
Stet's pages are experimental, and `stet doc KNOWN.pages` lists their known bugs.

For a hosting service, run `stet release --verify --target x86_64-linux-gnu` and then `stet deploy docker`, which adds a Dockerfile and out/backup. Ship everything in out/, and give it these settings. `stet doc DEPLOY BACKUPS` has the rest.
- HOST=0.0.0.0 serves other machines, and PORT is 8080 by default. HOSTS lists the names that people call it by, separated by commas, such as notes.example.com or a router's nas.lan or nas.fritz.box. The server refuses any other, apart from an address or a local name such as localhost.
- STET_BEHIND_PROXY=https says that a proxy in front of it handles TLS. With no proxy, as on a local network, set it to `none`. Passwords and cookies then travel unencrypted.
- DATA is the folder that it saves in, which has to be on a disk that lasts. After the first start, set DATA_THERE=1, so that it won't start empty if that disk is missing. Back it up with `out/backup --from FOLDER --to NEW_FOLDER`, and never with cp. Do that before upgrading, since going back takes a backup.
- ADMIN_EMAIL and ADMIN_PASSWORD add an admin. Use an address that's yours, since its mail can reset the password. If no admin can sign in, a new address adds another.
- When you upgrade from a release that didn't record who sent an invitation, look at the invitations on the People screen. Withdraw any that may be from an admin who has already been disabled or demoted, since those would still work.
- SMTP is the mail relay's HOST:PORT, and SMTP_LOGIN is user:password@HOST if it needs a login. MAIL_FROM is the sender's address, and SITE_URL is where a mail's links lead.
