# Be the Scheduler

This is a web app that teaches CPU scheduling. A student plays the scheduler: she picks what runs at each decision, and watches the timeline grow. When she slips, she's told why, and which rule she seems to be following instead. The app has four policies (first come first served, shortest job first, shortest remaining time first and round robin), and it recognizes twelve ways to confuse them.

- **Students** join a class by its code, do its exercises, read a worked example of each policy, and practice in private on made-up problems.
- **Instructors** write exercises beside a live solution that says which confusions they can reveal, and can have each student dealt her own version of one. They see the class's marks, common confusions and hardest decisions, open any attempt, and download the marks.
- **Admins** are instructors who also invite people and give out roles, on the People screen.

## Try it
You need Stet, and Node 22.15 or later. Start the app from this folder:

    ADMIN_EMAIL=admin@example.com ADMIN_PASSWORD=a-long-password stet run --watch

1. **Make a class.** Open http://127.0.0.1:8081, and sign in with that address and password. Type `Systems` as the class title, and press Create class. Note the code beside "Students join with".
2. **Publish an exercise.** Press New exercise, give it the title `Shortest`, choose the policy "Shortest job first", and enter the numbers below. The editor shows "Solution, in 5 decisions". Press Save draft, then Publish…, and then Publish.

   | Process | Arrives at | Units of work |
   |-|-|-|
   | A | 0 | 5 |
   | B | 1 | 3 |
   | C | 3 | 2 |

3. **Join as a student.** Open the same address in a private window, and press Create an account. Enter `ann@example.com`, the name `Ann` and the password `a-long-password`, and press Join. No mail is sent from your machine, so copy the mailed code from the terminal, and press Join again. Then type the class's code, and press Join class.
4. **Slip once.** Press Start, and pick A, A, A, B and B, reading each verdict before you go on. The first B is the slip, since C has less work. The app says "B was wrong at t = 5", asks "Uses first come, first served?", and corrects the timeline. Ann ends with "4 / 5 final mark".
5. **Read the result.** Back in the instructor's window, press Results. Ann's row has the mark "4 / 5", and her main confusion is "Uses first come, first served".

## Before you count the marks
The app can't keep a solution from a student who gets it in one of these ways.
- **A second account or a classmate can give an exercise's solution away.** Anyone with a class's code may join it, click through an exercise, and be shown each step's solution. One mailbox may open several accounts, with addresses such as ann+1@example.com.
- **"Different numbers for each student" makes that harder, but not impossible.** A classmate with the same version, or enough extra accounts, can still give a solution away. There are at most 20 versions, so a larger class shares them. Another version's solution never earns full marks, but may earn nearly all of them.
- **An instructor may set a problem that's solved elsewhere.** Nothing stops her from setting a worked example, a duplicate or any numbers that she types, even ones that practice can deal. Practice only stays clear of what Suggest makes, and changing a suggestion's numbers can undo that.

## Other limits
- **Older round-robin exercises keep the old order at ties.** The app used to let the running process carry on at a tie, and now puts a newcomer first. Exercises that were published before then keep the old order, so that no mark moves, and so do rounds of practice that had a pick. To set such an exercise in the new order, duplicate it.
- **"Takes turns" means turns of one unit,** also where the editor says what an exercise reveals. A student who takes longer turns can go unnoticed.
- **A problem that reveals two confusions may not tell them apart.** The results then name just one, which may not be the student's.
- **A disabled instructor's class still takes answers,** and nobody can read its marks until she's enabled.
- **Suggest replaces the whole problem,** including its quantum.
- **Any admin can demote or disable another,** which withdraws the invitations that she has waiting.

## What's proved
The proofs cover the server, and trust Stet's store and its sign-in. They don't cover the page, or rule out a request that crashes. What they say about requests covers each change to the saved data, and not what an older release saved.

- **Scheduling.** A pick is right exactly when the policy's textbook wording allows it, ties included. The timeline follows a right pick, stops at each decision that NOTES.md lists, and always ends. Solutions and corrections settle ties as NOTES.md says.
- **Marks.** Each grade that the server sends an instructor comes from that student's saved picks, on her own problem. A slip costs exactly one mark, compared with picking the correction. Worths, totals and averages are worked out as NOTES.md says, and nobody's total is below that of a classmate who did no better in any exercise.
- **Confusions.** A confusion is only blamed for a slip that it would have made. In an attempt's count, a slip that fits any of its policy's confusions counts once, under the likeliest.
- **Answers.** In an open exercise of her class, a student's answer is accepted just if it's one of the choices for her next step. No request can change or remove an answer, or save one for someone else, for an instructor, or in an exercise that isn't open.
- **Exercises.** Only a class's instructor can change it or its exercises. No request can change a published problem or its versions, or delete an exercise that has answers.
- **Versions.** If an exercise has versions, every student is dealt one, which never changes. Each is as long as its pattern, and no list of picks earns full marks in two of them, or in one and the pattern.
- **Secrets.** For a student's attempt, coursework or practice, the server only consults the policy about steps that she has answered. Saved answers can only be read for their student and her instructor, and practice only for its owner. No round of practice starts with numbers that Suggest can make.

The rules about saved data are also checked on every change, which saves nothing if it breaks one. Two are checked in that way alone: only an admin can set someone else's name, and every deal is to a student of the class, in a published exercise, and keeps its versions evenly dealt.

## What's only tested
The claims in the code prove some finer points too, and the rest is left to tests. These parts matter most:
- **The page** is only tested, including the CSV file, how names are drawn, and that right picks never cost a mark at any pace or on a bad network. What needs a layout, such as a verdict's being in view on a phone, is tested in Chromium.
- **Accounts** are only tested, as are class codes and withdrawing an admin's invitations. So are races, lost replies and restarts.
- **Leaks by other means** are only tested for. Those include a hint in a question's wording, and a reply that gives away a draft, another student's version or the fact that someone has answered.
- **The diagnosis** is only tested in its explanations, the confusion that a verdict or a student's row names, the hardest decisions, and which confusions a policy has and a problem reveals.
- **Summing up a class** is only tested in listing each student and exercise once, putting the right name beside a grade, and gathering the slips of several attempts.
- **The solutions** in the editor, the results and the worked examples are only tested to be the proved ones.
- **The searches** are only tested to find enough versions within five seconds, and to make up problems that reveal every confusion. So are keeping a draft's versions when it's renamed, and counting how often each has been dealt.
- **Older data** is only tested to open with the marks that it had, on the samples in test/samples/.

This command runs every proof and test. It also needs Python 3 and Chromium.

    stet prove --thorough && stet test --thorough --scripts

## Finding your way
NOTES.md has the rules, and AGENTS.md says what to watch for when you change the code.
- src/tutor/ has the scheduling, marking and diagnosis, as pure functions. Its timeline.stet and evidence.stet are only for proofs. Its version_search.stet proposes versions, versions.stet decides which will do, and src/dealing.stet deals them.
- src/state.stet has the saved data, src/state/rules.stet guards each table, and src/access.stet says who sees what. The rest of src/ is what the screens call, and the scenes that test it.
- site/src/ has the screens, and share/ has the types that both they and the server use.
- test/ has scripts that try the built server.

The page uses Stet's look, data tables, tabs, menus, dialogs, toasts, tooltips and shortcuts. In three places, it leaves out a part that might fit. The notice of an ignored pick isn't a toast, which would lie over the choices or the verdict, or a dialog, which would take the focus, so that a pick could dismiss it. The editor's dozen numbers are plain fields and not data_table's grid, so that they're one draft with the rest of the form. The timeline isn't zoomable, so that its whole length fits as it grows, and a bar's tooltip has its times.

## Putting it online
Stet's pages are experimental, and `stet doc KNOWN.pages` lists their known bugs.

For a hosting service, run `stet release --verify --target x86_64-linux-gnu` and then `stet deploy docker`, which adds a Dockerfile and out/backup. Ship everything in out/, and give it these settings. `stet doc DEPLOY BACKUPS` has the rest.
- HOST=0.0.0.0 serves other machines, and PORT is 8080 by default. HOSTS lists the names that people call it by, separated by commas, such as notes.example.com or a router's nas.lan or nas.fritz.box. The server refuses any other, apart from an address or a local name such as localhost.
- STET_BEHIND_PROXY=https says that a proxy in front of it handles TLS. With no proxy, as on a local network, set it to `none`. Passwords and cookies then travel unencrypted.
- DATA is the folder that it saves in, which has to be on a disk that lasts. After the first start, set DATA_THERE=1, so that it won't start empty if that disk is missing. Back it up with `out/backup --from FOLDER --to NEW_FOLDER`, and never with cp. Do that before upgrading, since going back takes a backup.
- ADMIN_EMAIL and ADMIN_PASSWORD add an admin. Without them, a new server starts with none. Use an address that's yours, since its mail can reset the password. If no admin can sign in, a new address adds another.
- When you upgrade from a release that didn't record who sent an invitation, look at the invitations on the People screen. Withdraw any that may be from an admin who has already been disabled or demoted, since those would still work.
- SMTP is the mail relay's HOST:PORT, and SMTP_LOGIN is user:password@HOST if it needs a login. MAIL_FROM is the sender's address, and SITE_URL is where a mail's links lead.
