# Be the Scheduler

A tutor for CPU scheduling, written in Stet. A student picks what runs at each decision and watches the timeline grow. When she slips, she's told why, and which rule she seems to be following instead. It has four policies (first come first served, shortest job first, shortest remaining time first and round robin) and knows twelve confusions.

- **Students** join a class by its code, do its exercises, read a worked example of each policy, and practice in private on made-up problems.
- **Instructors** write exercises beside a live solution that says which confusions they can reveal. They see the class's marks, common confusions and hardest decisions, open any attempt, and download the marks.

## Starting it

    ADMIN_EMAIL=you@example.com ADMIN_PASSWORD=a-long-password stet run --watch

Open http://127.0.0.1:8081, sign in, and create a class. Students create their own accounts, with a mailed code that `stet run` prints. On the People screen, an admin invites instructors and gives roles. Any admin can demote or disable another. The server also starts with no settings, but then has no admin. `stet run --watch` and the tests need Node 22.15 or later, and one script needs Python 3.

    stet prove --thorough && stet test --thorough --scripts    # checks everything

## What's proved
- In a given state of the machine, a pick is accepted exactly when the policy's textbook wording allows it, ties included, and there's always such a pick. An accepted pick never starts a process that hasn't arrived or has finished, and never idles while one is ready.
- Every step of a timeline follows an accepted pick. A slip costs exactly one mark, compared with picking the correction, and leaves the machine in the same state.
- A confusion is only blamed for a wrong pick that its definition would have made.
- No mutation can change or remove an answer, save one out of order, or save one for someone else, for someone outside the class, or in an exercise that isn't open.
- No mutation can change a published problem, delete an exercise that has answers, or let anyone but a class's instructor change the class or its exercises.
- Only one function can read saved answers, and it refuses everyone but their student and the class's instructor. Another reads practice, for its owner alone.

These are about calls that return, and they trust Stet's store.

## What's only tested
- Moving the machine from one decision to the next, against hand-worked timelines and a unit-by-unit model.
- What each confusion would pick, which one is likeliest, and the explanations.
- That a step's solution isn't sent before it's answered, and that a practice step is answered once.
- That no reply gives away a draft, another class or the fact that someone has answered.
- Averages, totals, accounts and all of the page, including stale screens, races, lost replies and restarts.

## Finding your way
NOTES.md has the rules. src/tutor/ is the scheduling, marking and diagnosis, as pure functions. src/state.stet has the saved data and its rules, src/access.stet says who sees what, and the rest of src/ is what the screens in site/src/ call.

The page uses Stet's look, data tables, tabs, menus, dialogs, toasts, tooltips and shortcuts. It leaves out two parts that might fit. The editor's dozen numbers are plain fields and not data_table's grid, so that they're one draft with the rest of the form. The timeline isn't zoomable, so that all of it stays in view as it grows, and a bar's tooltip has its times.

## Putting it online
Stet's pages are experimental, and `stet doc KNOWN.pages` lists their known bugs.

For a hosting service, run `stet release --verify --target x86_64-linux-gnu` and then `stet deploy docker`, which adds a Dockerfile and out/backup. Ship everything in out/, and give it these settings. `stet doc DEPLOY BACKUPS` has the rest.
- HOST=0.0.0.0 serves other machines, and PORT is 8080 by default. HOSTS lists the names that people call it by, separated by commas, such as notes.example.com or a router's nas.lan or nas.fritz.box. The server refuses any other, apart from an address or a local name such as localhost.
- STET_BEHIND_PROXY=https says that a proxy in front of it handles TLS. With no proxy, as on a local network, set it to `none`. Passwords and cookies then travel unencrypted.
- DATA is the folder that it saves in, which has to be on a disk that lasts. After the first start, set DATA_THERE=1, so that it won't start empty if that disk is missing. Back it up with `out/backup --from FOLDER --to NEW_FOLDER`, and never with cp.
- ADMIN_EMAIL and ADMIN_PASSWORD add an admin. Use an address that's yours, since its mail can reset the password. If no admin can sign in, a new address adds another.
- SMTP is the mail relay's HOST:PORT, and SMTP_LOGIN is user:password@HOST if it needs a login. MAIL_FROM is the sender's address, and SITE_URL is where a mail's links lead.
