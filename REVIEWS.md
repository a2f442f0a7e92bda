# Reviews

## 2027-01-08, at 2ea298c

### What I tried
All of it was on the built server, and the screens were in Chromium, on a desktop and a phone.
- **Scheduling and marks** agreed with a model of my own: 5,000 random solutions, and four students' slips, ties and unfinished attempts in 54 exercises, with their totals. Each of 6,000 suggestions revealed all of its confusions.
- **Size.** The slowest of 7,494 patterns got its versions in 0.4 s. The marks of 200 students in 25 exercises, one of 180 steps, took 0.12 s.
- **Callers.** A visitor, a classmate and another admin were refused a student's attempt, the marks and the instructor's actions. A repeated answer was refused, one of eight at once was saved, and a restart changed no mark.
- **The page.** I tried older round-robin data, two tabs editing one draft, publishing during an edit, due dates at a clock change and in 9999, odd names in the marks and the CSV file, a slow or lost network, and a double tap on Start. The three bugs below are all that went wrong.

### Bugs, worst first

**1. Quick right picks are saved as a slip.**
- **Input:** publish first come, first served, where A arrives at 0, B at 2 and C at 4, each needing 2. As a student, press the keys A, B and C, 0.4 s apart. Clicking the three buttons at that pace does the same, and at 0.6 s apart it's 3 / 3.
- **Right answer:** 3 / 3, since those are the right picks in order. At worst she should have to pick again, with no mark lost. NOTES.md only says that a double tap answers one step, and these are three different picks.
- **What it did:** it dropped B without a word, and saved C as her answer at t = 2. She has 1 / 2 so far, is blamed for "Runs a process before it arrives", and can never answer that step again.

**2. The results of a draft with versions panic.**
- **Input:** in a class with a student, save shortest job first with A at 0 needing 7, B at 2 needing 4, C at 4 needing 1 and D at 5 needing 3, and "Different numbers for each student" on. Don't publish it. As its instructor, open /exercises/ID/results. No link leads there, so it takes changing `edit` to `results` in the address.
- **Right answer:** results with nobody started, as a draft without versions gives, or a refusal that says it's still a draft.
- **What it did:** the server answered 500 and logged the panic "every student has been dealt a version", and the page said "Something went wrong." Asking for one student's attempt at that draft also got 500. Nothing was lost.

**3. An opened attempt that's unfinished shows as full marks so far.**
- **Input:** publish shortest job first with A at 0 needing 5, B at 1 needing 3 and C at 3 needing 2. A student picks A, A and stops. Close the exercise, and open her attempt from the results.
- **Right answer:** 2 / 5, as in the results and the Marks tab. NOTES.md says "An instructor sees an unfinished attempt's mark out of all its steps."
- **What it did:** it showed "2 / 2 so far", with no 2 / 5 on that screen. The gradebook and the CSV file are right.

### For the owner to decide
README.md names both gaps.
- **Is it enough that copied picks miss full marks?** By my model, the solution of one version earned about a quarter of the marks in another on average. But the closest pairs earned 6 / 7 with the pattern in bug 2, and 176 / 180 in round robin with a quantum of 1, where six processes arrive at 0 to 5 needing 30.
- **Should the editor promise to reveal "Takes turns, as in round robin"?** It only tests turns of one unit. It makes that promise for the problem that a new exercise starts with: first come, first served, with A at 0 needing 6, B at 2 needing 4 and C at 3 needing 2. A student who takes turns of 4 is never asked at t = 4, so she picks A, A, A, B, C and gets 5 / 5.

## 2027-01-08, second review, at 67b77d4

### What I tried
I looked where the review above didn't, on the built server and in Chromium. The code hasn't changed since, and I didn't repeat its bugs.
- **Accounts.** Invitations that were repeated, withdrawn or disabled, joining with an invited address, a reset link used twice, a new ADMIN_EMAIL, two students in one browser, a session that ends during an exercise, and Back after signing out.
- **Saved data.** Four kills while 12 students answered lost no accepted answer. A second server on the same data, and a file cut short, were refused at the start. Data behind a link opened.
- **Screens that change while they're open.** Remove, Publish and a change of role hit the right row while others came and went. The marks followed new and deleted exercises, and a student's screen followed her removal and a due date. With 120 students answering and 14 screens open, the slowest answer took 27 ms.
- **Stray input.** No step was answered by a double click or tap on any of ten exercises in a list, Ctrl+A, or typing in a menu or the sign-in dialog, and a held Enter answered just one. The editor refused a half-typed date and fractions, and saved just one of two racing edits.
- **Diagnosis.** Each of 2,000 practice problems revealed all of its confusions. I also had students follow one wrong rule throughout, in 400 suggestions, as below.

### Bugs
I found one, and it changes no mark.

**1. A student's name can falsify the list of who has a confusion.**
- **Input:** publish shortest job first with A at 0 needing 5, B at 1 needing 3 and C at 3 needing 2. Ann, Bo and Eve pick A, A, A, B, and Di gets 5 / 5 with A, A, A, C, B. On Your account, Eve changes her name to `Di (di@example.com), Eve`. As the instructor, open "Uses first come, first served" on the Confusions tab or in the results.
- **Right answer:** three students who can be told apart, none of them Di. NOTES.md puts the address beside each name just because "anyone can take any name".
- **What it did:** under "3 students", it showed `Ann (ann@example.com), Bo (bo@example.com), Di (di@example.com), Eve (eve@example.com)`. Di's entry looks like the real ones, and only the count gives it away.
- **Also:** if instead Ann ends her name with U+202E, the right-to-left override, her address and every classmate after her are drawn backward: `Ann(moc.elpmaxe@eve) evE ,(moc.elpmaxe@ob) oB ,(moc.elpmaxe@nna)`.

### For the owner to decide
- **Should disabling an admin end the invitations that she sent?** Ivy invited a second address of hers as an admin, and the first admin then disabled her. She opened the link, signed in as an admin, and disabled the first admin. The invitation was on the People screen, and could have been withdrawn, but nothing there says who sent it.
- **Should "reveals" mean that a problem tells the confusions apart?** It only means that each costs a mark. Where two fit equally, the results count just one, with no sign of doubt, though the student's verdict lists the other. In 100 suggestions for each policy, a student who always followed one wrong rule often got another as her main confusion:
  - Under shortest remaining time first, running the newest arrival was called "Compares total work" 65 times. For example, A to D arrive at 0, 8, 1 and 6, needing 7, 1, 1 and 3, and she picks A, C, A, D, B, D.
  - Under shortest job first, running the longest job was called "Uses first come, first served" 51 times.
  - Under first come, first served, using shortest remaining time was called "Uses shortest job first" 32 times.
- **Should one mailbox be enough for extra accounts?** README.md names that gap. ann+1@example.com, ann+2@example.com and so on are all accepted, and many mail services deliver them to Ann. With different numbers on, the editor's starting problem got 8 versions. Her eleventh extra account was dealt hers, and its corrections gave her 5 / 5. Those accounts do show in the class's list.
- **What should become of a class whose instructor is disabled?** A student could still join it and answer, but an admin was refused its marks, and nothing hands a class over. So nobody can read those marks or close an exercise until that account is enabled again.
- **Should Suggest keep the quantum that was typed?** Its tooltip only offers to make up processes, but it changed a quantum of 5 to 2. On a slow network, its reply also undid a change of policy that was made meanwhile.
