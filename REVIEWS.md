# Reviews

## 2027-01-08, at 2ea298c

### What I tried
All of it was on the built server, and the screens were in Chromium, on a desktop and a phone.
- **Scheduling and marks** agreed with a model of my own: 5,000 random solutions, and four students' slips, ties and unfinished attempts in 54 exercises, with their totals. Each of 6,000 suggestions revealed all of its confusions.
- **Size.** The slowest of 7,494 patterns got its versions in 0.4 s. The marks of 200 students in 25 exercises, one of 180 steps, took 0.12 s.
- **Callers.** A visitor, a classmate and another admin were refused a student's attempt, the marks and the instructor's actions. A repeated answer was refused, one of eight at once was saved, and a restart changed no mark.
- **The page.** I tried older round-robin data, two tabs editing one draft, publishing during an edit, due dates at a clock change and in 9999, odd names in the marks and the CSV file, a slow or lost network, and a double tap on Start. The three bugs below are all that went wrong.

### Bugs, worst first

**1. Quick right picks are saved as a slip.**
- **Input:** publish first come, first served, where A arrives at 0, B at 2 and C at 4, each needing 2. As a student, press the keys A, B and C, 0.4 s apart. Clicking the three buttons at that pace does the same, and at 0.6 s apart it's 3 / 3.
- **Right answer:** 3 / 3, since those are the right picks in order. At worst she should have to pick again, with no mark lost. NOTES.md only says that a double tap answers one step, and these are three different picks.
- **What it did:** it dropped B without a word, and saved C as her answer at t = 2. She has 1 / 2 so far, is blamed for "Runs a process before it arrives", and can never answer that step again.

**2. The results of a draft with versions panic.**
- **Input:** in a class with a student, save shortest job first with A at 0 needing 7, B at 2 needing 4, C at 4 needing 1 and D at 5 needing 3, and "Different numbers for each student" on. Don't publish it. As its instructor, open /exercises/ID/results. No link leads there, so it takes changing `edit` to `results` in the address.
- **Right answer:** results with nobody started, as a draft without versions gives, or a refusal that says it's still a draft.
- **What it did:** the server answered 500 and logged the panic "every student has been dealt a version", and the page said "Something went wrong." Asking for one student's attempt at that draft also got 500. Nothing was lost.

**3. An opened attempt that's unfinished shows as full marks so far.**
- **Input:** publish shortest job first with A at 0 needing 5, B at 1 needing 3 and C at 3 needing 2. A student picks A, A and stops. Close the exercise, and open her attempt from the results.
- **Right answer:** 2 / 5, as in the results and the Marks tab. NOTES.md says "An instructor sees an unfinished attempt's mark out of all its steps."
- **What it did:** it showed "2 / 2 so far", with no 2 / 5 on that screen. The gradebook and the CSV file are right.

### For the owner to decide
README.md names both gaps.
- **Is it enough that copied picks miss full marks?** By my model, the solution of one version earned about a quarter of the marks in another on average. But the closest pairs earned 6 / 7 with the pattern in bug 2, and 176 / 180 in round robin with a quantum of 1, where six processes arrive at 0 to 5 needing 30.
- **Should the editor promise to reveal "Takes turns, as in round robin"?** It only tests turns of one unit. It makes that promise for the problem that a new exercise starts with: first come, first served, with A at 0 needing 6, B at 2 needing 4 and C at 3 needing 2. A student who takes turns of 4 is never asked at t = 4, so she picks A, A, A, B, C and gets 5 / 5.
